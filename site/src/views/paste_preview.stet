// All that a pasted list would do to the book.
import ../rules/book { Book }
import ../rules/pacing { word_count }
import ../rules/preview { Preview }
import ../rules/stage { reading_order }
import ../rules/wording { words_text }

pub view PreviewDetails(preview: Preview) {
  <dl class="totals">
    <div><dt>"Before "</dt><dd>{tally(preview.before)}</dd></div>
    <div><dt>"After "</dt><dd>{tally(preview.after)}</dd></div>
  </dl>
}

fn tally(book: Book) -> Text {
  order = reading_order(book.board.stages)
  "{order.size.with_noun("scene", "scenes")} · {words_text(word_count(order))}"
}
