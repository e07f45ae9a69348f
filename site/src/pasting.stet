// What "Paste a scene list" makes of the author's text, and what "Apply" does.
import ./commands
import ./desk
import ./rules/book { Book }
import ./rules/preview { Preview }
import ./rules/scene_list { Mistake, SceneList }

pub type Outcome = preview(Preview) | mistakes(List<Mistake>)

pub fn outcome_of(text: Str, book: Book) -> Outcome {
  list = SceneList.read(text, book) catch mistakes { return :mistakes(mistakes.all) }
  :preview(Preview.of(list, book))
}

// Returns false, and changes nothing, if the book is no longer the one that was previewed.
pub fn apply(shown: Preview) -> Bool {
  if not desk.change(it => shown.apply(edit it)) or desk.book != shown.after { return false }
  commands.close_dialog()
  desk.offer_undo("Applied your scene list.")
  true
}
