// What the page says under the toolbar when it isn't showing scenes of the author's own.
import ../commands
import ../desk

pub view Notices(on.start) {
  if desk.is_unreadable {
    <p class="notice trouble" role="alert">
      <span>
        "The book that’s saved in this browser can’t be read, so it isn’t the one that’s shown. You can download it now, or later from “Your book”."
      </span>
      <button class="small" on.click={desk.download_unreadable()}>"Download what was saved"</button>
    </p>
  } else if desk.is_first_visit {
    <p class="notice">
      <span>
        "This sample sags in the middle. Try dragging “Rescuing the seal pup” from Set aside to just below scene 7, or click any card to edit it."
      </span>
      <button class="small" on.click={on.start()}>"Start your own book"</button>
    </p>
  } else if desk.survey.order.is_empty() and desk.book.board.aside.is_empty() {
    <p class="offer">
      <span>"Are your scenes in a spreadsheet? You needn’t type them again."</span>
      <button class="small" on.click={commands.run(:show(:paste))}>"Paste a scene list"</button>
    </p>
  }
}
