// What the page says under the toolbar when it isn't showing a book of the author's own.
import ../desk

pub view Notices(on.start) {
  if desk.is_unreadable {
    <p class="notice trouble" role="alert">
      <span>
        "The book that’s saved in this browser can’t be read, so it isn’t the one that’s shown. You can download it now, or later from “Your book”."
      </span>
      <button class="small" on.click={desk.download_unreadable()}>"Download what was saved"</button>
    </p>
  } else if desk.is_first_visit {
    <p class="notice">
      <span>
        "This sample sags in the middle. Try dragging “Rescuing the seal pup” from Set aside to just below scene 7, or click any card to edit it."
      </span>
      <button class="small" on.click={on.start()}>"Start your own book"</button>
    </p>
  }
}
