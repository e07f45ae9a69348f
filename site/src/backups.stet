// Saving the book to a file, and putting another in its place.
import browser
import json
import widgets/dialog
import widgets/toasts
import ./desk
import ./rules/book { Book }
import ./rules/wording { file_name }
import ./sample

pub fn download() {
  desk.catch_up()
  Files.download(File([json.encode(desk.book)], file_name(desk.book.name(), "json")))
}

// Returns false if the author would rather keep the book that she has, or if this tab was behind.
//
// This doesn't share the loop in deleting.stet, which catches up after a yes so as to show a fresh
// list of payoffs. There's no list here, so a save that this tab has missed is left to
// `desk.change`, which then refuses the new book and says why.
pub fn replace_with(book: Book) -> Bool {
  desk.catch_up()
  while desk.book != sample.book() and desk.book != Book.blank() {
    asked_about = copy desk.book
    if not await is_sure() { return false }

    // If a change has reached this tab while the question was open, she's asked again.
    if desk.book == asked_about { break }
  }

  desk.change(it => it = copy book)
}

fn is_sure() -> Bool {
  await dialog.confirm(
    "Replace “{desk.book.name()}”?",
    detail: "This page holds one book at a time. Download a backup first if you want to come back to this one.",
    accept: "Replace it",
    is_destructive: true,
  )
}

pub action open(file: File) {
  skip if running

  text = (await Files.read_text(file)) else ""
  book = json.try_decode<Book>(text) else {
    toasts.show("That file isn’t a backup from this page, so nothing has changed.", kind: :error)
    return
  }

  if await replace_with(book) { toasts.show("Opened “{book.name()}”.", kind: :success) }
}
