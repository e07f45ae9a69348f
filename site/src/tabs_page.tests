// One book in two tabs. A tab that's frozen, or kept for the Back button, doesn't hear the other.
import json
import test_tabs { BrowserTab, css }
import ./page_helpers { open_book, open_scene, saved, small_book }
import ./rules/book { Book }

with test_tabs

fn save_unheard(tab: BrowserTab, theirs: Book) {
  tab.store(:unsent, "book", json.encode(theirs), is_heard: false)
}

test "a key in a tab that's behind doesn't wipe out the notes that another has written" {
  tab = open_book()
  open_scene(tab, 3)
  var theirs = small_book()
  theirs.board.change_scene(3, voyage => voyage.notes = "A whole evening’s work")
  save_unheard(tab, theirs)
  tab.press_in("Notes", "x")
  expect saved(tab) == theirs and tab.value("Notes") == "A whole evening’s work"
}

test "a tab that's behind doesn't remove the stage that has taken another's place" {
  tab = open_book()
  var theirs = small_book()
  theirs.board.swap_stages(0)
  save_unheard(tab, theirs)
  tab.click("Options for Meeting")
  tab.click("Remove this stage")
  expect saved(tab) == theirs and not tab.has_text(css("body"), "Removed")
}

test "a backup from a tab that's behind has the other's work" {
  tab = open_book()
  tab.click("Your book")
  theirs = Book { ..small_book(), title: "Theirs" }
  save_unheard(tab, theirs)
  tab.click("Download a backup")
  expect json.try_decode<Book>(tab.downloads()[0].text()) == theirs
}

test "agreeing to replace one book doesn't replace another that has come since" {
  tab = open_book()
  tab.click("Your book")
  tab.click("Start a new book")
  theirs = Book { ..small_book(), title: "Theirs" }
  tab.store(:unsent, "book", json.encode(theirs))
  tab.click("Replace it")
  expect saved(tab) == theirs
}
