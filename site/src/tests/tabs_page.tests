// One book in two tabs. A tab that's frozen, or kept for the Back button, doesn't hear the other.
// What another tab does to a deletion, a paste, a typed setup or the Stage list is tested with
// each.
import json
import test_tabs { BrowserTab, css, open_tab, role, wait }
import ../rules/book { Book }
import ../rules/example_books { plain_book, small_book }
import ../rules/scene { Scene }
import ./models/model { drawn_book }
import ./page_helpers {
  move, open_book, open_scene, question, saved, saved_text, store_book, titles,
}

with test_tabs

test "two tabs keep each other's moves, and neither can undo the other's" {
  tab = open_book()
  other = open_tab("/")
  move(tab, "Ball", ["down"])
  move(other, "Voyage", ["down"])
  expect tab.texts(css(".scene .title")) == ["Letter", "Ball", "Kiss", "Voyage", "Vows", "Dream"]
  expect tab.is_disabled("Undo") and other.is_enabled("Undo")
}

test "Undo doesn't erase work from a tab that this one hasn't heard from" {
  tab = open_book()
  move(tab, "Ball", ["down"])
  store_book(tab, Book { ..small_book(), title: "Renamed" }, is_heard: false)
  tab.click("Undo")
  expect tab.texts(css("h1")) == ["Renamed"] and tab.is_disabled("Undo")
}

test "the editor closes if another tab deletes its scene" {
  tab = open_book()
  other = open_tab("/")
  open_scene(tab, 6)
  open_scene(other, 6)
  other.click("Delete scene")
  other.click("Add a scene to Middle")
  expect tab.count(role(:dialog)) == 0 and other.count(role(:dialog)) == 1
}

test "a new scene is its own, even if a tab that this one hasn't heard from has just added one" {
  tab = open_book()
  var theirs = small_book()
  theirs.board.add(Scene { id: 7, title: "Theirs" }, 0)
  store_book(tab, theirs, is_heard: false)
  tab.click("Add a scene to Meeting")
  expect tab.count(role(:dialog)) == 0 and titles(tab, "Meeting") == ["Ball", "Letter", "Theirs"]
  tab.click("Add a scene to Meeting")
  tab.type("Title", "Ours")
  expect titles(tab, "Meeting") == ["Ball", "Letter", "Theirs", "Ours"]
}

test "a key in a tab that's behind doesn't wipe out the notes that another has written" {
  tab = open_book()
  open_scene(tab, 3)
  var theirs = small_book()
  theirs.board.change_scene(3, voyage => voyage.notes = "A whole evening’s work")
  store_book(tab, theirs, is_heard: false)
  tab.press_in("Notes", "x")
  expect saved(tab) == theirs and tab.value("Notes") == "A whole evening’s work"
}

test "a tab that's behind doesn't remove the stage that has taken another's place" {
  tab = open_book()
  var theirs = small_book()
  theirs.board.swap_stages(0)
  store_book(tab, theirs, is_heard: false)
  tab.click("Options for Meeting")
  tab.click("Remove this stage")
  expect saved(tab) == theirs and not tab.has_text(css("body"), "Removed")
}

test "a backup from a tab that's behind has the other's work" {
  tab = open_book()
  tab.click("Your book")
  theirs = Book { ..small_book(), title: "Theirs" }
  store_book(tab, theirs, is_heard: false)
  tab.click("Download a backup")
  expect json.try_decode<Book>(tab.downloads()[0].text()) == theirs
}

test "the author is asked before a book is replaced that this tab hasn't heard of" {
  tab = open_tab("/")
  store_book(tab, small_book(), is_heard: false)
  tab.click("Start your own book")
  expect tab.is_visible("Replace “Small”?")
  tab.click("Cancel")
  expect saved_text(tab) == json.encode(small_book())
}

test "agreeing to replace one book doesn't replace another that has come since" {
  tab = open_book()
  tab.click("Your book")
  tab.click("Start a new book")
  theirs = Book { ..small_book(), title: "Theirs" }
  store_book(tab, theirs)
  tab.click("Replace it")
  expect saved(tab) == theirs and tab.is_visible("Replace “Theirs”?")
  wait(1s)
  tab.click("Replace it")
  expect saved(tab) == Book.blank()
}

test "agreeing to replace a book does nothing if this tab has missed a save, and it says so" {
  tab = open_book(plain_book())
  tab.click("Your book")
  tab.click("Start a new book")
  theirs = Book { ..plain_book(), title: "Theirs" }
  store_book(tab, theirs, is_heard: false)
  tab.click("Replace it")
  expect tab.texts(css("h1")) == ["Theirs"] and tab.count(css(".scene")) == 5
  expect question(tab).is_empty() and saved(tab) == theirs
  expect tab.is_visible(
    "The book had changed in another tab. It’s up to date now, so try that again."
  )
}

// Every control that changes the book.
type Control =
  | card
  | new_scene
  | stage_name
  | stage_left
  | stage_right
  | new_stage
  | remove_stage
  | title
  | stage
  | words
  | viewpoint
  | appears
  | shift
  | cast
  | setups
  | notes
  | delete
  | book_title
  | lead_name
  | opening_trust
  | long_stretch
  | scene_list
  | empty_aside

// Calls `meanwhile` just before the step that makes the change.
fn work(tab: BrowserTab, control: Control, meanwhile: fn()) {
  match control {
    :card | :new_scene | :stage_name => {}
    :stage_left | :stage_right | :new_stage | :remove_stage => tab.click("Options for Middle")
    :empty_aside => tab.click("Options for Set aside")
    :book_title | :lead_name | :opening_trust | :long_stretch => tab.click("Your book")
    :scene_list => {
      tab.click("Your book")
      tab.click("Paste a scene list")
      tab.type("Your list", "Title\nStorm")
      tab.click("Preview")
    }
    else => open_scene(tab, 4)
  }

  meanwhile()
  match control {
    :card => move(tab, "Ball", ["right"])
    :new_scene => tab.click("Add a scene to Middle")
    :stage_name => tab.press_in("Name of stage 1", "x")
    :stage_left => tab.click("Move left")
    :stage_right => tab.click("Move right")
    :new_stage => tab.click("Add a stage after this")
    :remove_stage => tab.click("Remove this stage")
    :title | :book_title => tab.press_in("Title", "x")
    :stage => tab.type("Stage", "Meeting")
    :words => tab.press_in("Words", "7")
    :viewpoint => tab.click(css(".segmented button", text: "Bo"))
    :appears => tab.click("Ann appears")
    :shift => tab.type("Change in Ann’s trust", "-4")
    :cast => {
      tab.type("Who else appears", "Vi")
      tab.press("enter")
    }
    :setups => tab.click("Remove: 2. Letter")
    :notes => tab.press_in("Notes", "x")
    :delete => {
      tab.click("Delete scene")
      if tab.is_visible("Delete it") { tab.click("Delete it") }
    }
    :lead_name => tab.press_in("Lead A", "x")
    :opening_trust => tab.type("Ann’s opening trust", "9")
    :long_stretch => tab.type("Length of a long stretch", "2500")
    :scene_list => tab.click("Apply")
    :empty_aside => tab.click("Empty Set aside")
  }
}

test "a control only changes the book that the author was looking at, and says if it didn't" {
  set_time_limit(3m)
  control = each(Control.all)
  tab = open_book()
  if each(false, true) {
    theirs = drawn_book(Int(control))
    work(tab, control, () => store_book(tab, theirs, is_heard: false))
    expect saved(tab) == theirs and tab.texts(css("h1")) == ["Drawn"]
    expect tab.count(css(".toast")) == 1 and tab.has_text(css(".toast"), "another tab")
  } else {
    work(tab, control, () => {})
    expect saved(tab) != small_book() and not tab.has_text(css("body"), "another tab")
  }
}

test "whatever leaves the page is of the book that's saved" {
  (dialog, button) =
    each(("Outline", "Download"), ("Outline", "Copy"), ("Your book", "Download a backup"))
  theirs = drawn_book(0)
  tab = open_book()
  tab.click(dialog)
  store_book(tab, theirs, is_heard: false)
  tab.click(button)
  text = tab.copied() else tab.downloads()[0].text()
  if dialog == "Outline" {
    expect text.lines().filter(it => it != "").map(it => copy it) == model.outline(theirs)
  } else {
    expect text == json.encode(theirs)
  }
}

test "a tab catches up when the author comes back to it" {
  tab = open_book()
  tab.hide()
  store_book(tab, drawn_book(0), is_heard: false)
  tab.show()
  wait(1s)
  expect tab.texts(css("h1")) == ["Drawn"]
}

test "an open editor doesn't bring back the length that another tab has changed" {
  tab = open_book()
  other = open_tab("/")
  open_scene(tab, 1)
  open_scene(other, 1)
  other.type("Words", "4321")
  expect tab.value("Words") == "4321"
  tab.type("Words", "x")
  expect saved(tab)?.board.scene(1)?.words == 4321
}

test "after another tab's change, an open sheet shows just what a newly opened one does" {
  set_time_limit(3m)
  seed = each(0..3)
  opener = each(css("[data-scene='1']"), "Your book", "Outline")
  tab = open_book(drawn_book(seed))
  tab.click(opener)
  store_book(tab, drawn_book(seed + 3))
  followed = tab.screen()
  tab.reload()
  tab.click(opener)
  expect followed == tab.screen()
}

test "a length that was refused doesn't stay in its field" {
  tab = open_book()
  open_scene(tab, 1)
  store_book(tab, Book { ..small_book(), title: "Theirs" }, is_heard: false)
  tab.press_in("Words", "7")
  expect tab.value("Words") == "1000"
}

test "a slip in the length goes back to the other tab's count, even in the middle of an edit" {
  tab = open_book()
  open_scene(tab, 1)
  tab.type("Words", "12")
  var theirs = small_book()
  theirs.board.change_scene(1, ball => ball.words = 4321)
  store_book(tab, theirs)
  tab.press("x")
  expect saved(tab) == theirs
}

test "changes that couldn't be saved and another tab's that were don't erase each other" {
  tab = open_book()
  tab.set_storage_full(true)
  tab.type("Name of stage 1", "Ours")
  tab.set_storage_full(false)
  theirs = Book { ..small_book(), title: "Theirs" }
  store_book(tab, theirs)
  move(tab, "Voyage", ["down"])
  expect saved(tab) == theirs and tab.has_text(css("body"), "be saved")
  tab.click("Your book")
  tab.click("Download a backup")
  expect json.try_decode<Book>(tab.downloads()[0].text())?.board.stages[0].name == "Ours"
  tab.reload()
  expect tab.browser_messages() == ["Leave site?"]
}
