// Deleting a scene never takes a setup from a payoff that the author wasn't asked about.
import test_tabs { BrowserTab, css, open_tab, wait }
import ../rules/book { Book }
import ../rules/example_books { book_with_gale }
import ../rules/scene { Scene }
import ./models/model { drawn_book }
import ./page_helpers {
  ask_to_delete, asked_again, move, open_book, open_scene, question, saved, store_book, titles,
}

with test_tabs

fn make_pay_off(tab: BrowserTab, payoff: Int, setup: Str) {
  open_scene(tab, payoff)
  tab.type("Pays off", setup)
  tab.press("enter")
  tab.click("Done")
}

test "the question lists the payoffs in reading order, and then those set aside" {
  tab = open_book(book_with_gale())
  make_pay_off(tab, 6, "Letter")
  make_pay_off(tab, 5, "Letter")
  ask_to_delete(tab, 2)
  expect question(tab) == [
    "Delete “Letter”?",
    "Its payoffs will lose their setup: Scene 4, “Kiss” Scene 5, “Vows” “Dream” (set aside)",
  ]

  tab.press("escape")
  expect question(tab).is_empty() and tab.value("Title") == "Letter"
  expect tab.texts(css(".summary")) == ["Ann and Bo · 5 scenes · 10,000 words"]
}

test "cancelling changes nothing, adds no step of Undo and stays in the editor" {
  tab = open_book(book_with_gale())
  move(tab, "Ball", ["down"])
  tab.click("Undo")
  ask_to_delete(tab, 2)
  if each(false, true) { tab.click("Cancel") } else { tab.press("escape") }
  expect question(tab).is_empty() and tab.value("Title") == "Letter"
  expect tab.is_focused("Delete scene") and saved(tab) == book_with_gale()
  tab.click("Done")
  expect tab.is_disabled("Undo") and tab.is_enabled("Redo")
}

test "a yes deletes the scene and its links in one step, and a scene with no payoff needs none" {
  tab = open_book(book_with_gale())
  ask_to_delete(tab, 2)
  expect question(tab) == ["Delete “Letter”?", "Its payoff will lose its setup: Scene 4, “Kiss”"]
  tab.click("Delete it")
  expect tab.texts(css(".summary")) == ["Ann and Bo · 4 scenes · 8,000 words"]
  expect saved(tab)?.board.scene(4)?.setups.size == 0 and tab.is_visible("Deleted “Letter”.")
  tab.click("Undo")
  expect saved(tab) == book_with_gale() and tab.is_disabled("Undo")
  ask_to_delete(tab, 3)
  expect question(tab).is_empty() and titles(tab, "Middle") == ["Kiss"]
}

test "a scene that a backup has paying itself off is deleted at once" {
  var book = book_with_gale()
  book.board.change_scene(3, voyage => voyage.setups = [3])
  tab = open_book(book)
  ask_to_delete(tab, 3)
  expect question(tab).is_empty() and titles(tab, "Middle") == ["Kiss"]
}

test "in any book, the question names just the scenes that then lose a setup" {
  set_time_limit(3m)
  seed = each(0..20)
  book = drawn_book(seed)
  scenes = model.order(book) + book.board.aside
  scene = scenes[seed % scenes.size]
  lines = model.payoff_lines(book, scene)
  tab = open_book(book)
  ask_to_delete(tab, scene.id)
  if not lines.is_empty() {
    expect question(tab)[0] == "Delete “{scene.title}”?"
    expect question(tab)[1].cut_text(": ").1 == lines.join(" ")
    expect saved(tab) == book
    tab.click("Delete it")
  }

  expect question(tab).is_empty() and saved(tab) == model.without(book, scene)
}

// Opens the question about Letter, and then has another tab save, which this one may not hear.
fn ask_and_then_find(theirs: Book, is_heard: Bool) -> BrowserTab {
  tab = open_book(book_with_gale())
  ask_to_delete(tab, 2)
  store_book(tab, theirs, is_heard: is_heard)
  tab
}

test "a payoff that another tab adds while the question is open is asked about too" {
  tab = open_book(book_with_gale())
  ask_to_delete(tab, 2)
  make_pay_off(open_tab("/"), 5, "Letter")
  tab.click("Delete it")
  expect titles(tab, "Meeting") == ["Ball", "Letter"]
  expect question(tab)[1]
    == "{asked_again} Its payoffs will lose their setup: Scene 4, “Kiss” Scene 5, “Vows”"
  wait(1s)
  tab.click("Delete it")
  expect titles(tab, "Meeting") == ["Ball"] and saved(tab)?.board.scene(5)?.setups == [4]
}

test "any change in another tab has the question asked again, and she can still say no" {
  var theirs = book_with_gale()
  theirs.board.change_scene(2, letter => letter.title = "Note")
  theirs.board.swap_stages(0)
  tab = ask_and_then_find(theirs, is_heard: each(true, false))
  tab.click("Delete it")
  expect question(tab)
    == ["Delete “Note”?", "{asked_again} Its payoff will lose its setup: Scene 2, “Kiss”"]
  tab.press("escape")
  expect question(tab).is_empty() and tab.value("Title") == "Note" and saved(tab) == theirs
}

test "a double click on the yes doesn't agree to a list that she hasn't read" {
  var theirs = book_with_gale()
  theirs.board.change_scene(4, kiss => kiss.setups = [])
  theirs.board.change_scene(5, vows => vows.setups = [2])
  tab = ask_and_then_find(theirs, is_heard: true)
  tab.double_click("Delete it")
  expect saved(tab) == theirs and question(tab)[1].ends_with(": Scene 5, “Vows”")
}

test "a yes deletes at once if another tab has taken the payoffs away" {
  var theirs = book_with_gale()
  theirs.board.change_scene(4, kiss => kiss.setups = [])
  if each(false, true) {
    theirs.board.change_scene(2, letter => letter.title = "Note")
  } else {
    theirs.board.change_scene(2, letter => letter.notes = "Cut this?")
  }

  tab = ask_and_then_find(theirs, is_heard: each(true, false))
  tab.click("Delete it")
  theirs.board.delete(2)
  expect question(tab).is_empty() and saved(tab) == theirs and titles(tab, "Meeting") == ["Ball"]
}

test "the question goes with the editor when another tab deletes the scene" {
  var theirs = book_with_gale()
  theirs.board.delete(2, named: [4])
  tab = ask_and_then_find(theirs, is_heard: true)
  expect tab.count(css("dialog")) == 0 and saved(tab) == theirs
  ask_to_delete(tab, 4)
  expect question(tab)[0] == "Delete “Kiss”?"
}

test "nothing is deleted if the scene has gone, even if another has its id now" {
  var theirs = book_with_gale()
  theirs.board.delete(2, named: [4])
  is_replaced = each(false, true)
  if is_replaced { theirs.board.add(Scene { id: 2, title: "Picnic" }, 0) }
  tab = ask_and_then_find(theirs, is_heard: is_replaced and each(true, false))
  tab.click("Delete it")
  expect tab.count(css("dialog")) == 0 and saved(tab) == theirs
  expect tab.is_visible("Another tab has removed or replaced “Letter”, so nothing was deleted.")
}

test "a payoff that's taken back while the question is open is asked about too" {
  var book = book_with_gale()
  book.board.change_scene(5, vows => vows.setups = [2])
  tab = open_book(book)
  ask_to_delete(tab, 5)
  ask_to_delete(tab, 2)
  tab.click("Take it back")
  tab.click("Delete it")
  expect saved(tab) == book and question(tab)[1].ends_with("Scene 4, “Kiss” Scene 5, “Vows”")
}
