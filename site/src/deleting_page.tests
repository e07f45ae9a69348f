// Deleting a scene never takes a setup from a payoff that the author wasn't asked about.
import test_tabs { BrowserTab, css }
import ./model { drawn_book }
import ./page_helpers { book_with_gale, move, open_book, open_scene, saved, titles }

with test_tabs

// The question's title and its detail, or nothing if there's no question.
fn question(tab: BrowserTab) -> List<Text> { tab.texts(css("[role=alertdialog] > :is(h2, p)")) }

fn ask_to_delete(tab: BrowserTab, id: Int) {
  open_scene(tab, id)
  tab.click("Delete scene")
}

fn make_pay_off(tab: BrowserTab, payoff: Int, setup: Str) {
  open_scene(tab, payoff)
  tab.type("Pays off", setup)
  tab.press("enter")
  tab.click("Done")
}

test "the question lists the payoffs in reading order, and then those set aside" {
  tab = open_book(book_with_gale())
  make_pay_off(tab, 6, "Letter")
  make_pay_off(tab, 5, "Letter")
  ask_to_delete(tab, 2)
  expect question(tab) == [
    "Delete “Letter”?",
    "Its payoffs will lose their setup: Scene 4, “Kiss” Scene 5, “Vows” “Dream” (set aside)",
  ]

  tab.press("escape")
  expect question(tab).is_empty() and tab.value("Title") == "Letter"
  expect tab.texts(css(".summary")) == ["Ann and Bo · 5 scenes · 10,000 words"]
}

test "cancelling changes nothing, adds no step of Undo and stays in the editor" {
  tab = open_book(book_with_gale())
  move(tab, "Ball", ["down"])
  tab.click("Undo")
  ask_to_delete(tab, 2)
  if each(false, true) { tab.click("Cancel") } else { tab.press("escape") }
  expect question(tab).is_empty() and tab.value("Title") == "Letter"
  expect tab.is_focused("Delete scene") and saved(tab) == book_with_gale()
  tab.click("Done")
  expect tab.is_disabled("Undo") and tab.is_enabled("Redo")
}

test "a yes deletes the scene and its links in one step, and a scene with no payoff needs none" {
  tab = open_book(book_with_gale())
  ask_to_delete(tab, 2)
  expect question(tab) == ["Delete “Letter”?", "Its payoff will lose its setup: Scene 4, “Kiss”"]
  tab.click("Delete it")
  expect tab.texts(css(".summary")) == ["Ann and Bo · 4 scenes · 8,000 words"]
  expect saved(tab)?.board.scene(4)?.setups.size == 0 and tab.is_visible("Deleted “Letter”.")
  tab.click("Undo")
  expect saved(tab) == book_with_gale() and tab.is_disabled("Undo")
  ask_to_delete(tab, 3)
  expect question(tab).is_empty() and titles(tab, "Middle") == ["Kiss"]
}

test "a scene that a backup has paying itself off is deleted at once" {
  var book = book_with_gale()
  book.board.change_scene(3, voyage => voyage.setups = [3])
  tab = open_book(book)
  ask_to_delete(tab, 3)
  expect question(tab).is_empty() and titles(tab, "Middle") == ["Kiss"]
}

test "in any book, the question names just the scenes that then lose a setup" {
  set_time_limit(3m)
  seed = each(0..20)
  book = drawn_book(seed)
  scenes = model.order(book) + book.board.aside
  scene = scenes[seed % scenes.size]
  lines = model.payoff_lines(book, scene)
  tab = open_book(book)
  ask_to_delete(tab, scene.id)
  if not lines.is_empty() {
    expect question(tab)[0] == "Delete “{scene.title}”?"
    expect question(tab)[1].cut_text(": ").1 == lines.join(" ")
    expect saved(tab) == book
    tab.click("Delete it")
  }

  expect question(tab).is_empty() and saved(tab) == model.without(book, scene)
}
