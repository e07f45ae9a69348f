// "Empty Set aside", from its menu to Undo.
import test_tabs { BrowserTab, css, open_tab, wait }
import ../rules/board { Place }
import ../rules/book { Book }
import ../rules/example_books { book_with_gale, tangled_book }
import ../rules/scene { Scene }
import ./models/model
import ./page_helpers {
  ask_to_empty, asked_again, carry, open_book, open_on_phone, open_scene, paste, question, saved,
  store_book, titles,
}

with test_tabs

const menu = "Options for Set aside"

// Set aside has Dream, of 9,000 words, and then Gale, of 500.
fn revised_book() -> Book {
  var book = book_with_gale()
  book.board.change_scene(7, gale => gale.words = 500)
  book
}

fn summary(tab: BrowserTab) -> Text { tab.texts(css(".summary"))[0] }

test "Set aside is emptied with no question, and stays empty after a reload" {
  new_book = open_tab("/", browser: "another")
  new_book.click("Start your own book")
  new_book.click("Done")
  tab = open_book(revised_book())
  ask_to_empty(tab)
  expect question(tab).is_empty() and tab.is_visible("Deleted 2 scenes from Set aside.")
  expect tab.is_focused(menu)
  for _ in 0..2 {
    expect tab.texts(css(".scene h3")) == ["1 Ball", "2 Letter", "3 Voyage", "4 Kiss", "5 Vows"]
    expect summary(tab) == "Ann and Bo · 5 scenes · 10,000 words"
    expect tab.texts(css(".aside")) == new_book.texts(css(".aside"))
    tab.click(menu)
    expect tab.texts(css("[role=menuitem]")) == ["Empty Set aside"]
    expect tab.is_disabled("Empty Set aside")
    tab.reload()
  }
}

test "the keys alone empty it, and it can be taken back" {
  tab = open_book(revised_book())
  tab.focus("Add a scene to keep aside")
  for key in ["tab", "enter", "enter"] { tab.press(key) }
  expect titles(tab, "Set aside").is_empty() and tab.is_focused(menu)

  // A menu whose only item is disabled doesn't trap the keys.
  for key in ["enter", "enter", "escape"] { tab.press(key) }
  expect tab.count(css("[role=menuitem]")) == 0 and tab.is_focused(menu)
  for key in ["f8", "enter"] { tab.press(key) }
  expect titles(tab, "Set aside") == ["Dream", "Gale"] and saved(tab) == revised_book()
  open_scene(tab, 6)
  expect tab.value("Notes") == "Too strange?"
}

test "a removed stage's scenes go too, in one step of Undo" {
  tab = open_book(revised_book())
  tab.click("Options for Reunion")
  tab.click("Remove this stage")
  before = saved(tab)
  ask_to_empty(tab)
  expect tab.is_visible("Deleted 3 scenes from Set aside.")
  expect summary(tab) == "Ann and Bo · 4 scenes · 7,500 words"
  tab.click("Undo")
  expect titles(tab, "Set aside") == ["Dream", "Gale", "Vows"] and saved(tab) == before
  expect saved(tab)?.board.scene(5)?.setups == [4]
  tab.click("Redo")
  expect titles(tab, "Set aside").is_empty() and saved(tab)?.board.aside.size == 0
}

test "a scene that another tab has put back in the book stays, and that tab follows" {
  tab = open_book(revised_book())
  other = open_tab("/")
  open_scene(other, 7)
  other.type("Stage", "Reunion")
  other.click("Done")
  expect titles(tab, "Reunion") == ["Vows", "Gale"]
  ask_to_empty(tab)
  expect tab.is_visible("Deleted 1 scene from Set aside.")
  for shown in [tab, other] {
    expect summary(shown) == "Ann and Bo · 6 scenes · 10,500 words"
    expect titles(shown, "Reunion") == ["Vows", "Gale"] and titles(shown, "Set aside").is_empty()
  }
}

test "a scene that was emptied away is new to a pasted list" {
  tab = open_book(revised_book())
  ask_to_empty(tab)
  paste(tab, ["Title|Words", "Dream|700"])
  expect tab.texts(css(".new-scenes td:first-child .text")) == ["3. Dream"]
  tab.click("Apply")
  expect titles(tab, "Meeting") == ["Ball", "Letter", "Dream"]
  expect saved(tab)?.board.stages[0].scenes[2].notes == ""
  expect summary(tab) == "Ann and Bo · 6 scenes · 10,700 words"
}

const tangled_losses = "2 payoffs in the book will lose a setup: "
  + "Scene 1, “Ball”, pays off “Dream” and “Gale” Scene 3, “Voyage”, pays off “Dream”"

test "it asks first if a scene in the book would lose its setup, and a no changes nothing" {
  tab = open_book(tangled_book())
  ask_to_empty(tab)
  expect question(tab) == ["Delete 2 scenes from Set aside?", tangled_losses]
  if each(false, true) { tab.click("Cancel") } else { tab.press("escape") }
  expect question(tab).is_empty() and saved(tab) == tangled_book()
  expect tab.is_disabled("Undo") and tab.is_focused(menu)
}

test "a yes deletes the scenes and just the links to them, and one Undo brings all back" {
  tab = open_book(tangled_book())
  ask_to_empty(tab)
  tab.click("Empty it")
  expect tab.is_visible("Deleted 2 scenes from Set aside.") and tab.is_focused(menu)
  expect saved(tab)?.board.all_scenes().map(it => it.setups) == [[5, 3, 4], [], [1, 5], [2], [4]]
  tab.click("Undo")
  expect saved(tab) == tangled_book() and tab.is_disabled("Undo")
}

// Opens the question, has another tab save, which this one may not hear, and then says yes.
fn agree_after(theirs: Book, is_heard: Bool) -> BrowserTab {
  tab = open_book(tangled_book())
  ask_to_empty(tab)
  store_book(tab, theirs, is_heard: is_heard)
  tab.double_click("Empty it")
  tab
}

test "a scene that another tab sets aside under the question is asked about too" {
  set_time_limit(2m)
  var theirs = tangled_book()
  theirs.board.move(2, Place { stage: none, row: 0 })
  tab = agree_after(theirs, is_heard: each(true, false))
  expect saved(tab) == theirs
    and question(tab) == [
      "Delete 3 scenes from Set aside?",
      "{asked_again} 3 payoffs in the book will lose a setup: Scene 1, “Ball”, pays off “Dream” and “Gale” "
        + "Scene 2, “Voyage”, pays off “Dream” Scene 3, “Kiss”, pays off “Letter”",
    ]

  wait(1s)
  tab.click("Empty it")
  expect saved(tab) == model.emptied(theirs) and tab.is_visible("Deleted 3 scenes from Set aside.")
}

test "a yes deletes at once if another tab has only taken the payoffs away" {
  set_time_limit(2m)
  var theirs = tangled_book()
  for id in [1, 3] { theirs.board.change_scene(id, scene => scene.setups = []) }
  tab = agree_after(theirs, is_heard: each(true, false))
  expect question(tab).is_empty() and saved(tab) == model.emptied(theirs)
}

test "a yes deletes nothing if Set aside has since been emptied, or holds other scenes" {
  set_time_limit(2m)
  var theirs = model.emptied(tangled_book())
  if each(false, true) { theirs.board.add(Scene { id: 6, title: "Picnic" }, none) }
  tab = agree_after(theirs, is_heard: each(true, false))
  expect question(tab).is_empty() and saved(tab) == theirs
  expect tab.is_visible("Set aside has changed since you were asked, so nothing was deleted.")
}

test "a scene that's being carried toward Set aside is let go, and isn't deleted" {
  tab = open_book(revised_book())
  carry(tab, "Vows", ["right"])
  ask_to_empty(tab)
  expect saved(tab) == model.emptied(revised_book()) and titles(tab, "Reunion") == ["Vows"]
}

test "a finger empties it on a phone" {
  set_time_limit(2m)
  tab = open_on_phone(revised_book())
  tab.tap(menu)
  item = tab.bounding_box("Empty Set aside")
  expect item.x >= 0.0 and item.x + item.width <= 390.0 and item.y + item.height <= 800.0
  tab.tap("Empty Set aside")
  expect tab.is_visible("Deleted 2 scenes from Set aside.") and tab.is_focused(menu)
  tab.tap("Take it back")
  expect saved(tab) == revised_book()
}
