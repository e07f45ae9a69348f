import test_tabs { css, role }
import ../rules/example_books { plain_book, small_book, tangled_book }
import ./page_helpers { open_book, open_scene }

with test_tabs

test "choosing a later scene as a setup flags the payoff, until it's taken off" {
  tab = open_book()
  open_scene(tab, 1)
  tab.type("Pays off", "voy")
  tab.click(role(:option, "3. Voyage"))
  expect tab.texts(css("dialog .flag")) == ["Before its setup, “Voyage”"]
  expect tab.name_of(css("[data-scene='1'] .mark")) == "Pays off “Voyage”"
  tab.click(css(".chip-remove"))
  expect tab.count(css(".flag")) == 0
}

test "a scene is offered every other as a setup, and says what it sets up" {
  tab = open_book()
  open_scene(tab, 4)
  tab.press_in("Pays off", "down")
  expect tab.texts(css("[role=option]")) == ["1. Ball", "3. Voyage", "5. Vows", "Dream (set aside)"]
  expect tab.texts(css(".sets-up")) == ["Sets up 5. Vows"]
}

test "a name that's typed for one scene is offered for the next" {
  tab = open_book()
  open_scene(tab, 1)
  tab.type("Who else appears", "Aunt Vi")
  tab.press("enter")
  tab.click("Next scene")
  tab.type("Who else appears", "vi")
  tab.click(role(:option, "Aunt Vi"))
  tab.click("Done")
  expect tab.texts(css(".cast")) == ["With Aunt Vi", "With Aunt Vi"]
}

test "a name that's left half entered goes to the scene that it was typed for" {
  tab = open_book()
  open_scene(tab, 1)
  tab.type("Who else appears", "Aunt Vi")
  tab.click("Next scene")
  expect tab.texts(css(".scene:has(.cast) .title")) == ["Ball"]
}

test "a scene with several links names them all, in both directions" {
  tab = open_book(tangled_book())
  expect tab.name_of(css("[data-scene='1'] .mark"))
    == "Pays off “Vows”, “Dream”, “Voyage”, “Gale”, “Kiss”"
  open_scene(tab, 5)
  expect tab.texts(css(".sets-up")) == ["Sets up 1. Ball · 3. Voyage · Dream (set aside)"]
}

test "Done keeps a name that was typed but not entered" {
  tab = open_book(plain_book())
  open_scene(tab, 1)
  tab.type("Who else appears", "Aunt Vi")
  tab.click("Done")
  expect tab.texts(css(".cast")) == ["With Aunt Vi"]
}

test "Escape keeps a name that was typed but not entered" {
  tab = open_book()
  open_scene(tab, 1)
  tab.type("Who else appears", "Aunt Vi")
  tab.press("escape")
  expect tab.count(role(:dialog)) == 0 and tab.texts(css(".cast")) == ["With Aunt Vi"]
}

test "Escape keeps a name that's like another scene's, and the focus goes back to the card" {
  var book = small_book()
  book.board.change_scene(2, letter => letter.others = ["Violet"])
  tab = open_book(book)
  tab.press_in(css("#scene-1"), "enter")
  tab.type("Who else appears", "Vi")
  expect tab.texts(role(:option)).has("Violet")
  for _ in 0..2 { tab.press("escape") }
  expect tab.texts(css(".cast")) == ["With Vi", "With Violet"] and tab.is_focused(css("#scene-1"))
}
