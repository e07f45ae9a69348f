// A setup that's typed under "Pays off" is linked, or the author is told that it wasn't.
import test_tabs { BrowserTab, css, role }
import ./page_helpers { open_book, open_scene, plain_book, saved }
import ./rules/book { Book }

with test_tabs

fn type_for_ball(book: Book, text: Str) -> BrowserTab {
  tab = open_book(book)
  open_scene(tab, 1)
  tab.type("Pays off", text)
  tab
}

fn with_setups_of_ball(take book: Book, setups: List<Int>) -> Book {
  book.board.change_scene(1, ball => ball.setups = copy setups)
  book
}

fn with_vows_as(title: Str) -> Book {
  var book = plain_book()
  book.board.change_scene(5, vows => vows.title = title)
  book
}

fn warnings(tab: BrowserTab) -> List<Text> {
  tab.texts(css(".toast, .not-linked")).filter(text => text.contains("no setup was added"))
}

test "a whole title is linked to the scene that it was typed for, in one step of Undo" {
  tab = type_for_ball(plain_book(), "kiss")
  if each(false, true) { tab.click("Next scene") }
  tab.click("Done")
  expect saved(tab) == with_setups_of_ball(plain_book(), [4]) and tab.count(css("dialog")) == 0
  expect tab.texts(css(".flag")) == ["Before its setup, “Kiss”"] and warnings(tab).is_empty()
  tab.click("Undo")
  expect saved(tab) == plain_book() and tab.is_disabled("Undo")
}

test "part of a title, or the scene's own, links nothing, and the page says so" {
  typed = each("Kis", "Ball")
  tab = type_for_ball(plain_book(), typed)
  tab.click("Done")
  expect saved(tab) == plain_book() and tab.is_disabled("Undo") and tab.count(css("dialog")) == 0
  expect warnings(tab) == ["No other scene is titled “{typed}”, so no setup was added to “Ball”."]
}

test "picking from the list links only what was picked" {
  book = with_vows_as("Kiss goodbye")
  tab = type_for_ball(book, "Kiss")
  tab.click(role(:option, "5. Kiss goodbye"))
  tab.click("Done")
  expect saved(tab) == with_setups_of_ball(book, [5]) and warnings(tab).is_empty()
}

test "a title that two scenes have links neither, and the page says so" {
  book = with_vows_as("Kiss")
  tab = type_for_ball(book, "Kiss")
  tab.click("Done")
  expect saved(tab) == book
  expect warnings(tab) == ["2 other scenes are titled “Kiss”, so no setup was added to “Ball”."]
}
