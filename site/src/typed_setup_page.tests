// A setup that's typed under "Pays off" is linked, or the author is told that it wasn't.
import random
import test_tabs { BrowserTab, css, role }
import ./model { drawn_book }
import ./page_helpers { open_book, open_scene, plain_book, saved }
import ./rules/book { Book }

with test_tabs

fn type_for_ball(book: Book, text: Str) -> BrowserTab {
  tab = open_book(book)
  open_scene(tab, 1)
  tab.type("Pays off", text)
  tab
}

fn with_setups_of_ball(take book: Book, setups: List<Int>) -> Book {
  book.board.change_scene(1, ball => ball.setups = copy setups)
  book
}

fn with_vows_as(title: Str) -> Book {
  var book = plain_book()
  book.board.change_scene(5, vows => vows.title = title)
  book
}

fn warnings(tab: BrowserTab) -> List<Text> {
  tab.texts(css(".toast, .not-linked")).filter(text => text.contains("no setup was added"))
}

test "a whole title is linked to the scene that it was typed for, in one step of Undo" {
  tab = type_for_ball(plain_book(), "kiss")
  if each(false, true) { tab.click("Next scene") }
  tab.click("Done")
  expect saved(tab) == with_setups_of_ball(plain_book(), [4]) and tab.count(css("dialog")) == 0
  expect tab.texts(css(".flag")) == ["Before its setup, “Kiss”"] and warnings(tab).is_empty()
  tab.click("Undo")
  expect saved(tab) == plain_book() and tab.is_disabled("Undo")
}

test "part of a title, or the scene's own, links nothing, and the page says so" {
  typed = each("Kis", "Ball")
  tab = type_for_ball(plain_book(), typed)
  tab.click("Done")
  expect saved(tab) == plain_book() and tab.is_disabled("Undo") and tab.count(css("dialog")) == 0
  expect warnings(tab) == ["No other scene is titled “{typed}”, so no setup was added to “Ball”."]
}

test "picking from the list links only what was picked" {
  book = with_vows_as("Kiss goodbye")
  tab = type_for_ball(book, "Kiss")
  tab.click(role(:option, "5. Kiss goodbye"))
  tab.click("Done")
  expect saved(tab) == with_setups_of_ball(book, [5]) and warnings(tab).is_empty()
}

test "a title that two scenes have links neither, and the page says so" {
  book = with_vows_as("Kiss")
  tab = type_for_ball(book, "Kiss")
  tab.click("Done")
  expect saved(tab) == book
  expect warnings(tab) == ["2 other scenes are titled “Kiss”, so no setup was added to “Ball”."]
}

type Exit = done | next_scene | escape | enter | tab_key | other_field | outside

fn leave_by(tab: BrowserTab, exit: Exit) {
  // This closes the list, which may be in the way, and from which Enter would pick.
  tab.press("escape")
  match exit {
    :done => tab.click("Done")
    :next_scene => tab.click(if tab.is_enabled("Next scene") { "Next scene" } else { "Done" })
    :escape => tab.press("escape")
    :enter => tab.press("enter")
    :tab_key => tab.press("tab")
    :other_field => tab.click("Words")
    :outside => {
      tab.point_at(css("dialog"), -40, 20)
      tab.pointer_down()
      tab.pointer_up()
    }
  }
}

// The drawn titles are S1, S2 and so on, so S1 is often a part of others. Here two are "Twin".
test "however the author leaves, what she typed is linked or quoted back to her, and never both" {
  set_time_limit(3m)
  (exit, kind) = (each(Exit.all), each(0..6))
  seed = Int(exit) * 6 + kind
  var dice = random.new(u64(seed)), book = drawn_book(seed)
  for id in [2, 3] { book.board.change_scene(id, scene => scene.title = "Twin") }
  (order, scenes) = (model.order(book), model.order(book) + book.board.aside)
  payoff = order[dice.below(order.size)]
  title = scenes[dice.below(scenes.size)].title
  typed = [title, " {title.lower_ascii()}  ", "S1", "{title}x", "twin", payoff.title][kind]
  tab = open_book(book)
  tab.press_in(css("#scene-{payoff.id}"), "enter")
  tab.type("Pays off", typed)
  leave_by(tab, exit)

  var expected = copy book
  named = scenes.filter(it => it.id != payoff.id and it.title.equals_no_case_ascii(typed.trim()))
  if named is [setup] {
    if not payoff.setups.has(setup.id) {
      expected.board.change_scene(payoff.id, scene => scene.setups.push(setup.id))
    }

    expect warnings(tab).is_empty()
  } else {
    expect warnings(tab) is [warning] and warning.contains("“{typed.trim()}”")
  }

  expect saved(tab) == expected
  if tab.count(css("dialog")) > 0 { tab.click("Done") }
  expect saved(tab) == expected and warnings(tab).size == if named.size == 1 { 0 } else { 1 }
  if expected != book { tab.click("Undo") }
  expect saved(tab) == book and tab.is_disabled("Undo")
}
