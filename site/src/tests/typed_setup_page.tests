// A setup that's typed under "Pays off" is linked, or the author is told that it wasn't.
import random
import test_tabs { BrowserTab, css, role }
import ../rules/book { Book }
import ../rules/example_books { plain_book }
import ../rules/scene { Scene }
import ./models/model { drawn_book }
import ./page_helpers {
  Exit, leave_by, open_book, open_on_phone, open_scene, paste, saved, store_book,
}

with test_tabs

fn type_for_ball(book: Book, text: Str) -> BrowserTab {
  tab = open_book(book)
  open_scene(tab, 1)
  tab.type("Pays off", text)
  tab
}

fn with_setups_of_ball(take book: Book, setups: List<Int>) -> Book {
  book.board.change_scene(1, ball => ball.setups = copy setups)
  book
}

fn with_vows_as(title: Str) -> Book {
  var book = plain_book()
  book.board.change_scene(5, vows => vows.title = title)
  book
}

fn warnings(tab: BrowserTab) -> List<Text> {
  notices = tab.texts(css(".toast, .not-linked")).map(text => text.replace(" ×", ""))
  notices.filter(text => text.contains("no setup was added"))
}

test "a whole title is linked to the scene that it was typed for, in one step of Undo" {
  tab = type_for_ball(plain_book(), "kiss")
  if each(false, true) { tab.click("Next scene") }
  tab.click("Done")
  expect saved(tab) == with_setups_of_ball(plain_book(), [4]) and tab.count(css("dialog")) == 0
  expect tab.texts(css(".flag")) == ["Before its setup, “Kiss”"] and warnings(tab).is_empty()
  tab.click("Undo")
  expect saved(tab) == plain_book() and tab.is_disabled("Undo")
}

test "part of a title, or the scene's own, links nothing, and the page says so" {
  typed = each("Kis", "Ball")
  tab = type_for_ball(plain_book(), typed)
  tab.click("Done")
  expect saved(tab) == plain_book() and tab.is_disabled("Undo") and tab.count(css("dialog")) == 0
  expect warnings(tab) == ["No other scene is titled “{typed}”, so no setup was added to “Ball”."]
}

test "picking from the list links only what was picked" {
  book = with_vows_as("Kiss goodbye")
  tab = type_for_ball(book, "Kiss")
  tab.click(role(:option, "5. Kiss goodbye"))
  tab.click("Done")
  expect saved(tab) == with_setups_of_ball(book, [5]) and warnings(tab).is_empty()
}

test "a title that two scenes have links neither, and the page says so" {
  book = with_vows_as("Kiss")
  tab = type_for_ball(book, "Kiss")
  tab.click("Done")
  expect saved(tab) == book
  expect warnings(tab) == ["2 other scenes are titled “Kiss”, so no setup was added to “Ball”."]
}

test "a title that was linked leaves the field, so taking its chip off is the end of it" {
  tab = type_for_ball(plain_book(), "kiss")
  tab.press("tab")
  expect tab.value("Pays off") == "" and tab.is_focused("Notes")
  tab.click("Remove: 4. Kiss")
  tab.click("Done")
  expect saved(tab) == plain_book() and warnings(tab).is_empty()
}

test "text that wasn't linked stays in the field, and its warning goes once it's corrected" {
  tab = type_for_ball(plain_book(), "Kis")
  tab.press("tab")
  expect tab.value("Pays off") == "Kis" and warnings(tab).size == 1
  tab.type("Pays off", each("Kiss", "", "  "))
  is_blank = tab.value("Pays off").is_blank()
  tab.press("tab")
  tab.click("Done")
  expect saved(tab)?.board.scene(1)?.setups == if is_blank { [] } else { [4] }
  expect warnings(tab).is_empty()
}

test "taking off another setup doesn't lose what was typed" {
  tab = type_for_ball(with_setups_of_ball(plain_book(), [2]), "kiss")
  tab.click("Remove: 2. Letter")
  tab.click("Done")
  expect saved(tab) == with_setups_of_ball(plain_book(), [4])
}

test "a title matches as in a pasted list, and the field's own list offers it" {
  book = with_vows_as("Bo’s “vows”")
  tab = type_for_ball(book, `bo's  "vows" `)
  expect tab.texts(css("[role=option]")) == ["5. Bo’s “vows”"]
  tab.click("Done")
  expect saved(tab) == with_setups_of_ball(book, [5])
}

test "untitled scenes are labeled alike in the list and in a preview, but typing that links none" {
  var book = with_vows_as("")
  book.board.add(Scene { id: 6 }, none)
  labels: List<Text> = [
    "2. Letter",
    "3. Voyage",
    "4. Kiss",
    "5. Untitled scene",
    "Untitled scene (set aside)",
  ]
  tab = open_book(book)
  open_scene(tab, 1)
  tab.press_in("Pays off", "down")
  expect tab.texts(css("[role=option]")) == labels
  tab.type("Pays off", "Untitled scene")
  tab.press("tab")
  tab.click("Done")
  expect saved(tab) == book
  expect warnings(tab)
    == ["No other scene is titled “Untitled scene”, so no setup was added to “Ball”."]
  paste(tab, ["Title|Words", "Ball|1200"])
  expect tab.texts(css(".unmentioned li")) == labels
}

test "a title is linked on the way to Delete scene, even if the deletion is canceled" {
  tab = open_book(plain_book())
  open_scene(tab, 2)
  tab.type("Pays off", "vows")
  tab.click("Delete scene")
  tab.click("Cancel")
  tab.click("Done")
  expect tab.count(css(".scene")) == 5
  expect tab.texts(css("[data-scene='2'] .flag")) == ["Before its setup, “Vows”"]
  tab.click("Undo")
  expect saved(tab) == plain_book() and tab.is_disabled("Undo")
}

test "a scene that's deleted and taken back has the setup that was typed" {
  tab = type_for_ball(plain_book(), "kiss")
  tab.click("Delete scene")
  expect saved(tab)?.board.scene(1) is none and warnings(tab).is_empty()
  tab.click("Take it back")
  expect saved(tab) == with_setups_of_ball(plain_book(), [4])
}

const book_changed = "The book changed as you typed “kiss”, so no setup was added to “Ball”."

test "the author is told if another tab deletes the scene while she's typing" {
  tab = type_for_ball(plain_book(), "kiss")
  var theirs = plain_book()
  theirs.board.delete(1)
  store_book(tab, theirs)
  expect tab.count(css("dialog")) == 0 and warnings(tab) == [book_changed] and saved(tab) == theirs
}

test "a tab that has missed a save links nothing, and says so" {
  tab = type_for_ball(plain_book(), "kiss")
  theirs = with_vows_as("Theirs")
  store_book(tab, theirs, is_heard: false)
  tab.click("Done")
  expect saved(tab) == theirs and warnings(tab) == [book_changed]
}

test "on a phone, one tap on Done links the title, or shows the whole warning" {
  set_time_limit(2m)
  typed = each("kiss", "Kis".repeat(40))
  tab = open_on_phone(plain_book())
  tab.tap(css("[data-scene='1']"))
  tab.type("Pays off", typed)
  tab.tap("Done")
  expect tab.count(css("dialog")) == 0
  if typed == "kiss" {
    expect saved(tab) == with_setups_of_ball(plain_book(), [4])
  } else {
    box = tab.bounding_box(css(".toast"))
    expect box.x >= 0.0 and box.x + box.width <= 390.0 and box.y + box.height <= 800.0
    expect warnings(tab).size == 1 and not tab.overflows_horizontally(css(".toast"))
  }
}

// The drawn titles are S1, S2 and so on, so S1 is often a part of others. Here two are "Twin".
test "however the author leaves, what she typed is linked or quoted back to her, and never both" {
  set_time_limit(3m)
  (exit, kind) = (each(Exit.all), each(0..6))
  seed = Int(exit) * 6 + kind
  var dice = random.new(u64(seed)), book = drawn_book(seed)
  for id in [2, 3] { book.board.change_scene(id, scene => scene.title = "Twin") }
  (order, scenes) = (model.order(book), model.order(book) + book.board.aside)
  payoff = order[dice.below(order.size)]
  title = scenes[dice.below(scenes.size)].title
  typed = [title, " {title.lower_ascii()}  ", "S1", "{title}x", "twin", payoff.title][kind]
  tab = open_book(book)
  tab.press_in(css("#scene-{payoff.id}"), "enter")
  tab.type("Pays off", typed)

  // This closes the list, which may be in the way, and from which Enter would pick.
  tab.press("escape")
  leave_by(tab, exit)

  var expected = copy book
  named = scenes.filter(it => it.id != payoff.id and it.title.equals_no_case_ascii(typed.trim()))
  if named is [setup] {
    if not payoff.setups.has(setup.id) {
      expected.board.change_scene(payoff.id, scene => scene.setups.push(setup.id))
    }

    expect warnings(tab).is_empty()
  } else {
    expect warnings(tab) is [warning] and warning.contains("“{typed.trim()}”")
  }

  expect saved(tab) == expected
  if tab.count(css("dialog")) > 0 { tab.click("Done") }
  expect saved(tab) == expected and warnings(tab).size == if named.size == 1 { 0 } else { 1 }
  if expected != book { tab.click("Undo") }
  expect saved(tab) == book and tab.is_disabled("Undo")
}
