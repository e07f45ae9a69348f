// What a mouse can do or find out, the keyboard can too.
import test_tabs { css, role, wait }
import ../rules/example_books { tangled_book }
import ./models/model { drawn_book }
import ./page_helpers { open_book }

with test_tabs

test "the keyboard can find out where a scene leaves each lead's trust" {
  tab = open_book()
  tab.press_in(css("#scene-4"), "enter")
  expect tab.has_text(role(:dialog), "leaves Ann at +6 and Bo at +3")
}

test "the keyboard can find out the words behind a share, and a stage's viewpoints" {
  (target, tip) = each(
    (".told .tone-second", "5,500 words"),
    (".stage[aria-label='Middle'] .split-bar", "Viewpoint: Ann 0%, Bo 67%, others 33%"),
  )
  tab = open_book()
  for _ in 0..40 {
    if tab.count(css("{target}:focus")) == 0 { tab.press("tab") }
  }

  wait(1s)
  expect tab.texts(role(:tooltip)) == [tip]
}

// A card's marks are for its setups and its notes, which are in its editor. So is a slice's tip.
test "every tooltip can take the focus, unless the editor says the same" {
  tab = open_book(tangled_book())
  expect tab.count(css("[data-tip]")) > 0
  expect tab.count(css("[data-tip]:not(button, [tabindex='0'], .mark, .slice)")) == 0
}

test "the editor says where each scene leaves the leads, as the model has it" {
  set_time_limit(3m)
  book = drawn_book(each(0..3))
  tab = open_book(book)
  for at, scene in model.order(book) + book.board.aside {
    tab.press_in(css("#scene-{scene.id}"), "enter")
    if book.board.aside.has(scene) {
      expect tab.count(css(".standing")) == 0
    } else {
      (ann, bo) = model.trust(book, at + 1)
      expect tab.texts(css(".standing")) == ["This scene leaves Ann at {ann} and Bo at {bo}."]
    }

    tab.press("escape")
  }
}

test "the focus goes with a stage that's moved, so the same keys move it again" {
  (stage, way, order) = each(
    ("Meeting", "Move right", "Middle Reunion Meeting"),
    ("Reunion", "Move left", "Reunion Meeting Middle"),
  )
  tab = open_book()
  tab.focus("Options for {stage}")
  for _ in 0..2 {
    tab.press("enter")
    tab.press_in(way, "enter")
    expect tab.is_focused("Options for {stage}")
  }

  expect tab.texts(css(".stages div")).join(" ") == order
}
