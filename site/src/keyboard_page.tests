// What a mouse can do or find out, the keyboard can too.
import test_tabs { css, role, wait }
import ./page_helpers { open_book }

with test_tabs

test "the keyboard can find out where a scene leaves each lead's trust" {
  tab = open_book()
  tab.press_in(css("#scene-4"), "enter")
  expect tab.has_text(role(:dialog), "leaves Ann at +6 and Bo at +3")
}

test "the keyboard can find out the words behind a share, and a stage's viewpoints" {
  (target, tip) = each(
    (".told .tone-second", "5,500 words"),
    (".stage[aria-label='Middle'] .split-bar", "Viewpoint: Ann 0%, Bo 67%, others 33%"),
  )
  tab = open_book()
  for _ in 0..40 {
    if tab.count(css("{target}:focus")) == 0 { tab.press("tab") }
  }

  wait(1s)
  expect tab.texts(role(:tooltip)) == [tip]
}
