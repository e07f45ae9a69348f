import test_tabs { css, open_tab, role }
import ./tests/page_helpers { carry, move, open_book, titles }

with test_tabs

test "the shortcuts undo, redo and open the dialogs" {
  tab = open_book()
  move(tab, "Ball", ["down"])
  tab.press("ctrl+z")
  expect titles(tab, "Meeting") == ["Ball", "Letter"]
  tab.press("ctrl+shift+z")
  expect titles(tab, "Meeting") == ["Letter", "Ball"]
  for (key, name) in [("o", "Outline"), ("b", "Your book"), ("?", "How it works")] {
    tab.press(key)
    expect tab.name_of(role(:dialog)) == name
    tab.press("escape")
  }
}

test "typing a stage's name sets off no shortcut" {
  tab = open_book()
  tab.type("Name of stage 1", "bo?")
  expect tab.count(role(:dialog)) == 0 and tab.value("Name of stage 1") == "bo?"
}

test "a scene that's undone away while it's being carried is let go" {
  tab = open_book()
  tab.click("Add a scene to Meeting")
  tab.click("Done")
  carry(tab, "Untitled scene", ["right"])
  tab.press("ctrl+z")
  expect tab.count(css(".scene")) == 6 and tab.count(css(".gap")) == 0
  move(tab, "Ball", ["down"])
  expect titles(tab, "Meeting") == ["Letter", "Ball"]
}

test "the page and its dialogs fit a phone" {
  tab = open_tab("/")
  tab.resize(360, 740)
  expect not tab.overflows_horizontally(css("html"))
  for opener in [css("[data-scene='1']"), "Your book", "Outline", "How it works"] {
    tab.click(opener)
    expect not tab.overflows_horizontally(css("dialog"))
    expect tab.bounding_box(css("dialog")).width <= 360.0
    tab.press("escape")
  }
}

test "nothing that a person does at random breaks the page" {
  set_time_limit(3m)
  tab = open_book()
  tab.run_random_steps(60)
}
