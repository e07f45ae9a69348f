// Looking through the editor's Stage list doesn't cost a scene its row.
import test_tabs { BrowserTab, css, open_tab }
import ./page_helpers { book_with_gale, open_book, open_scene, saved, titles }

with test_tabs

fn press_in_stage(tab: BrowserTab, key: Str, times: Int) {
  for _ in 0..times { tab.press_in("Stage", key) }
}

fn outline(tab: BrowserTab) -> List<Text> {
  tab.click("Outline")
  text = tab.texts(css(".outline article"))
  tab.press("escape")
  text
}

test "arrowing down the list and back up leaves the book as it was" {
  tab = open_book(book_with_gale())
  before = outline(tab)
  open_scene(tab, 1)
  press_in_stage(tab, "down", 3)
  expect titles(tab, "Set aside") == ["Dream", "Gale", "Ball"]
  press_in_stage(tab, "up", 3)
  tab.click("Done")
  expect titles(tab, "Meeting") == ["Ball", "Letter"]
  expect outline(tab) == before and saved(tab) == book_with_gale()
}

test "a run of choices is one step of Undo" {
  tab = open_book(book_with_gale())
  open_scene(tab, 1)
  press_in_stage(tab, "down", 2)
  tab.click("Done")
  expect titles(tab, "Reunion") == ["Vows", "Ball"]
  tab.click("Undo")
  expect titles(tab, "Meeting") == ["Ball", "Letter"]
  expect titles(tab, "Middle") == ["Voyage", "Kiss"] and tab.is_disabled("Undo")
}

test "a scene that was set aside gets its row back too" {
  tab = open_book(book_with_gale())
  open_scene(tab, 6)
  tab.type("Stage", "Reunion")
  tab.type("Stage", "Set aside")
  expect titles(tab, "Set aside") == ["Dream", "Gale"] and tab.value("Notes") == "Too strange?"
}

test "closing the editor forgets the old row" {
  tab = open_book(book_with_gale())
  open_scene(tab, 1)
  tab.type("Stage", "Middle")
  tab.click("Done")
  open_scene(tab, 1)
  tab.type("Stage", "Meeting")
  expect titles(tab, "Meeting") == ["Letter", "Ball"]
}
