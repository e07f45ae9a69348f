import test_tabs { css, role }
import ../rules/book { Book }
import ./page_helpers { open_book, titles }

with test_tabs

test "a stage is added between two others, named and given a scene" {
  tab = open_book()
  tab.click("Options for Meeting")
  tab.click("Add a stage after this")
  expect tab.is_focused("Name of stage 2")
  tab.type("Name of stage 2", "Courtship")
  tab.click("Write the first scene")
  tab.click("Done")
  expect titles(tab, "Courtship") == ["Untitled scene"]
  expect tab.texts(css(".stages div")) == ["Meeting", "Courtship", "Middle", "Reunion"]
}

test "moving a stage renumbers its scenes, and flags what now comes too soon" {
  tab = open_book()
  tab.click("Options for Middle")
  tab.click("Move left")
  expect tab.texts(css(".scene h3"))
    == ["1 Voyage", "2 Kiss", "3 Ball", "4 Letter", "5 Vows", "Dream"]
  expect tab.texts(css(".flag")) == ["Before its setup, “Letter”"]
  tab.click("Options for Middle")
  expect tab.is_disabled("Move left")
  tab.click("Move right")
  expect tab.value("Name of stage 2") == "Middle" and tab.count(css(".flag")) == 0
}

test "removing a stage sets its scenes aside, and can be taken back" {
  tab = open_book()
  tab.click("Options for Middle")
  tab.click("Remove this stage")
  expect titles(tab, "Set aside") == ["Dream", "Voyage", "Kiss"]
  expect tab.is_visible("Removed “Middle”, and set its scenes aside.")
  tab.click("Take it back")
  expect titles(tab, "Middle") == ["Voyage", "Kiss"]
}

test "a board that has lost all its stages can be given another" {
  tab = open_book(Book.blank())
  for name in ["Meeting", "Growing close", "Rupture", "Reunion"] {
    tab.click("Options for {name}")
    tab.click("Remove this stage")
  }

  tab.click(role(:button, "Add a stage"))
  expect tab.is_focused("Name of stage 1")
}

test "each visit to a name is its own step of Undo" {
  tab = open_book()
  tab.type("Name of stage 1", "Sparks")
  tab.focus("Name of stage 2")
  tab.type("Name of stage 1", "First sight")
  tab.click("Undo")
  expect tab.value("Name of stage 1") == "Sparks"
}
