// "Paste a scene list", from the box to the board.
import test_tabs { BrowserTab, css, open_tab, role }
import ./page_helpers { open_book, open_scene, saved, small_book, tabbed, titles }
import ./rules/book { Book }

with test_tabs

fn paste(tab: BrowserTab, lines: [Str]) {
  tab.click("Your book")
  tab.click(css("dialog button", text: "Paste a scene list"))
  tab.type("Your list", tabbed(lines))
  tab.click("Preview")
}

fn totals(tab: BrowserTab) -> List<Text> { tab.texts(css(".totals dd")) }

fn obstacle(tab: BrowserTab) -> Text {
  if tab.is_enabled("Apply") { "none" } else { tab.texts(css("#paste-obstacle"))[0] }
}

test "a board with no scenes offers a paste, and the box has the headings and an example" {
  var book = Book.blank()
  book.first.name = "Wren"
  tab = open_book(book)
  tab.click("Paste a scene list")
  expect tab.is_focused("Your list") and obstacle(tab) == "Preview the list first."
  expect tab.texts(css(".guide dt")).join("|")
    == "Title|Stage|Words|Viewpoint|Appears|Wren trust|Lead B trust|Pays off|Notes"
  expect tab.texts(css(".guide pre"))
    == ["Title Stage Words Viewpoint The ball Meeting 1,200 Wren A letter 800 Lead B"]
  expect tab.name_of(role(:dialog)) == "Paste a scene list"
  tab.type("Your list", tabbed(["Title|Stage", "Dream|Set aside"]))
  tab.click("Preview")
  tab.click("Apply")
  expect titles(tab, "Set aside") == ["Dream"] and not tab.is_visible("Paste a scene list")
}

test "Cancel or Escape changes nothing" {
  tab = open_book()
  paste(tab, ["Title|Words", "Ball|1200", "Storm"])
  expect obstacle(tab) == "none"
  if each(false, true) { tab.click("Cancel") } else { tab.press("escape") }
  expect tab.count(css("dialog")) == 0 and saved(tab) == small_book() and tab.is_disabled("Undo")
}

test "changing the text takes its preview away" {
  tab = open_book()
  paste(tab, ["Title|Words", "Ball|1200"])
  tab.type("Your list", tabbed(["Title|Words", "Ball|1300"]))
  expect totals(tab).is_empty() and obstacle(tab) == "Preview the list first."
  tab.click("Preview")
  expect totals(tab) == ["5 scenes · 10,000 words", "5 scenes · 10,300 words"]
}

test "mistakes block the whole list, and stay in sight while the text is corrected" {
  lines: List<Text> = [
    "Title|Words|Bo trust|Pays off",
    "Ball|1100",
    "",
    "Letter|1,5",
    "Voyage|1000001|6",
    "|400",
    "ball",
    "Kiss|||Kiss; Duel",
  ]

  tab = open_book()
  paste(tab, lines.map(line => line[..]))
  expect tab.texts(css(".mistakes li")) == [
    "Row 4: Words must be a whole number from 0 to 1,000,000, and not “1,5”.",
    "Row 5: Words must be a whole number from 0 to 1,000,000, and not “1000001”.",
    "Row 5: Bo trust must be a whole number from −5 to +5, and not “6”.",
    "Row 6: The title is blank.",
    "Row 7: The title “ball” is in row 2 too.",
    "Row 8: “Kiss” can’t pay itself off.",
    "Row 8: The setup “Duel” isn’t on the board or in the list.",
  ]

  expect obstacle(tab) == "Correct the mistakes first." and saved(tab) == small_book()
  expect tab.value("Your list") == tabbed(lines.map(line => line[..]))
  tab.type("Your list", tabbed(["Title|Words", "Ball|1100"]))
  expect tab.count(css(".mistakes li")) == 7
  tab.click("Preview")
  expect tab.count(css(".mistakes li")) == 0 and obstacle(tab) == "none"
}

test "a title that two scenes have only blocks a list that uses it" {
  tab = open_book()
  open_scene(tab, 2)
  tab.type("Title", "Ball")
  tab.click("Done")
  paste(tab, ["Title|Words", "Ball|1200"])
  expect tab.texts(css(".mistakes li")) == ["Row 2: The title “Ball” matches 2 scenes."]
  tab.type("Your list", tabbed(["Title|Words", "Vows|2600"]))
  tab.click("Preview")
  tab.click("Apply")
  expect tab.texts(css(".summary")) == ["Ann and Bo · 5 scenes · 10,100 words"]
  tab.click("Undo")
  expect saved(tab)?.board.scene(5)?.words == 2500 and titles(tab, "Meeting") == ["Ball", "Ball"]
}
