import test_tabs { css }
import ../rules/example_books { small_book, tangled_book }
import ./page_helpers { move, open_book }

with test_tabs

test "after some moves, the outline on the screen, in the file and on the clipboard is the board's" {
  tab = open_book()
  move(tab, "Ball", ["down"])
  move(tab, "Vows", ["left"])
  move(tab, "Dream", ["left"])
  move(tab, "Voyage", ["right", "right"])
  scenes: List<Text> = ["1. Letter", "2. Ball", "3. Vows", "4. Kiss", "5. Dream"]
  expect tab.texts(css(".stage:not(.aside) .scene h3")) == scenes.map(it => it.replace(".", ""))

  tab.click("Outline")
  expect tab.texts(css(".outline h4")) == scenes
  tab.click("Download")
  tab.click("Copy")
  [file] = tab.downloads() else panic("there should be one download")
  text = file.text()
  expect file.name == "Small.md" and tab.copied() == text
  expect text.lines().filter(line => line.starts_with("##")).map(line => copy line) == [
    "## Meeting", "### 1. Letter", "### 2. Ball", "## Middle", "### 3. Vows", "### 4. Kiss",
    "## Reunion", "### 5. Dream",
  ]
  expect text.contains("Pays off scene 4, “Kiss” ⚠ which comes later")
    and not text.contains("Gulls")
}

test "the outline shows a scene's details and notes" {
  tab = open_book()
  tab.click("Outline")
  expect tab.texts(css(".entry"))[2]
    == "3. Voyage 3,000 words, from Bo’s viewpoint With Bo Trust: Ann 0, Bo 0 Gulls."
  tab.click("Close")
  expect tab.count(css(".entry")) == 0
}

test "on paper, the outline is all there is, and none of it is cut off" {
  tab = open_book(tangled_book())
  tab.click("Outline")
  tab.resize(700, 300)
  on_screen = tab.texts(css(".entry"))
  expect tab.is_visible(css(".board")) and tab.is_visible("Download")

  tab.set_printing(true)
  expect tab.texts(css(".entry")) == on_screen
  expect not tab.is_visible(css(".board")) and not tab.is_visible("Download")
  last = tab.bounding_box(css(".entry:nth-child(5 of .entry)"))
  for holder in [".outline article", ".outline"] {
    box = tab.bounding_box(css(holder))
    expect last.y + last.height <= box.y + box.height
  }
}

test "notes of several paragraphs are in the outline whole" {
  var book = small_book()
  book.board.change_scene(3, voyage => voyage.notes = "Gulls.\nRain.\r\n\nLand.\rHome.\n")
  tab = open_book(book)
  tab.click("Outline")
  tab.click("Download")
  expect tab.texts(css(".entry blockquote")) == ["Gulls. Rain. Land. Home."]
  expect tab.downloads()[0]
    .text()
    .contains("\n\n> Gulls.  \n> Rain.\n> \n> Land.  \n> Home.\n\n### 4.")
}
