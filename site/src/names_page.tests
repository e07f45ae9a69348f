// The leads' names are shown whole, and clear of the other labels. These are measured in Chromium.
import test_tabs { BoundingBox, BrowserTab, css }
import ./page_helpers { open_book, small_book }
import ./rules/book { Book }

with test_tabs

fn named(first: Str, second: Str) -> Book {
  var book = small_book()
  book.first.name = first
  book.second.name = second
  book
}

fn touch(a: BoundingBox, b: BoundingBox) -> Bool {
  a.x <= b.x + b.width and b.x <= a.x + a.width and a.y <= b.y + b.height and b.y <= a.y + a.height
}

test "Wilhelmina and Captain Ashcombe are whole in the shares, and on a laptop beside the lanes" {
  (width, height) = each((1280, 800), (1440, 900), (390, 800))
  tab = open_book(named("Wilhelmina", "Captain Ashcombe"))
  tab.resize(width, height)
  names: List<Text> = ["Wilhelmina", "Captain Ashcombe"]
  expect tab.texts(css(".balance :is(.tone-first, .tone-second) dt")) == names + names
  expect tab.texts(css(".lane-name")) == names
  expect not tab.overflows_horizontally(css(".balance dt"))
  if width >= 1280 { expect not tab.overflows_horizontally(css(".lane-name")) }
}

test "the lowest trust label is clear of the first lane's name" {
  tab = open_book(named("Wilhelmina", "Lord Ashcombe"))
  tab.resize(1440, 900)
  lowest = tab.bounding_box(css(".level span", text: "−2"))
  expect not touch(lowest, tab.bounding_boxes(css(".lane-name"))[0])
}
