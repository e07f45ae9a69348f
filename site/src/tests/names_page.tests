// The leads' names are shown whole, and clear of the other labels. These are measured in Chromium.
import test_tabs { BoundingBox, BrowserTab, css }
import ../rules/book { Book }
import ../rules/example_books { small_book }
import ./models/model { drawn_book }
import ./page_helpers { open_book }

with test_tabs

fn named(first: Str, second: Str, take book: Book = small_book()) -> Book {
  book.first.name = first
  book.second.name = second
  book
}

fn touch(a: BoundingBox, b: BoundingBox) -> Bool {
  a.x <= b.x + b.width and b.x <= a.x + a.width and a.y <= b.y + b.height and b.y <= a.y + a.height
}

test "Wilhelmina and Captain Ashcombe are whole in the shares, and on a laptop beside the lanes" {
  (width, height) = each((1280, 800), (1440, 900), (390, 800))
  tab = open_book(named("Wilhelmina", "Captain Ashcombe"))
  tab.resize(width, height)
  names: List<Text> = ["Wilhelmina", "Captain Ashcombe"]
  expect tab.texts(css(".balance :is(.tone-first, .tone-second) dt")) == names + names
  expect tab.texts(css(".lane-name")) == names
  expect not tab.overflows_horizontally(css(".balance dt"))
  if width >= 1280 { expect not tab.overflows_horizontally(css(".lane-name")) }
}

test "the lowest trust label is clear of the first lane's name" {
  tab = open_book(named("Wilhelmina", "Lord Ashcombe"))
  tab.resize(1440, 900)
  lowest = tab.bounding_box(css(".level span", text: "−2"))
  expect not touch(lowest, tab.bounding_boxes(css(".lane-name"))[0])
}

const labels =
  ":is(.lane-name, .level span, .axis span, .stages div, .legend li, dt, dd, .panel > h3)"

// Each name is inside its panel, and the only label that it touches is itself.
fn expect_clear(tab: BrowserTab, panel: Str, names: Str) {
  frame = tab.bounding_box(css(panel))
  others = tab.bounding_boxes(css(labels))
  for name in tab.bounding_boxes(css("{panel} {names}")) {
    expect frame.x < name.x and name.x + name.width < frame.x + frame.width
    expect frame.y < name.y and name.y + name.height < frame.y + frame.height
    expect others.count(other => touch(name, other)) == 1
  }
}

test "any name of up to 16 letters is whole, and no name crowds out a label or a figure" {
  set_time_limit(3m)
  (first, second) = each(
    ("WWWWWWWWWWWWWWWW", "MMMMMMMMMMMMMMMM"),
    ("I", "Æmilia Wyndhamby"),
    ("Wilhelmina", "Lord Ashcombe"),
    ("The Dowager Duchess of Wyndham and Ashcombe-under-Lyme", "Bo"),
    ("The Dowager Duchess of Wyndham and Ashcombe", "WWWWWWWWWWWWWWWW"),
  )

  // The small book's lowest trust label is at the very foot of the chart.
  tab = open_book(named(first, second, each(small_book(), drawn_book(3))))
  for (width, height) in [
    (1280, 672), (1280, 800), (1920, 1080), (1024, 768), (844, 390), (390, 800), (360, 740),
  ] {
    tab.resize(width, height)
    expect_clear(tab, ".chart", ".lane-name")
    expect_clear(tab, ".balance", "dt")
    (chart, axis) = (tab.bounding_box(css(".chart")), tab.bounding_box(css(".axis")))
    expect axis.y + axis.height < chart.y + chart.height
    expect not tab.overflows_horizontally(css("html, .chart, .balance, .balance dd"))
    expect tab.bounding_boxes(css(".track")).all(bar => bar.width >= 20.0)
    expect tab.bounding_box(css(".plot")).width > chart.width / 2.0
    if first.char_count() > 16 or width == 1024 { continue }
    expect not tab.overflows_horizontally(css(".balance dt"))
    if width >= 1280 { expect not tab.overflows_horizontally(css(".lane-name")) }
  }
}

test "the lanes and the slices line up with the arcs, however long the names are" {
  tab = open_book(named(each("Al", "Captain Ashcombe"), "Bo"))
  tab.resize(1280, 800)
  plot = tab.bounding_box(css(".plot"))
  for row in tab.bounding_boxes(css(".frame > :is(.stages, .lane, .axis, .slices)")) {
    expect row.x == plot.x and row.width == plot.width
  }
}
