import test_tabs { css }
import ../rules/book { Book }
import ../rules/scene { Scene }
import ./page_helpers { carry, move, open_book, places }

with test_tabs

// Ann goes 1, 3, 3, 3, 6, 5 and Bo goes 0, −1, −1, −1, 3, 5. The chart runs from 7 down to −2, so
// each step of trust is a ninth of its height.
test "each arc passes through its lead's trust at the end of each scene" {
  tab = open_book()
  expect places(tab, ".dot.tone-first")
    == ["0 66.67", "10 44.44", "30 44.44", "60 44.44", "75 11.11", "100 22.22"]
  expect places(tab, ".dot.tone-second")
    == ["0 77.78", "10 88.89", "30 88.89", "60 88.89", "75 44.44", "100 22.22"]
  expect tab.attribute(css(".tone-second .arc"), "d")
    == "M 0,77.78 C 5,77.78 5,88.89 10,88.89"
      + " C 20,88.89 20,88.89 30,88.89 C 45,88.89 45,88.89 60,88.89"
      + " C 67.5,88.89 67.5,44.44 75,44.44 C 87.5,44.44 87.5,22.22 100,22.22"
  expect tab.texts(css(".legend li"))[..2] == ["Ann +1 to +5", "Bo 0 to +5"]
}

test "the arcs show their dots up to 60 scenes, and no further" {
  set_time_limit(2m)
  count = each(60, 61)
  var book = Book.blank()
  for id in 1..=count { book.board.add(Scene { id, words: 1000 }, 0) }
  tab = open_book(book)
  expect tab.is_visible(css(".dot")) == (count == 60)
}

test "the axes and the stages are marked where they fall" {
  tab = open_book()
  expect tab.texts(css(".axis span")) == ["0", "2,000", "4,000", "6,000", "8,000", "10,000"]
  expect places(tab, ".axis span") == ["0", "20", "40", "60", "80", "100"]
  expect tab.texts(css(".level")) == ["−2", "0", "+2", "+4", "+6"]
  expect places(tab, ".level") == ["100", "77.78", "55.56", "33.33", "11.11"]
  expect tab.texts(css(".stages div")) == ["Meeting", "Middle", "Reunion"]
  expect places(tab, ".stages div") == ["0 30", "30 45", "75 25"]
}

test "the lanes show who tells each scene and who is only in it" {
  tab = open_book()
  expect places(tab, ".tone-first .tells") == ["0 10", "10 20"]
  expect places(tab, ".tone-first .appears") == ["60 15", "75 25"]
  expect places(tab, ".tone-second .tells") == ["30 30", "75 25"]
  expect places(tab, ".tone-second .appears") == ["0 10", "60 15"]
}

test "long stretches are shaded until a scene breaks them up" {
  tab = open_book()
  expect places(tab, ".band.lull-apart") == ["10 50"]
    and places(tab, ".band.lull-still") == ["10 50"]
  move(tab, "Kiss", ["up"])
  expect tab.count(css(".band")) == 0
}

test "a slice of the chart names its scene, and the trust at its end" {
  tab = open_book()
  expect tab.attribute(css(".slice:nth-child(4)"), "data-tip")
    == "4. Kiss leaves Ann at +6 and Bo at +3"
}

test "a book with no scenes says what to do" {
  tab = open_book(Book.blank())
  expect tab.has_text(css(".chart"), "Add scenes") and tab.count(css(".arc")) == 0
}

test "the chart picks out the card that's pointed at, and follows one that's carried" {
  tab = open_book()
  expect tab.count(css(".current")) == 0
  tab.hover(css("[data-scene='3']"))
  expect places(tab, ".current") == ["30 30"]
  carry(tab, "Ball", ["down"])
  expect places(tab, ".current") == ["20 10"]
}
