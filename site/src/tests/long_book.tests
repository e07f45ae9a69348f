import test_tabs { css }
import ../rules/board { Place }
import ../rules/book { Book }
import ../rules/scene { Lead, Part, Scene }
import ./page_helpers { ask_to_delete, ask_to_empty, move, open_book, question }

with test_tabs

// Four stages of forty scenes, each of which pays off the one before.
fn long_book() -> Book {
  var book = Book.blank()
  for id in 1..=160 {
    first = Part { shift: id % 3 - 1 }
    scene = Scene {
      id,
      title: "Scene {id}",
      words: 1000,
      viewpoint: Lead.all[id % 2],
      first,
      notes: "A note. ".repeat(40),
    }

    book.board.add(Scene { ..scene, setups: if id > 1 { [id - 1] } else { [] } }, (id - 1) / 40)
  }

  book
}

test "a book of 160 scenes can be rearranged and edited" {
  set_time_limit(3m)
  tab = open_book(long_book())
  expect tab.texts(css(".summary")) == ["Lead A and Lead B · 160 scenes · 160,000 words"]
  move(tab, "Scene 160", ["up", "up", "up", "down", "down"])
  expect tab.texts(css(".flag")) == ["Before its setup, “Scene 159”"]
  tab.click(css("[data-scene='160']"))
  tab.type("Title", "The very last scene")
  expect tab.texts(css("[data-scene='160'] h3")) == ["159 The very last scene"]
}

test "the question about a scene with 159 payoffs lists them all, and fits a phone" {
  set_time_limit(3m)
  var book = long_book()
  for id in 2..=160 { book.board.change_scene(id, scene => scene.setups = [1]) }
  tab = open_book(book)
  tab.resize(390, 740)
  ask_to_delete(tab, 1)
  lines = List.filled_by(159, at => "Scene {at + 2}, “Scene {at + 2}”")
  expect tab.texts(css("[role=alertdialog] > p"))[0].cut_text(": ").1 == lines.join(" ")
  for box in tab.bounding_boxes(css("[role=alertdialog] :is(h2, button)")) {
    expect box.y >= 0.0 and box.y + box.height <= 740.0
  }

  tab.click("Delete it")
  expect tab.texts(css(".summary")) == ["Lead A and Lead B · 159 scenes · 159,000 words"]
}

test "80 scenes are emptied away at once, and the question about 80 payoffs fits a phone" {
  set_time_limit(3m)
  var book = long_book()
  for id in 1..=80 { book.board.move(2 * id - 1, Place { stage: none, row: id }) }
  tab = open_book(book)
  tab.resize(390, 740)
  ask_to_empty(tab)
  lines = List.filled_by(80, at => {
    "Scene {at + 1}, “Scene {2 * at + 2}”, pays off “Scene {2 * at + 1}”"
  })

  expect question(tab)[1].cut_text(": ").1 == lines.join(" ")
  for box in tab.bounding_boxes(css("[role=alertdialog] :is(h2, button)")) {
    expect box.y >= 0.0 and box.y + box.height <= 740.0
  }

  tab.click("Empty it")
  expect tab.is_visible("Deleted 80 scenes from Set aside.") and tab.count(css(".scene")) == 80
}
