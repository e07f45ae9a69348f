// Nothing that the author has written is lost along the way. These compare all that's saved.
import json
import test_tabs { css }
import ../rules/book { Book }
import ../rules/example_books { small_book }
import ../rules/scene { Part, Scene }
import ./page_helpers { Exit, ask_to_delete, leave_by, move, open_book, open_scene, saved }

with test_tabs

// Every scene has long, untidy notes and a guest, and the one that's set aside pays off two others.
fn annotated_book() -> Book {
  var book = small_book()
  for scene in book.board.all_scenes() {
    book.board.rewrite(Scene {
      ..scene,
      notes: "  “Scene” {scene.id}\n\n{"on and on ".repeat(60)}\n",
      others: ["Guest {scene.id}"],
      setups: if scene.title == "Dream" { [3, 1] } else { scene.setups },
    })
  }

  book
}

test "deleting a scene takes only its link from a set-aside scene that paid it off" {
  var book = annotated_book()
  tab = open_book(book)
  ask_to_delete(tab, 3)
  tab.click("Delete it")
  tab.reload()
  dream = saved(tab)?.board.scene(6) else panic("the dream has gone")
  expect dream.setups == [1]
  open_scene(tab, 6)
  expect tab.value("Notes") == book.board.aside[0].notes
  book.board.delete(3, named: [6])
  expect saved(tab) == book
}

test "a scene is the same after each way of setting it aside, and once it's back" {
  book = annotated_book()
  tab = open_book(book)
  move(tab, "Vows", ["right"])
  open_scene(tab, 1)
  tab.type("Stage", "Set aside")
  tab.click("Done")
  tab.click("Options for Middle")
  tab.click("Remove this stage")
  tab.reload()
  aside = saved(tab)?.board.aside else []
  expect aside == [5, 6, 1, 3, 4].filter_map(id => book.board.scene(id))
  move(tab, "Dream", ["left"])
  expect saved(tab)?.board.stages[1].scenes == book.board.aside
}

test "each of the editor's fields changes only its own part of its own scene" {
  var book = annotated_book()
  tab = open_book(book)
  open_scene(tab, 6)
  tab.type("Title", "Nightmare")
  tab.type("Words", "1000000")
  tab.click(css(".segmented button", text: "Someone else"))
  tab.click("Bo appears")
  tab.type("Change in Ann’s trust", "-5")
  tab.type("Who else appears", "Vi")
  tab.press("enter")
  tab.type("Pays off", "kiss")
  tab.press("enter")
  nightmare = Scene {
    id: 6,
    title: "Nightmare",
    words: 1_000_000,
    first: Part { shift: -5 },
    second: Part { appears: false, shift: 5 },
    others: ["Guest 6", "Vi"],
    setups: [1, 3, 4],
    notes: book.board.aside[0].notes,
  }

  book.board.rewrite(nightmare)
  expect saved(tab) == book
  tab.type("Notes", " Two\n\nlines ")
  book.board.rewrite(Scene { ..nightmare, notes: " Two\n\nlines " })
  expect saved(tab) == book
}

test "a backup and Undo each bring back all that the sample replaced" {
  book = annotated_book()
  tab = open_book(book)
  tab.click("Your book")
  tab.click("Download a backup")
  expect json.try_decode<Book>(tab.downloads()[0].text()) == book
  tab.click("Open the sample")
  tab.click("Replace it")
  tab.click("Done")
  expect tab.texts(css("h1")) == ["The Last Ferry to Skerrow"]
  tab.click("Undo")
  expect saved(tab) == book
}

test "Undo goes back 200 steps" {
  set_time_limit(3m)
  tab = open_book(Book.blank())
  for step in 1..=201 { tab.type("Name of stage {step % 2 + 1}", "{step}") }
  for _ in 0..200 { tab.click("Undo") }
  expect [tab.value("Name of stage 1"), tab.value("Name of stage 2")] == ["Meeting", "1"]
  expect tab.is_disabled("Undo")
}

test "what's typed in any field of the editor is kept, however she leaves it" {
  set_time_limit(3m)
  field = each("Title", "Words", "Who else appears", "Notes")
  tab = open_book()
  open_scene(tab, 1)
  tab.type(field, "77")

  // In Notes, Enter would start a new line.
  leave_by(tab, each(Exit.all.filter(exit => exit != :enter)))

  var book = small_book()
  book.board.change_scene(1, ball => match field {
    "Title" => ball.title = "77"
    "Words" => ball.words = 77
    "Who else appears" => ball.others = ["77"]
    else => ball.notes = "77"
  })

  expect saved(tab) == book
}
