// Looking through the editor's Stage list doesn't cost a scene its row.
import random
import test_tabs { BrowserTab, css, open_tab }
import ../rules/board { Place }
import ../rules/book { Book }
import ../rules/example_books { book_with_gale }
import ../rules/scene { Scene }
import ./models/model { drawn_book }
import ./page_helpers { ask_to_delete, open_book, open_scene, saved, store_book, titles }

with test_tabs

fn press_in_stage(tab: BrowserTab, key: Str, times: Int) {
  for _ in 0..times { tab.press_in("Stage", key) }
}

fn outline(tab: BrowserTab) -> List<Text> {
  tab.click("Outline")
  text = tab.texts(css(".outline article"))
  tab.press("escape")
  text
}

test "arrowing down the list and back up leaves the book as it was" {
  tab = open_book(book_with_gale())
  before = outline(tab)
  open_scene(tab, 1)
  press_in_stage(tab, "down", 3)
  expect titles(tab, "Set aside") == ["Dream", "Gale", "Ball"]
  press_in_stage(tab, "up", 3)
  tab.click("Done")
  expect titles(tab, "Meeting") == ["Ball", "Letter"]
  expect outline(tab) == before and saved(tab) == book_with_gale()
}

test "a run of choices is one step of Undo" {
  tab = open_book(book_with_gale())
  open_scene(tab, 1)
  press_in_stage(tab, "down", 2)
  tab.click("Done")
  expect titles(tab, "Reunion") == ["Vows", "Ball"]
  tab.click("Undo")
  expect titles(tab, "Meeting") == ["Ball", "Letter"]
  expect titles(tab, "Middle") == ["Voyage", "Kiss"] and tab.is_disabled("Undo")
}

test "a scene that was set aside gets its row back too" {
  tab = open_book(book_with_gale())
  open_scene(tab, 6)
  tab.type("Stage", "Reunion")
  tab.type("Stage", "Set aside")
  expect titles(tab, "Set aside") == ["Dream", "Gale"] and tab.value("Notes") == "Too strange?"
}

test "closing the editor forgets the old row" {
  tab = open_book(book_with_gale())
  open_scene(tab, 1)
  tab.type("Stage", "Middle")
  tab.click("Done")
  open_scene(tab, 1)
  tab.type("Stage", "Meeting")
  expect titles(tab, "Meeting") == ["Letter", "Ball"]
}

test "a scene's row counts a neighbor that was taken back after the editor opened" {
  tab = open_book()
  ask_to_delete(tab, 3)
  open_scene(tab, 4)
  tab.click("Take it back")
  tab.type("Stage", "Reunion")
  tab.type("Stage", "Middle")
  expect titles(tab, "Middle") == ["Voyage", "Kiss"]
}

// What may come between two runs of choices.
type Interruption = edit_notes | reopen | step_away | other_tab | unheard_tab

test "any run of choices leaves the book as the model does, whatever came before it" {
  set_time_limit(3m)
  seed = each(3, 5, 6, 9)  // These books have scenes in several stages.
  interruption = each(Interruption.all)
  var dice = random.new(u64(seed * 10 + Int(interruption)))
  var start = drawn_book(seed)

  // A scene at the foot of its column would get its row back by luck.
  upper =
    model.order(start).filter(it => start.board.stages.all(stage => stage.scenes.last() != it))
  var scene = copy upper[dice.below(upper.size)]
  tab = open_book(start)
  open_scene(tab, scene.id)
  look_through(tab, start, scene, edit dice)

  // The scene is away from its own column, and has to be in the book for the arrows to show.
  away = start.board.stages.first_where(it => not it.scenes.has(scene)) else panic("only one stage")
  tab.type("Stage", away.name)
  moved = model.with_stage_chosen(start, scene, away.name)
  match interruption {
    :edit_notes => {
      tab.type("Notes", "New")
      scene.notes = "New"
      start.board.rewrite(scene)
    }
    :reopen => {
      tab.press("escape")
      open_scene(tab, scene.id)
      start = moved
    }
    :step_away => {
      steps = ["Previous scene", "Next scene"]
      for step in if tab.is_enabled(steps[0]) { steps } else { [steps[1], steps[0]] } {
        tab.click(step)
      }

      start = moved
    }
    :other_tab | :unheard_tab => {
      start = moved
      start.board.move(scene.id, Place { stage: start.board.find(scene.id)?.stage, row: 0 })
      start.title = "Theirs"
      store_book(tab, start, is_heard: interruption == :other_tab)
      if interruption == :unheard_tab {
        tab.type("Stage", "Set aside")
        expect saved(tab) == start
      }
    }
  }

  look_through(tab, start, scene, edit dice)
}

// Chooses every column twice, in a drawn order, so the scene's own comes up after others.
fn look_through(tab: BrowserTab, start: Book, scene: Scene, edit dice: random.Rng) {
  columns = start.board.stages.map(it => it.name) + ["Set aside"]
  var choices = columns + columns
  dice.shuffle(edit choices)
  for column in choices {
    tab.type("Stage", column)
    expect saved(tab) == model.with_stage_chosen(start, scene, column)
  }
}
