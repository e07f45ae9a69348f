// Pressing a card's handle and then a gap, most of which are drawn with a line. Each press is at a
// place on the screen, whatever element is there.
import random
import test_tabs { BrowserTab, css, open_tab, wait }
import ../rules/board { Board }
import ../rules/book { Book }
import ../rules/example_books { plain_book }
import ../rules/scene { Scene }
import ./models/model { drawn_book }
import ./page_helpers {
  ShownCard, column_named, open_book, open_on_phone, paste, saved, shown_cards, titles,
}

with test_tabs

type Pointer = mouse | finger

fn open_for(pointer: Pointer, book: Book) -> BrowserTab {
  if pointer == :finger { return open_on_phone(book) }
  tab = open_book(book)
  tab.resize(1400, 900)
  tab
}

fn press_handle(tab: BrowserTab, pointer: Pointer, title: Str) {
  if pointer == :finger { tab.tap("Move {title}") } else { tab.click("Move {title}") }
  wait(1s)
}

// `x` and `y` are from the window's top left corner.
fn press_at(tab: BrowserTab, pointer: Pointer, x: F64, y: F64) {
  board = tab.bounding_box(css(".board"))
  if pointer == :finger {
    tab.finger_down(css(".board"), x - board.x, y - board.y)
    tab.finger_up()
  } else {
    tab.point_at(css(".board"), x - board.x, y - board.y)
    tab.pointer_down()
    tab.pointer_up()
  }

  wait(1s)
}

// Presses one of a stage's lines, which are counted from the top.
fn press_line(tab: BrowserTab, pointer: Pointer, stage: Str, line: Size) {
  box = tab.bounding_boxes(css(".stage[aria-label='{stage}'] .gap[data-fit]"))[line]
  press_at(tab, pointer, box.x + box.width / 2.0, box.y + box.height / 2.0)
}

test "a click on a green line puts the scene there, in one step of Undo" {
  set_time_limit(2m)
  tab = open_for(:mouse, plain_book())
  press_handle(tab, :mouse, "Letter")
  press_line(tab, :mouse, "Middle", 1)
  expect titles(tab, "Meeting") == ["Ball"]
    and titles(tab, "Middle") == ["Voyage", "Letter", "Kiss"]
  expect tab.count(css(".flag, .gap, dialog")) == 0 and tab.is_focused("Move Letter")
  expect tab.has_text(css("body"), "Dropped Letter, 2 of 3 in Middle.")
  tab.click("Undo")
  expect saved(tab) == plain_book() and tab.is_disabled("Undo")
}

test "a click on a red line puts the scene there too, and raises the flag" {
  set_time_limit(2m)
  tab = open_for(:mouse, plain_book())
  press_handle(tab, :mouse, "Letter")
  press_line(tab, :mouse, "Reunion", 0)
  expect titles(tab, "Reunion") == ["Letter", "Vows"]
  expect tab.texts(css("[data-scene='4'] .flag")) == ["Before its setup, “Letter”"]
}

test "an empty stage's line takes the scene" {
  set_time_limit(2m)
  pointer = each(Pointer.all)
  var book = plain_book()
  book.board.add_stage(1)
  tab = open_for(pointer, book)
  press_handle(tab, pointer, "Letter")
  press_line(tab, pointer, "Untitled stage", 0)
  expect titles(tab, "Untitled stage") == ["Letter"] and tab.count(css(".flag")) == 0
}

test "a tap on a line puts the scene there" {
  set_time_limit(2m)
  (title, stage, line, order) = each(
    ("Voyage", "Meeting", 2, "Ball Letter Voyage"),
    ("Letter", "Middle", 0, "Letter Voyage Kiss"),
    ("Ball", "Meeting", 1, "Letter Ball"),
  )
  tab = open_for(:finger, plain_book())
  press_handle(tab, :finger, title)
  press_line(tab, :finger, stage, line)
  expect titles(tab, stage).join(" ") == order and tab.count(css(".gap, dialog")) == 0
}

test "the line where the scene already is changes nothing" {
  set_time_limit(2m)
  pointer = each(Pointer.all)
  tab = open_for(pointer, plain_book())
  press_handle(tab, pointer, "Voyage")
  press_line(tab, pointer, "Middle", 0)
  expect saved(tab) == plain_book() and tab.is_disabled("Undo") and tab.count(css(".gap")) == 0
}

fn press_below(tab: BrowserTab, id: Int) {
  card = tab.bounding_box(css("[data-scene='{id}']"))
  press_at(tab, :mouse, card.x + 100.0, card.y + card.height + 5.0)
}

// The totals, each lead's trust, and the share that the couple have together.
fn figures(tab: BrowserTab) -> List<Text> {
  tab.texts(css(".summary, .legend li:is(.tone-first, .tone-second), .together"))
}

test "the example in README.md runs as shown, and the seal pup lands just below scene 7" {
  set_time_limit(2m)
  early =
    "Payoff before its setup “She unlocks the lighthouse” needs “Idris gives her the key” first."
  tab = open_tab("/")
  tab.resize(1400, 900)
  expect figures(tab) == [
    "Nora and Idris · 21 scenes · 53,500 words",
    "Nora 0 to +11",
    "Idris −2 to +10",
    "Together 69%",
  ]
  expect tab.texts(css(".findings li")) == [
    early,
    "Apart for 10,800 words Scenes 7 to 10, from “In the harbour archive”.",
    "Nothing shifts for 9,000 words Scenes 7 to 9, from “In the harbour archive”.",
  ]

  press_handle(tab, :mouse, "Rescuing the seal pup")
  press_below(tab, 7)
  expect tab.texts(css(".scene h3"))[6..8]
    == ["7 In the harbour archive", "8 Rescuing the seal pup"]
  expect tab.texts(css(".findings li")) == [early] and tab.count(css(".band")) == 0

  press_handle(tab, :mouse, "She unlocks the lighthouse")
  press_below(tab, 13)
  expect tab.texts(css(".all-clear"))
    == ["No payoff comes before its setup, and no lull lasts 6,000 words."]
  expect figures(tab) == [
    "Nora and Idris · 22 scenes · 55,700 words",
    "Nora 0 to +12",
    "Idris −2 to +11",
    "Together 70%",
  ]
}

test "in a book with no stages, Set aside is rearranged, and keeps its order when a paste adds one" {
  set_time_limit(2m)
  aside = [Scene { id: 1, title: "Dream" }, Scene { id: 2, title: "Gale" }]
  tab = open_for(:mouse, Book {
    ..plain_book(),
    board: Board.of([], aside) else panic("an id repeats"),
  })

  press_handle(tab, :mouse, "Gale")
  dream = shown_cards(tab, "Set aside")[0].box
  press_at(tab, :mouse, dream.x + dream.width / 2.0, dream.y - 3.0)
  expect titles(tab, "Set aside") == ["Gale", "Dream"]
  paste(tab, ["Title|Stage", "Storm|Spark"])
  expect tab.texts(css(".new-stages li")) == ["“Spark” will be stage 1."]
  tab.click("Apply")
  expect tab.texts(css(".scene h3")) == ["1 Storm", "Gale", "Dream"]
  expect titles(tab, "Set aside") == ["Gale", "Dream"]
}

// The top and bottom of the gap that has this many cards above it. At either end of a column,
// that's just the line.
fn gap_at(cards: [ShownCard], above: Size) -> (F64, F64) {
  if above == 0 { return (cards[0].box.y - 5.0, cards[0].box.y) }
  top = cards[above - 1].box.y + cards[above - 1].box.height
  (top, cards.get(above)?.box.y else (top + 7.0))
}

fn titles_by_column(book: Book) -> List<List<Text>> {
  columns = book.board.stages.map(stage => stage.scenes) + [book.board.aside]
  columns.map(scenes => scenes.map(scene => scene.title))
}

test "a press anywhere between the cards leaves those above it above the scene, and the rest below" {
  set_time_limit(3m)
  (pointer, seed) = (each(Pointer.all), each(0..8))
  var dice = random.new(u64(seed)), book = drawn_book(seed)
  names = book.board.stages.map(stage => stage.name) + ["Set aside"]
  tab = open_for(pointer, book)
  tab.resize(1400, 3000)
  tab.set_reduced_motion(true)
  tab.set_frame_rate(4)
  for _ in 0..6 {
    scenes = model.order(book) + book.board.aside
    title = scenes[dice.below(scenes.size)].title
    press_handle(tab, pointer, title)
    for _ in 0..dice.below(3) { tab.press(["up", "down", "left", "right"][dice.below(4)]) }
    wait(1s)

    filled = names.filter(name => not shown_cards(tab, name).is_empty())
    column = filled[dice.below(filled.size)]
    cards = shown_cards(tab, column)
    above = dice.below(cards.size + 1)
    (top, bottom) = gap_at(cards, above)
    frame = tab.bounding_box(column_named(column))
    x = [7.0, frame.width / 2.0, frame.width - 7.0][dice.below(3)]
    y = [top + 1.0, (top + bottom) / 2.0, bottom - 1.0][dice.below(3)]
    press_at(tab, pointer, frame.x + x, y)

    shown = cards.map(card => card.title)
    var expected = titles_by_column(book).map(titles => titles.filter(it => it != title))
    expected[names.find(column) else panic("it's one of them")] =
      shown[..above].filter(it => it != title) + [title] + shown[above..].filter(it => it != title)
    book = saved(tab) else panic("the book was saved")
    expect titles_by_column(book) == expected and tab.count(css(".lifted, dialog")) == 0
  }
}
