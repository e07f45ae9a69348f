// The page is read back against model.tests, on books that nobody chose.
import json
import test_tabs { BrowserTab, css, wait }
import ../rules/board { Board }
import ../rules/book { Book }
import ../rules/scene { Lead }
import ../rules/stage { Stage }
import ./models/model { drawn_book, has_ann, has_bo, share }
import ./page_helpers { card, carry, open_book, places, question, saved, saved_text, shown_cards }

with test_tabs

const routes: List<Text> = [
  "down down down",
  "left down",
  "right right",
  "up up",
  "right right right right right",
]

const lull_marks = [("Apart", ".lull-apart"), ("Nothing shifts", ".lull-still")]

test "the cards, the findings and the figures are the model's" {
  set_time_limit(3m)
  book = drawn_book(each(0..40))
  tab = open_book(book)
  expect_cards(tab, book)
  expect_findings(tab, book)
  expect_figures(tab, book)
}

test "the outline is the model's, line for line, on the screen and in the file" {
  set_time_limit(3m)
  book = drawn_book(each(40..60))
  tab = open_book(book)
  tab.click("Outline")
  tab.click("Download")
  expected = model.outline(book)
  expect tab.downloads()[0].text().lines().filter(line => line != "").map(line => copy line)
    == expected
  expect tab.texts(css(".outline article :is(h2, .byline, h3, h4, li, blockquote)"))
    == expected.map(line => without_mark(line))
}

fn without_mark(line: Str) -> Text {
  (mark, rest) = line.cut(' ')
  if mark is "#" | "##" | "###" | "-" | ">" { rest else "" } else { line }
}

test "every gap on the board says what the model does of a lifted scene" {
  set_time_limit(3m)
  seed = each(60..90)
  book = drawn_book(seed)
  scenes = model.order(book) + book.board.aside
  lifted = scenes[seed % scenes.size]
  others = model.order(book).filter(it => it.id != lifted.id)
  tab = open_book(book)
  carry(tab, lifted.title, [])

  var read = 0, gaps = 0
  for stage in book.board.stages {
    column = stage.scenes.filter(it => it.id != lifted.id)
    marks = if column.last() is some(last) {
      column.map(it => "[data-scene='{it.id}'] ~ .gap") + ["[data-scene='{last.id}'] ~ .below .gap"]
    } else {
      [".stage[aria-label='{stage.name}'] .alone .gap"]
    }

    for row, mark in marks {
      expect tab.name_of(css(mark))
        == model.verdict(lifted, others[..read + row], others[read + row..])
    }

    read += column.size
    gaps += marks.size
  }

  expect tab.count(css(".gap[data-fit]")) == gaps
}

test "a carried scene is judged and counted where it's shown, and is saved just there" {
  set_time_limit(3m)
  seed = each(90..110)
  book = drawn_book(seed)
  scenes = model.order(book) + book.board.aside
  lifted = scenes[seed % scenes.size]
  tab = open_book(book)
  tab.set_reduced_motion(true)
  carry(tab, lifted.title, routes[seed % routes.size].split(' ').list())
  wait(1s)

  shown = as_shown(tab, book)
  order = model.order(shown)
  verdict = match order.find(lifted) {
    some(at) => model.verdict(lifted, order[..at], order[at + 1..])
    none => "Won’t count"
  }

  expect tab.texts(css(".verdict")) == [verdict]
  expect_findings(tab, shown)
  expect_figures(tab, shown)
  expect saved_text(tab) == json.encode(book)
  tab.press("enter")
  expect_cards(tab, shown)
  expect saved_text(tab) == json.encode(shown)
}

test "emptying Set aside names each setup that's lost, changes no figure and is one Undo" {
  set_time_limit(3m)
  var book = drawn_book(each(0..20))

  // A drawn book nearly always pays off something that's set aside, so try it without that too.
  if each(false, true) {
    stages = model.emptied(book).board.stages
    book.board = Board.of(stages, book.board.aside) else panic("an id repeats")
  }

  tab = open_book(book)
  tab.click("Options for Set aside")
  expect tab.is_disabled("Empty Set aside") == book.board.aside.is_empty()
  if book.board.aside.is_empty() { return }
  tab.click("Empty Set aside")
  lines = model.emptying_lines(book)
  if not lines.is_empty() {
    expect question(tab)[1].cut_text(": ").1 == lines.join(" ") and saved(tab) == book
    tab.click("Empty it")
  }

  emptied = model.emptied(book)
  expect question(tab).is_empty() and saved(tab) == emptied
  expect_cards(tab, emptied)
  expect_findings(tab, emptied)
  expect_figures(tab, book)
  tab.click("Undo")
  expect saved(tab) == book and tab.is_disabled("Undo")
}

// The book with its scenes wherever their cards are now.
fn as_shown(tab: BrowserTab, book: Book) -> Book {
  scenes = Map.of(model.order(book) + book.board.aside, it => (it.title, it))
  stages = book.board.stages.map(stage => Stage {
    ..stage,
    scenes: shown_cards(tab, stage.name).map(it => scenes[it.title]),
  })

  aside = shown_cards(tab, "Set aside").map(it => scenes[it.title])
  expect stages.sum(it => it.scenes.size) + aside.size == scenes.size
  Book { ..book, board: Board.of(stages, aside) else panic("a card is shown twice") }
}

fn expect_cards(tab: BrowserTab, book: Book) {
  order = model.order(book)
  expect tab.texts(css(".scene h3"))
    == List.filled_by(order.size, at => "{at + 1} {order[at].title}")
      + book.board.aside.map(it => it.title)
  for at, scene in order {
    expect tab.texts(css("[data-scene='{scene.id}'] .flag")) == model.flags(book, at)
    expect card(tab, scene.id)[1..].map(it => not it.contains("(absent)"))
      == [has_ann(scene), has_bo(scene)]
    drags = model.long_drags(book).filter(it => it.first <= at + 1 <= it.last)
    for (label, mark) in lull_marks {
      expect tab.count(css("[data-scene='{scene.id}'] {mark}"))
        == drags.count(it => it.label == label)
    }
  }

  expect tab.count(css(".aside :is(.flag, .lull)")) == 0
}

fn expect_findings(tab: BrowserTab, book: Book) {
  findings = model.findings(book)
  expect tab.texts(css(".findings li")) == findings
  expect tab.texts(css(".findings .badge")).join("")
    == if findings.is_empty() { "" } else { "{findings.size}" }
  expect tab.is_visible(css(".all-clear")) == findings.is_empty()
  for (label, mark) in lull_marks {
    drags = model.long_drags(book).filter(it => it.label == label)
    expect places(tab, ".band{mark}") == drags.map(it => model.span(book, it.first, it.last))
  }
}

fn expect_figures(tab: BrowserTab, book: Book) {
  order = model.order(book)
  expect tab.texts(css(".summary")) == ["Ann and Bo · {model.tally(order)}"]
  expect tab.texts(css(".stage:not(.aside) .tally"))
    == book.board.stages.map(it => model.tally(it.scenes))
  expect tab.texts(css(".balance dl > div")) == [
    "Ann {share(order, it => it.viewpoint == Lead.first)}",
    "Bo {share(order, it => it.viewpoint == Lead.second)}",
    "Others {share(order, it => it.viewpoint is none)}",
    "Ann {share(order, has_ann)}",
    "Bo {share(order, has_bo)}",
    "Together {share(order, it => has_ann(it) and has_bo(it))}",
  ]

  (opening, ending) = (model.trust(book, 0), model.trust(book, order.size))
  expect tab.texts(css(".legend li"))[..2]
    == ["Ann {opening.0} to {ending.0}", "Bo {opening.1} to {ending.1}"]
  if model.words(order) == 0 { return }
  expect tab.count(css(".dot")) == 2 * (order.size + 1)
  expect tab.count(css(".lane.tone-first div")) == order.count(has_ann)
  expect tab.count(css(".lane.tone-second div")) == order.count(has_bo)
  expect places(tab, ".slice") == List.filled_by(order.size, at => model.span(book, at + 1, at + 1))
  for at, scene in order {
    (ann, bo) = model.trust(book, at + 1)
    expect tab.attribute(css(".slice:nth-child({at + 1})"), "data-tip")
      == "{at + 1}. {scene.title} leaves Ann at {ann} and Bo at {bo}"
  }
}
