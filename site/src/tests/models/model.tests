// What the page should say about any book, worked out slowly from SPEC.md and README.md. It takes
// only the types from rules/, so that a slip there isn't repeated here.
import random
import ../../rules/board { Board }
import ../../rules/book { Book, Person }
import ../../rules/scene { Lead, Part, Scene, Shift, Words }
import ../../rules/stage { Stage }

const lengths: List<Words> = [0, 500, 1500, 3000, 6000, 9500]
const long_stretches: List<Words> = [500, 3000, 6000, 7500, 12_000]
const shifts: List<Shift> = [0, 0, 0, 0, 0, 0, -5, -1, 1, 4]
const tellers: List<Lead?> = [Lead.first, Lead.second, none]

// Generated values lean toward small and empty. These books are crowded with links and lulls, and
// their ids are in no order.
pub fn drawn_book(seed: Int) -> Book {
  var dice = random.new(u64(seed))
  var ids = List.filled_by(6 + dice.below(9), at => at + 1)
  dice.shuffle(edit ids)
  var stages = List.filled_by(1 + dice.below(5), at => Stage { name: "Act {at + 1}" })
  var aside = List<Scene>()
  link_odds = 2 + dice.below(8)
  for id in ids {
    var parts = List<Part>(), setups = List<Int>()
    for _ in 0..2 {
      parts.push(Part { appears: dice.below(2) == 0, shift: shifts[dice.below(shifts.size)] })
    }

    for other in 1..=ids.size {
      if other != id and dice.below(link_odds) == 0 { setups.push(other) }
    }

    scene = Scene {
      id,
      title: "S{id}",
      words: lengths[dice.below(lengths.size)],
      viewpoint: tellers[dice.below(tellers.size)],
      first: parts[0],
      second: parts[1],
      others: List.filled_by(dice.below(4), at => "Guest {at + 1}"),
      setups,
      notes: "Note on S{id}.".repeat(dice.below(2) * 30),
    }

    if dice.below(4) == 0 {
      aside.push(scene)
    } else {
      stages[dice.below(stages.size)].scenes.push(scene)
    }
  }

  Book {
    title: "Drawn",
    first: Person { name: "Ann", opening_trust: dice.below(21) - 10 },
    second: Person { name: "Bo", opening_trust: dice.below(21) - 10 },
    long_stretch: long_stretches[dice.below(long_stretches.size)],
    board: Board.of(stages, aside) else panic("an id repeats"),
  }
}

pub fn order(book: Book) -> List<Scene> { book.board.stages.flat_map(stage => stage.scenes) }

pub fn words(scenes: [Scene]) -> Int { scenes.sum(scene => Int(scene.words)) }

pub fn tally(scenes: [Scene]) -> Text {
  "{scenes.size.with_noun("scene", "scenes")} · {words(scenes).with_commas()} words"
}

pub fn has_ann(scene: Scene) -> Bool { scene.first.appears or scene.viewpoint == Lead.first }

pub fn has_bo(scene: Scene) -> Bool { scene.second.appears or scene.viewpoint == Lead.second }

pub fn signed(number: Int) -> Text {
  if number > 0 { "+{number}" } else { "{number}".replace("-", "−") }
}

// The titles of those of these scenes that a payoff needs.
pub fn needed(payoff: Scene, scenes: [Scene]) -> List<Text> {
  scenes.filter(it => payoff.setups.has(it.id)).map(it => it.title)
}

pub fn flags(book: Book, at: Size) -> List<Text> {
  scenes = order(book)
  needed(scenes[at], scenes[at + 1..]).map(title => "Before its setup, “{title}”")
    + needed(scenes[at], book.board.aside).map(title => "Its setup, “{title}”, is set aside")
}

// The scenes from `first` to `last`, which are numbered from 1.
pub data Drag { label: Text, first: Int, last: Int, words: Int }

fn drags(label: Str, scene: Scene) -> Bool {
  if label == "Apart" { return not has_ann(scene) or not has_bo(scene) }
  scene.first.shift == 0 and scene.second.shift == 0
}

pub fn long_drags(book: Book) -> List<Drag> {
  scenes = order(book)
  var found = List<Drag>()
  for from in 0..scenes.size {
    for label in ["Apart", "Nothing shifts"] {
      if from > 0 and drags(label, scenes[from - 1]) { continue }
      var to = from
      while to < scenes.size and drags(label, scenes[to]) { to += 1 }
      length = words(scenes[from..to])
      if length >= book.long_stretch {
        found.push(Drag { label, first: from + 1, last: to, words: length })
      }
    }
  }

  found
}

pub fn findings(book: Book) -> List<Text> {
  scenes = order(book)
  var early = List<Text>(), stranded = List<Text>()
  for at, payoff in scenes {
    for title in needed(payoff, scenes[at + 1..]) {
      early.push("Payoff before its setup “{payoff.title}” needs “{title}” first.")
    }

    for title in needed(payoff, book.board.aside) {
      stranded.push("Setup is set aside “{payoff.title}” needs “{title}”.")
    }
  }

  early + stranded + long_drags(book).map(it => {
    extent = if it.first == it.last {
      "Scene {it.first},"
    } else {
      "Scenes {it.first} to {it.last}, from"
    }

    "{it.label} for {it.words.with_commas()} words {extent} “{scenes[it.first - 1].title}”."
  })
}

// The share of these scenes' words that's in the chosen ones.
pub fn share(scenes: [Scene], is_chosen: fn(Scene) -> Bool) -> Text {
  if words(scenes) == 0 { return "0%" }
  exact = 100.0 * F64(words(scenes.filter(is_chosen))) / F64(words(scenes))
  "{(exact + 0.5).floor().to_fixed(0)}%"
}

// Each lead's trust once this many scenes have been read.
pub fn trust(book: Book, count: Size) -> (Text, Text) {
  scenes = order(book)
  (
    signed(book.first.opening_trust + scenes[..count].sum(it => Int(it.first.shift))),
    signed(book.second.opening_trust + scenes[..count].sum(it => Int(it.second.shift))),
  )
}

// Where the scenes from `first` to `last` begin on the chart, and how wide they are, in percent.
pub fn span(book: Book, first: Int, last: Int) -> Text {
  scenes = order(book)
  [words(scenes[..first - 1]), words(scenes[first - 1..last])]
    .map(part => "{(F64(part) * 10_000.0 / F64(words(scenes))).round() / 100.0}")
    .join(" ")
}

// The lines under a scene's title in the outline.
pub fn details(book: Book, at: Size) -> List<Text> {
  scenes = order(book)
  scene = scenes[at]
  teller = match scene.viewpoint {
    some(:first) => "Ann’s"
    some(:second) => "Bo’s"
    none => "another"
  }

  var cast = List<Text>()
  if has_ann(scene) { cast.push("Ann") }
  if has_bo(scene) { cast.push("Bo") }
  cast.extend(scene.others)

  var lines: List<Text> = ["{scene.words.with_commas()} words, from {teller} viewpoint"]
  if not cast.is_empty() { lines.push("With {cast.join(", ")}") }
  lines.push("Trust: Ann {signed(scene.first.shift)}, Bo {signed(scene.second.shift)}")
  for other, setup in scenes {
    warning = if other > at { " ⚠ which comes later" } else { "" }
    if scene.setups.has(setup.id) {
      lines.push("Pays off scene {other + 1}, “{setup.title}”{warning}")
    }
  }

  if not needed(scene, book.board.aside).is_empty() {
    lines.push("⚠ Pays off a scene that is set aside")
  }

  lines
}

// The outline's lines as Markdown, without the blank ones.
pub fn outline(book: Book) -> List<Text> {
  var lines: List<Text> = ["# Drawn", "Ann and Bo · {tally(order(book))}"]
  var read = 0
  for stage in book.board.stages {
    lines.push("## {stage.name}")
    for scene in stage.scenes {
      lines.push("### {read + 1}. {scene.title}")
      lines.extend(details(book, read).map(line => "- {line}"))
      if not scene.notes.is_empty() { lines.push("> {scene.notes}") }
      read += 1
    }
  }

  lines
}

// What a gap should say of a lifted scene, given the other scenes on each side of it.
pub fn verdict(lifted: Scene, before: [Scene], after: [Scene]) -> Text {
  is_early = not needed(lifted, after).is_empty()
  is_late = before.any(it => it.setups.has(lifted.id))
  if is_early and is_late { return "Too early and too late" }
  if is_early { "Before its setup" } else if is_late { "After its payoff" } else { "Fits here" }
}

// The book once the Stage list is on this column, given the book that the editor came to the scene
// in. What was chosen in between makes no difference.
pub fn with_stage_chosen(start: Book, scene: Scene, column: Text) -> Book {
  var columns = start.board.stages + [Stage { name: "Set aside", scenes: start.board.aside }]
  if columns.any(it => it.name == column and it.scenes.has(scene)) { return start }
  for edit stage in columns {
    stage.scenes.retain(it => it != scene)
    if stage.name == column { stage.scenes.push(scene) }
  }

  aside = columns.remove(columns.size - 1).scenes
  Book { ..start, board: Board.of(columns, aside) else panic("an id repeats") }
}

// The lines that list a scene's payoffs, in the question before it's deleted.
pub fn payoff_lines(book: Book, setup: Scene) -> List<Text> {
  var lines = List<Text>()
  for at, scene in order(book) + book.board.aside {
    if scene.id == setup.id or not scene.setups.has(setup.id) { continue }
    is_in_book = at < order(book).size
    lines.push(
      if is_in_book { "Scene {at + 1}, “{scene.title}”" } else { "“{scene.title}” (set aside)" }
    )
  }

  lines
}

pub fn without(book: Book, gone: Scene) -> Book {
  stages = book.board.stages.map(stage => Stage { ..stage, scenes: left_by(gone, stage.scenes) })
  Book {
    ..book,
    board: Board.of(stages, left_by(gone, book.board.aside)) else panic("an id repeats"),
  }
}

fn left_by(gone: Scene, scenes: [Scene]) -> List<Scene> {
  scenes
    .filter(it => it.id != gone.id)
    .map(it => Scene { ..it, setups: it.setups.filter(id => id != gone.id) })
}

// The lines in the question before Set aside is emptied. If there are none, nothing is asked.
pub fn emptying_lines(book: Book) -> List<Text> {
  var lines = List<Text>()
  for at, scene in order(book) {
    lost = needed(scene, book.board.aside)
    if lost.is_empty() { continue }
    lines.push("Scene {at + 1}, “{scene.title}”, pays off “{lost.join("” and “")}”")
  }

  lines
}

// The book as if each scene that's set aside had been deleted by itself.
pub fn emptied(book: Book) -> Book {
  var left = copy book
  for scene in book.board.aside { left = without(left, scene) }
  left
}
