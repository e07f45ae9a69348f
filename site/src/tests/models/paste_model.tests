// Pasting, compared with a slow model that's written from README.md, on lists that nobody chose.
import random
import ../../rules/book { Book }
import ../../rules/helpers { preview_of }
import ../../rules/preview { Preview }
import ../../rules/scene { Scene }
import ../../rules/scene_list { SceneList }
import ./model { drawn_book, has_ann, has_bo }

// A scene as the author sees it. A lead's name is among `cast` if they're present.
data Card {
  title: Text,
  words: Int = 0,
  viewpoint: Text = "",
  cast: List<Text> = ["Ann", "Bo"],
  shifts: List<Int> = [0, 0],
  setups: List<Text> = [],
  notes: Text = "",
}

// The last is Set aside.
data Pile { name: Text, cards: List<Card> }

// A row's cells, which are empty or none if they're blank.
data Line {
  title: Text,
  stage: Text,
  words: Int?,
  viewpoint: Text,
  cast: List<Text>,
  shifts: List<Int?>,
  setups: List<Text>,
  notes: Text,
}

fn card_of(book: Book, scene: Scene) -> Card {
  var cast = copy scene.others
  if has_ann(scene) { cast.push("Ann") }
  if has_bo(scene) { cast.push("Bo") }
  Card {
    title: scene.title.upper_ascii(),
    words: scene.words,
    viewpoint: if scene.viewpoint is some(lead) { book.person(lead).name } else { "" },
    cast: cast.sorted(),
    shifts: [Int(scene.first.shift), Int(scene.second.shift)],
    setups: scene.setups.map(id => (book.board.scene(id)?.title else "?").upper_ascii()),
    notes: scene.notes,
  }
}

fn piles_of(book: Book) -> List<Pile> {
  piles = book.board.stages.map(it => Pile {
    name: it.name,
    cards: it.scenes.map(scene => card_of(book, scene)),
  })

  piles + [Pile { name: "Set aside", cards: book.board.aside.map(scene => card_of(book, scene)) }]
}

fn pile_with(piles: [Pile], title: Str) -> Size? {
  piles.find_where(pile => pile.cards.any(card => card.title == title))
}

fn place_new(edit piles: List<Pile>, line: Line, above: Str) {
  beside = pile_with(piles, above)
  if line.stage != "" and not piles.any(pile => pile.name == line.stage) {
    at = if beside is some(left) and left + 1 < piles.size { left + 1 } else { piles.size - 1 }
    piles.insert(at, Pile { name: line.stage, cards: [] })
  }

  edit cards = piles[piles.find_where(pile => pile.name == line.stage) else beside else 0].cards
  row = if cards.find_where(card => card.title == above) is some(at) { at + 1 } else { cards.size }
  cards.insert(row, Card { title: line.title })
}

// `is_only_telling` is for a lead who's in the scene only because the viewpoint is theirs.
fn revise(edit card: Card, line: Line, is_only_telling: Bool) {
  if line.words is some(words) { card.words = words }
  if line.viewpoint != "" {
    teller = copy card.viewpoint
    if is_only_telling { card.cast.retain(name => name != teller) }
    card.viewpoint = if line.viewpoint is "Ann" | "Bo" { line.viewpoint } else { "" }
  }

  if not line.cast.is_empty() { card.cast = line.cast }
  if card.viewpoint != "" and not card.cast.has(card.viewpoint) { card.cast.push(card.viewpoint) }
  card.cast.sort()
  for lead, shift in line.shifts { card.shifts[lead] = shift else card.shifts[lead] }
  card.setups.extend(line.setups.filter(title => not card.setups.has(title)))
  if not card.notes.contains(line.notes) {
    card.notes = if card.notes == "" { line.notes } else { "{card.notes}\n\n{line.notes}" }
  }
}

fn pasted(book: Book, lines: [Line]) -> List<Pile> {
  var piles = piles_of(book)
  for at, line in lines {
    if pile_with(piles, line.title) is none {
      place_new(edit piles, line, if at == 0 { "" } else { lines[at - 1].title })
    }

    is_only_telling = book.board.all_scenes().any(it => {
      it.title == line.title and it.viewpoint is some(lead) and not it.part(lead).appears
    })

    for edit pile in piles {
      for edit card in pile.cards {
        if card.title == line.title { revise(edit card, line, is_only_telling) }
      }
    }
  }

  piles
}

const stages: List<Text> = ["", "", "", "Act 1", "Act 2", "Act 5", "Spark", "Set aside"]
const viewpoints: List<Text> = ["", "", "Ann", "Bo", "Mags"]
const people: List<Text> = ["Ann", "Bo", "Guest 1", "Guest 2", "Mags"]
const notes: List<Text> = ["", "", "Note on", "A \"tab\"\there,\nand a break.", "\"No,\" she said"]

fn drawn_lines(book: Book, seed: Int) -> List<Line> {
  var dice = random.new(u64(seed) + 1000)
  own = book.board.all_scenes().map(scene => scene.title)
  var titles = own + List.filled_by(own.size, at => "NEW {at}")
  dice.shuffle(edit titles)
  titles.truncate(1 + dice.below(12))
  var lines = List<Line>()
  for title in titles {
    var cast = List<Text>(), setups = List<Text>(), shifts = List<Int?>()
    for name in people {
      if dice.below(4) == 0 { cast.push(name) }
    }

    for other in Set.of(own + titles) {
      if other != title and dice.below(12) == 0 { setups.push(other) }
    }

    for _ in 0..2 {
      shifts.push(if dice.below(2) == 0 { none } else { dice.below(11) - 5 })
    }

    lines.push(Line {
      title,
      stage: stages[dice.below(stages.size)],
      words: if dice.below(2) == 0 { none } else { dice.below(4) * 500 },
      viewpoint: viewpoints[dice.below(viewpoints.size)],
      cast,
      shifts,
      setups,
      notes: notes[dice.below(notes.size)],
    })
  }

  lines
}

// The columns are in any order, with blank rows, and with titles in lower case.
fn text_of(lines: [Line], seed: Int) -> Text {
  var dice = random.new(u64(seed)), columns = List.filled_by(9, at => at)
  dice.shuffle(edit columns)
  var rows: List<List<Text>> = [
    [
      "title", "STAGE", "Words", "Viewpoint", "Appears", "ann  trust", "Bo trust", "Pays off",
      "Notes",
    ],
  ]
  for line in lines {
    rows.push([
      " {line.title.lower_ascii()}",
      line.stage,
      line.words?.with_commas() else "",
      line.viewpoint.upper_ascii(),
      line.cast.join(" , "),
      line.shifts[0].map(shift => model.signed(shift)) else "",
      line.shifts[1].map(shift => "{shift}") else "",
      line.setups.join(";").lower_ascii(),
      "\"{line.notes.replace("\"", "\"\"")}\"",
    ])
  }

  rows.map(cells => columns.map(at => cells[at]).join("\t")).join(["\n", "\r\n\t\r\n"][seed % 2])
}

test "a paste gives the model's book, and a second one changes nothing" {
  seed = each(0..500)
  book = drawn_book(seed)
  lines = drawn_lines(book, seed)
  after = preview_of(text_of(lines, seed), book).after
  expect piles_of(after) == pasted(book, lines)
  expect Book { ..after, board: book.board } == book
  expect preview_of(text_of(lines, seed), after).after == after
}

// Each field that differs, as the scene's title and the field's name.
fn differences(before: Card, after: Card) -> List<Text> {
  fields = [
    ("words", before.words != after.words),
    ("viewpoint", before.viewpoint != after.viewpoint),
    ("appears", before.cast != after.cast),
    ("first_trust", before.shifts[0] != after.shifts[0]),
    ("second_trust", before.shifts[1] != after.shifts[1]),
    ("pays_off", before.setups != after.setups),
    ("notes", before.notes != after.notes),
  ]

  fields.filter(field => field.1).map(field => "{before.title} {field.0}")
}

fn flag_count(book: Book) -> Int { model.findings(book).count(it => it.contains("needs")) }

test "the preview lists just what differs in the model's book" {
  seed = each(500..1000)
  book = drawn_book(seed)
  lines = drawn_lines(book, seed)
  preview = preview_of(text_of(lines, seed), book)
  (before, after) = (piles_of(book), pasted(book, lines))
  own = Map.of(before.flat_map(pile => pile.cards), card => (card.title, card))
  cards = after.flat_map(pile => pile.cards)
  expect preview.changes_nothing() == (before == after)
  expect preview.new_stages().map(at => after[at].name)
    == after.map(pile => pile.name).filter(name => before.all(pile => pile.name != name))
  expect preview.new_scenes().map(scene => card_of(preview.after, scene))
    == cards.filter(card => not own.has(card.title))
  expect preview.changes().map(it => "{it.before.title} {it.heading.name}")
    == cards.filter(it => own.has(it.title)).flat_map(it => differences(own[it.title], it))
  expect preview.unmentioned().map(scene => scene.title)
    == own.keys().filter(title => lines.all(line => line.title != title))
  expect preview.new_early_payoffs().size + preview.new_stranded_payoffs().size
    == flag_count(preview.after) - flag_count(book)
}

// Pieces that often make a list which is nearly right.
const scraps: List<Text> = [
  "\t", "\t", "\t", "\n", "\n", "\"", " ", "\u{a0}", ",", ";", "1", "−", "S1", "s2", "Ann", "Bo",
  "Guest 1", "é", "Act 1", "Set aside",
]

test "whatever is pasted is refused, or changes nothing the second time" (
  seed: u8,
  picks: List<u8>,
) {
  book = drawn_book(Int(seed))
  top = each("Title\tStage\tNotes", "Appears\tTitle\tViewpoint", "Title\tPays off\tWords")
  text = "{top}\n{picks.map(pick => scraps[Int(pick) % scraps.size]).join("")}"
  list = SceneList.read(text, book) catch mistakes {
    expect not mistakes.all.is_empty()
    return
  }

  expect preview_of(text, Preview.of(list, book).after).changes_nothing()
}

const apostrophes: List<Text> = ["'", "‘", "’"]
const double_quotes: List<Text> = ["\"", "“", "”"]

// A drawn book with this mark in a title, a stage, a lead's name and a guest's.
fn marked_book(seed: Int, mark: Str) -> Book {
  var book = drawn_book(seed)
  book.first.name = "D{mark}Arcy"
  book.board.rename_stage(0, "Act {mark}one{mark}")
  book.board.change_scene(1, scene => {
    scene.title = "The {mark}ball{mark}"
    scene.others = ["O{mark}Neil"]
  })

  book
}

// A list that names each of those, in every place that it can.
fn marked_list(mark: Str) -> Text {
  rows = [
    "Title|Stage|Words|Viewpoint|Appears|Pays off|D*Arcy trust",
    "The *ball*||1200|D*Arcy|||3",
    "Storm|Act *one*|||D*Arcy, O*Neil|The *ball*|-2",
  ]

  rows.join("\n").replace("|", "\t").replace("*", mark)
}

test "a list does what it would with the board's own quotes, just when theirs are of one kind" {
  marks = apostrophes + double_quotes
  (own, listed, seed) = (each(marks), each(marks), each(0..3))
  book = marked_book(seed, own)
  expected = preview_of(marked_list(own), book).after
  expect expected.board.all_scenes().size == book.board.all_scenes().size + 1
  found = preview_of(marked_list(listed), book)
  if apostrophes.has(own) == apostrophes.has(listed) {
    expect found.after == expected and found.list.ignored_headings.is_empty()
    expect found.list.other_viewpoints.is_empty() and found.list.other_people.size == 1
  } else {
    expect found.new_scenes().size == 2 and found.new_stages().size == 1
    expect found.list.ignored_headings.size == 1 and found.list.other_people.size == 2
  }
}
