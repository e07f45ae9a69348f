// The outline that's exported, as Markdown.
import ./book { Book }
import ./names { one_line }
import ./prose { escaped, quoted }
import ./scene { Lead, Scene }
import ./stage { Stage, as_read, position, reading_order }
import ./wording { signed, tally, words_text }

pub data Entry { number: Int, scene: Scene }
pub data Section { heading: Text, entries: List<Entry> }

// A section for each stage, whose entries are its scenes from top to bottom. Each has its number
// in the reading order, so they count up from 1 without a gap.
pub fn sections(stages: [Stage]) -> List<Section> {
  claim result.size == stages.size
  claim every at, section in result { section.heading == stages[at].heading() }
  claim every at, section in result {
    section.entries.size == stages[at].scenes.size and every row, entry in section.entries {
      identical(entry.scene, stages[at].scenes[row])
        and entry.number == as_read(stages[..at]).size + row + 1
    }
  }

  List.filled_by(stages.size, at => Section {
    heading: stages[at].heading(),
    entries: entries(stages, at),
  })
}

fn entries(stages: [Stage], at: Size) -> List<Entry> {
  scenes = stages[at].scenes
  List.filled_by(scenes.size, row => Entry {
    number: position(stages, at, row) + 1,
    scene: scenes[row],
  })
}

pub fn summary(book: Book) -> Text {
  couple = "{book.lead_name(:first)} and {book.lead_name(:second)}"
  "{couple} · {tally(reading_order(book.board.stages))}"
}

// What the outline says below a scene's title, a line for each fact.
pub fn details(book: Book, entry: Entry) -> List<Text> {
  claim names_setups(result, as_read(book.board.stages), entry)
  claim warns_of_aside(result, book.board.aside, entry)

  scene = entry.scene
  teller = if scene.viewpoint is some(lead) { "{book.lead_name(lead)}’s" } else { "another" }
  cast = book.cast_of(scene).map(name => one_line(name, "someone"))
  shifts = Lead.all.map(lead => "{book.lead_name(lead)} {signed(scene.part(lead).shift)}")

  var lines: List<Text> = ["{words_text(scene.words)}, from {teller} viewpoint"]
  if not cast.is_empty() { lines.push("With {cast.join(", ")}") }
  lines.push("Trust: {shifts.join(", ")}")
  lines + setup_lines(book, entry)
}

// Each of the entry's setups has a line, with a warning exactly when it's read after the entry.
spec fn names_setups(lines: [Text], order: [Scene], entry: Entry) -> Bool {
  every at, setup in order {
    if entry.scene.setups.has(setup.id) and setup.name() returns name {
      if entry.number <= at {
        lines.has("Pays off scene {at + 1}, “{name}” ⚠ which comes later")
      } else {
        lines.has("Pays off scene {at + 1}, “{name}”")
      }
    }
  }
}

spec fn warns_of_aside(lines: [Text], aside: [Scene], entry: Entry) -> Bool {
  if any setup in aside { entry.scene.setups.has(setup.id) } {
    lines.has("⚠ Pays off a scene that is set aside")
  }
}

fn setup_lines(book: Book, entry: Entry) -> List<Text> {
  claim names_setups(result, as_read(book.board.stages), entry)
  claim warns_of_aside(result, book.board.aside, entry)

  // Those are its only lines.
  spec setups = entry.scene.setups
  claim result.size
    == as_read(book.board.stages).count(it => setups.has(it.id))
      + min(1, book.board.aside.count(it => setups.has(it.id)))

  var lines = List<Text>()
  order = reading_order(book.board.stages)
  for at, setup in order {
    invariant names_setups(lines, order[..at], entry)

    if not entry.scene.pays_off(setup) { continue }
    warning = if at + 1 > entry.number { " ⚠ which comes later" } else { "" }
    lines.push("Pays off scene {at + 1}, “{setup.name()}”{warning}")
  }

  if book.board.aside.any(setup => entry.scene.pays_off(setup)) {
    lines.push("⚠ Pays off a scene that is set aside")
  }

  lines
}

pub fn markdown(book: Book) -> Text {
  var text = "# {escaped(book.name())}\n\n{escaped(summary(book))}\n"
  for section in sections(book.board.stages) {
    text.add("\n## {escaped(section.heading)}\n")
    for entry in section.entries {
      text.add("\n### {entry.number}. {escaped(entry.scene.name())}\n\n")
      for line in details(book, entry) { text.add("- {escaped(line)}\n") }
      if not entry.scene.notes.is_blank() { text.add("\n{quoted(entry.scene.notes)}") }
    }
  }

  text
}
