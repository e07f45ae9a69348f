import random
import ./board { Board }
import ./book { Person }
import ./helpers { board_of }
import ./markdown_reader { read_markdown }
import ./scene { Part }

test "the outline has each stage and scene in order, and nothing that's set aside" {
  ferry = Scene {
    id: 7,
    title: "The ferry",
    words: 1200,
    viewpoint: Lead.first,
    first: Part { shift: -1 },
    others: ["Mags"],
    setups: [3],
    notes: "Rain.\n## Not a stage",
  }

  letter = Scene {
    id: 3,
    words: 800,
    first: Part { appears: false },
    second: Part { appears: false, shift: 2 },
    setups: [7, 9],
  }

  stages = [
    Stage { name: "Meeting", scenes: [ferry] },
    Stage { name: "" },
    Stage { name: "Reunion", scenes: [letter] },
  ]
  board = Board.of(stages, [Scene { id: 9, title: "The dream" }]) else panic("an id repeats")
  book = Book {
    title: "Salt",
    first: Person { name: "Nora" },
    second: Person { name: "Theo" },
    board,
  }

  expect markdown(book) == """
    # Salt

    Nora and Theo · 2 scenes · 2,000 words

    ## Meeting

    ### 1. The ferry

    - 1,200 words, from Nora’s viewpoint
    - With Nora, Theo, Mags
    - Trust: Nora −1, Theo 0
    - Pays off scene 2, “Untitled scene” ⚠ which comes later

    > Rain.{"  "}
    > \\#\\# Not a stage

    ## Untitled stage

    ## Reunion

    ### 2. Untitled scene

    - 800 words, from another viewpoint
    - Trust: Nora 0, Theo +2
    - Pays off scene 1, “The ferry”
    - ⚠ Pays off a scene that is set aside

    """
}

test "whatever is typed, the headings are the board's" (columns: List<List<Text>>, typed: Text) {
  var book = Book.blank()
  var expected: List<Text> = ["# Untitled romance"]
  var count = 0
  for at, stage in copy book.board.stages {
    expected.push("## {stage.name}")
    for title in (columns.get(at) else []).first_items(4) {
      count += 1
      trap = "{typed}\n### 1. Trap\r## Trap"
      scene = Scene { id: 100 - count, title: "{title}\n# Trap", notes: trap, others: [trap] }
      book.board.add(scene, at)
      expected.push("### {count}. {scene.name()}")
    }
  }

  expect read_markdown(markdown(book)).filter(line => line.starts_with("#")) == expected
}

test "no book's title, stage's name or lead's name can pass for a heading" (typed: Text) {
  trap = "{typed}\n### 1. Trap\r## Trap"
  person = Person { name: trap }
  var book = Book { title: trap, first: person, second: person, board: board_of([[1]]) }
  book.board.rename_stage(0, trap)
  book.board.change_scene(1, scene => scene.viewpoint = Lead.first)

  expect read_markdown(markdown(book)).filter(line => line.starts_with("#"))
    == ["# {book.name()}", "## {book.board.stages[0].heading()}", "### 1. Scene 1"]
}

test "each of a scene's setups is named in reading order, with a warning on the later ones" {
  var book = Book { board: board_of([[4, 1], [], [5, 2, 3]], aside: [8, 9]) }
  book.board.change_scene(5, scene => scene.setups = [3, 9, 1, 2, 8, 4])
  expect details(book, sections(book.board.stages)[2].entries[0])[3..] == [
    "Pays off scene 1, “Scene 4”",
    "Pays off scene 2, “Scene 1”",
    "Pays off scene 4, “Scene 2” ⚠ which comes later",
    "Pays off scene 5, “Scene 3” ⚠ which comes later",
    "⚠ Pays off a scene that is set aside",
  ]
}

test "the outline lists who appears on one line, and calls a blank name someone" {
  var book = Book { board: board_of([[1]]) }
  book.board.change_scene(1, scene => scene.others = [" Aunt\n Vi", " "])
  expect details(book, sections(book.board.stages)[0].entries[0])[1]
    == "With Lead A, Lead B, Aunt Vi, someone"
}

test "a lead's name that starts like Markdown stays a name" {
  (name, written) =
    each(("## Nora", `\#\# Nora`), ("```", "\\`\\`\\`"), ("~~~", `\~\~\~`), ("<!--", `\<!--`))
  book = Book { ..Book.blank(), first: Person { name } }
  expect markdown(book).lines()[2] == "{written} and Lead B · 0 scenes · 0 words"
}

test "a note can't add a stage or hide the scenes after it, and a title keeps all its words" {
  var book = Book { board: board_of([[1, 2]]) }
  book.board.change_scene(1, scene => scene.notes = "## Ideas\n<!-- ask Jo")
  book.board.change_scene(2, scene => scene.title = "<Flashback> Room #")
  expect markdown(book).contains(`> \#\# Ideas`) and markdown(book).contains(`> \<!-- ask Jo`)
  expect markdown(book).contains(`### 2. \<Flashback\> Room \#`)
}

const snippets: List<Text> = [
  "Nora", "é", "1", "12.", "3)", " ", "    ", "\t", "\n", "\n\n", "\r", "\r\n", "#", "## ", "---",
  "- ", "+ ", "===", ":-:", "|", "*", "**", "_", "`", "```", "~~~", "<!--", "<b>", "> ", "[Jo]: x",
  "![a](b)", "&", "&copy;", "\\", "!", ".",
]

fn drawn_text(edit dice: random.Rng) -> Text {
  var text = ""
  for _ in 0..dice.below(7) { text.add(snippets[dice.below(snippets.size)]) }
  text
}

fn drawn_book(seed: Int) -> Book {
  var dice = random.new(u64(seed))
  var book = Book { title: drawn_text(edit dice), board: board_of([[1], [2]]) }
  for at, lead in Lead.all {
    book.person(lead).name = drawn_text(edit dice)
    book.board.rename_stage(at, drawn_text(edit dice))
    book.board.rewrite(Scene {
      id: at + 1,
      title: drawn_text(edit dice),
      viewpoint: lead,
      others: [drawn_text(edit dice)],
      setups: [2 - at],
      notes: drawn_text(edit dice) + drawn_text(edit dice),
    })
  }

  book
}

test "once it's rendered, the Markdown says just what the outline on the screen does" {
  book = drawn_book(each(0..500))
  var expected: List<Text> = ["# {book.name()}", "¶ {summary(book)}"]
  for section in sections(book.board.stages) {
    expected.push("## {section.heading}")
    for entry in section.entries {
      expected.push("### {entry.number}. {entry.scene.name()}")
      expected.extend(details(book, entry).map(line => "- {line}"))
      notes = entry.scene.notes.trim().replace("\r\n", "\n").replace("\r", "\n")
      expected.extend(notes.lines().map(line => "> {line.trim()}"))
    }
  }

  expect read_markdown(markdown(book)) == expected
}

// The claims call `name` and `heading` as the code does, so they wouldn't notice a word that's
// lost.
test "the outline has every word of a title or a name, however long" {
  long = "and then another thing ".repeat(each(1, 10, 500)) + "happens"
  var book = Book { title: long, first: Person { name: long }, board: board_of([[1]]) }
  book.board.rename_stage(0, long)
  book.board.change_scene(1, scene => scene.title = copy long)
  expect read_markdown(markdown(book))[..4]
    == ["# {long}", "¶ {long} and Lead B · 1 scene · 2,000 words", "## {long}", "### 1. {long}"]
}
