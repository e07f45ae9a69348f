// The books that most tests start from. Their figures are worked out by hand from `small_book`.
import ./board { Board }
import ./book { Book, Person }
import ./scene { Lead, Part, Scene }
import ./stage { Stage }

// Ten thousand words, so that each hundred is one percent.
//
//   Scene    Words  Viewpoint  Ann     Bo
//   Ball     1,000  Ann        +2      −1
//   Letter   2,000  Ann         0      away
//   Voyage   3,000  Bo         away     0
//   Kiss     1,500  other      +3      +4     pays off Letter
//   Vows     2,500  Bo         −1      +2     pays off Kiss
//   Dream    9,000  Ann        +5      +5     is set aside
pub fn small_book() -> Book {
  (ann, bo, away) = (Lead.first, Lead.second, Part { appears: false })
  ball = Scene {
    id: 1,
    title: "Ball",
    words: 1000,
    viewpoint: ann,
    first: Part { shift: 2 },
    second: Part { shift: -1 },
  }

  letter = Scene { id: 2, title: "Letter", words: 2000, viewpoint: ann, second: away }
  voyage = Scene {
    id: 3,
    title: "Voyage",
    words: 3000,
    viewpoint: bo,
    first: away,
    notes: "Gulls.",
  }

  kiss = Scene {
    id: 4,
    title: "Kiss",
    words: 1500,
    first: Part { shift: 3 },
    second: Part { shift: 4 },
    setups: [2],
  }

  vows = Scene {
    id: 5,
    title: "Vows",
    words: 2500,
    viewpoint: bo,
    first: Part { shift: -1 },
    second: Part { shift: 2 },
    setups: [4],
  }

  dream = Scene {
    id: 6,
    title: "Dream",
    words: 9000,
    viewpoint: ann,
    first: Part { shift: 5 },
    second: Part { shift: 5 },
    notes: "Too strange?",
  }

  stages = [
    Stage { name: "Meeting", scenes: [ball, letter] },
    Stage { name: "Middle", scenes: [voyage, kiss] },
    Stage { name: "Reunion", scenes: [vows] },
  ]

  Book {
    title: "Small",
    first: Person { name: "Ann", opening_trust: 1 },
    second: Person { name: "Bo" },
    long_stretch: 5000,
    board: Board.of(stages, [dream]) else panic("an id repeats"),
  }
}

// The small book's five scenes and their links, with both leads in each, someone else's viewpoint,
// no shifts and nothing set aside.
pub fn plain_book() -> Book {
  stages = small_book().board.stages.map(stage => Stage {
    ..stage,
    scenes: stage.scenes.map(it => Scene {
      id: it.id,
      title: it.title,
      words: it.words,
      setups: it.setups,
    }),
  })

  Book {
    title: "Small",
    first: Person { name: "Ann" },
    second: Person { name: "Bo" },
    board: Board.of(stages, []) else panic("an id repeats"),
  }
}

// The small book, with Gale set aside below Dream.
pub fn book_with_gale() -> Book {
  var book = small_book()
  book.board.add(Scene { id: 7, title: "Gale" }, none)
  book
}

// That book with several flags on a card, and on several cards.
//
//   Ball    pays off Vows, Dream, Voyage, Gale and Kiss, none of which it follows
//   Voyage  pays off Ball, which it follows, and Vows and Dream, which it doesn't
//   Dream   pays off Vows and Gale, but is set aside itself
pub fn tangled_book() -> Book {
  var book = book_with_gale()
  book.board.change_scene(1, ball => ball.setups = [5, 6, 3, 7, 4])
  book.board.change_scene(3, voyage => voyage.setups = [1, 5, 6])
  book.board.change_scene(6, dream => dream.setups = [5, 7])
  book
}
