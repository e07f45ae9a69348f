// The book that a first visit opens with. Its middle drags and one payoff comes too soon, so there
// is something to find and to mend.
import ./rules/board { Board }
import ./rules/book { Book, Person }
import ./rules/scene { Lead, Part, Scene, SceneId, Shift, Words }
import ./rules/stage { Stage }

const nora: Lead? = Lead.first
const idris: Lead? = Lead.second
const away = Part { appears: false }

fn here(shift: Shift) -> Part { Part { shift } }

fn scene(
  id: SceneId,
  title: Str,
  words: Words,
  viewpoint: Lead?,
  first: Part,
  second: Part,
  others: List<Text> = [],
  setups: List<SceneId> = [],
  notes: Str = "",
) -> Scene {
  Scene { id, title, words, viewpoint, first, second, others, setups, notes }
}

fn meeting() -> List<Scene> {
  [
    scene(
      1,
      "A ticket for the wrong boat",
      2600,
      nora,
      here(-1),
      here(-1),
      notes: "She calls his ferry a rust bucket before she learns whose it is.",
    ),
    scene(2, "The only room on the island", 2200, idris, here(0), here(1), others: ["Mags"]),
    scene(
      3,
      "Nora hides the closure notice",
      1800,
      nora,
      here(0),
      away,
      notes: "Inside the tide tables, where she thinks nobody will look.",
    ),
    scene(4, "Fog, and one thermos", 3000, idris, here(2), here(1)),
  ]
}

fn growing_close() -> List<Scene> {
  [
    scene(
      5,
      "Learning the channel",
      2800,
      nora,
      here(2),
      here(1),
      notes: "Keep the white cairn under the chapel and you can’t go wrong.",
    ),
    scene(6, "His father’s logbook", 2400, idris, here(1), here(2)),
    scene(7, "In the harbour archive", 5200, nora, here(0), away, notes: "Too much history?"),
    scene(8, "Idris rebuilds the engine", 1900, idris, away, here(0), others: ["Wee Col"]),
    scene(9, "The island council meets", 1900, none, away, away, others: ["Mags", "Wee Col"]),
    scene(10, "A call from head office", 1800, nora, here(-1), away, others: ["Mr. Pryce"]),
  ]
}

fn falling() -> List<Scene> {
  [
    scene(11, "The midsummer dance", 3400, nora, here(2), here(2), others: ["Mags"]),
    scene(12, "She unlocks the lighthouse", 2300, nora, here(1), here(1), setups: [13]),
    scene(13, "Idris gives her the key", 1700, idris, here(1), here(1)),
    scene(14, "Stormbound", 3600, idris, here(2), here(2), notes: "She almost tells him."),
  ]
}

fn rupture() -> List<Scene> {
  [
    scene(15, "He finds the notice", 2700, idris, here(-1), here(-5), setups: [3]),
    scene(16, "Words on the slipway", 2400, nora, here(-4), here(-3)),
    scene(17, "The mainland, in the rain", 2000, nora, here(0), away),
    scene(18, "Mags tells him the truth", 1900, idris, away, here(2), others: ["Mags"]),
  ]
}

fn reunion() -> List<Scene> {
  [
    scene(
      19,
      "The logbook as evidence",
      3100,
      nora,
      here(2),
      here(3),
      others: ["Mr. Pryce"],
      setups: [6],
    ),
    scene(
      20,
      "She takes the helm",
      3300,
      idris,
      here(3),
      here(3),
      setups: [5],
      notes: "White cairn, chapel. He says nothing at all.",
    ),
    scene(21, "A return ticket", 1500, nora, here(2), here(2), setups: [1]),
  ]
}

fn set_aside() -> List<Scene> {
  [
    scene(
      22,
      "Rescuing the seal pup",
      2200,
      idris,
      here(1),
      here(1),
      notes: "Sweet, but where? It might break up the long spell apart.",
    ),
    scene(
      23,
      "Prologue: the wreck of ’98",
      1400,
      none,
      away,
      away,
      notes: "Cut on Jo’s advice. Keep the last line for the logbook.",
    ),
  ]
}

pub fn book() -> Book {
  stages = [
    Stage { name: "Meeting", scenes: meeting() },
    Stage { name: "Growing close", scenes: growing_close() },
    Stage { name: "Falling", scenes: falling() },
    Stage { name: "Rupture", scenes: rupture() },
    Stage { name: "Reunion", scenes: reunion() },
  ]

  Book {
    title: "The Last Ferry to Skerrow",
    first: Person { name: "Nora" },
    second: Person { name: "Idris", opening_trust: -2 },
    board: Board.of(stages, set_aside()) else panic("the sample repeats an id"),
  }
}
