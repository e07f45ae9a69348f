import ./example_books { small_book }
import ./helpers { tabbed }

fn read(lines: [Str], book: Book = small_book()) -> SceneList {
  SceneList.read(tabbed(lines), book)
}

fn mistakes(lines: [Str], book: Book = small_book()) -> List<Text> {
  _ = read(lines, book) catch e { return e.all.map(it => "{it.row}: {it.reason}") }
  []
}

test "a row is matched to its scene, and its cells are read" {
  list = read([
    "Notes|Pays off|Bo trust|Ann trust|Appears|Viewpoint|Words|Title|Stage|Status",
    "Fog.|storm;;Ball; ball|−2|+1|bo,, Mags ,mags|ANN|1,200| dream|Nowhere|done",
    "|||||Mags||Storm|set  aside",
  ])

  update = Update {
    words: 1200,
    teller: Teller.lead(:first),
    cast: Cast { leads: [:second], others: ["Mags"] },
    first_shift: 1,
    second_shift: -2,
    setups: [7, 1],
    notes: "Fog.",
  }

  expect list.rows == [
    Listed { id: 6, title: "dream", update },
    Listed {
      id: 7,
      title: "Storm",
      destination: :aside,
      update: Update { teller: Teller.someone_else },
    },
  ]

  expect list.ignored_headings == ["Status"] and list.other_viewpoints == ["Mags"]
  expect list.other_people == ["Mags"]
}

test "a new scene doesn't get an id that a scene has, or still links to" {
  var book = small_book()
  book.board.add(Scene { id: 9, title: "Gale", setups: [10] }, none)
  expect read(["Title", "A", "B", "C"], book).rows.map(row => row.id) == [8, 11, 12]
}

test "people keep the spelling that the book has, and the same people keep their order" {
  var book = small_book()
  book.board.change_scene(1, ball => ball.others = ["Aunt Vi", "Mags"])
  book.board.change_scene(2, letter => letter.others = ["MAGS"])
  list = read(["Title|Appears", "Ball|mags, aunt  vi", "Letter|Jo, mags", "Kiss|mags, JO"], book)
  expect list.rows.map(row => (row.update.cast?.others else []).join("/"))
    == ["Aunt Vi/Mags", "Jo/MAGS", "Mags/Jo"]
}

test "every mistake is found, with the spreadsheet's row number" {
  expect mistakes([
    "Title|Words|Bo trust|Pays off",
    "Ball|1100",
    "",
    "Letter|1,5",
    "Voyage|1000001|6",
    "|400",
    "ball",
    "Kiss|||Kiss; Duel",
  ])
    == [
      "4: Words must be a whole number from 0 to 1,000,000, and not “1,5”.",
      "5: Words must be a whole number from 0 to 1,000,000, and not “1000001”.",
      "5: Bo trust must be a whole number from −5 to +5, and not “6”.",
      "6: The title is blank.",
      "7: The title “ball” is in row 2 too.",
      "8: “Kiss” can’t pay itself off.",
      "8: The setup “Duel” isn’t on the board or in the list.",
    ]
}

test "a mistake in the headings or a title doesn't hide those in the cells" {
  expect mistakes([""]) == ["1: There’s no Title heading."]
  expect mistakes(["", "Name|Ann trust|Pays off|ann trust", "A|x|B|9"]) == [
    "2: The heading “Ann trust” is there twice.",
    "2: There’s no Title heading.",
    "3: Ann trust must be a whole number from −5 to +5, and not “x”.",
    "3: Ann trust must be a whole number from −5 to +5, and not “9”.",
  ]

  expect mistakes(["Title|Pays off", "\"Two", "lines\"", "|Duel", "two lines"]) == [
    "3: The title is blank.",
    "3: The setup “Duel” isn’t on the board or in the list.",
    "4: The title “two lines” is in row 2 too.",
  ]
}

test "a title or a name that matches several is a mistake, but only where it's needed" {
  var book = small_book()
  book.board.change_scene(6, dream => dream.title = "ball ")
  book.board.rename_stage(1, "MEETING")
  book.board.rename_stage(2, "Set aside")
  book.second.name = "ann"
  top = "Title|Stage|Pays off|Viewpoint|Appears"
  expect mistakes([top, "Kiss|Meeting|Vows|Mags|Mags", "Storm"], book).is_empty()
  expect mistakes([top, "Ball", "Storm|Meeting|Ball|Ann|Vi, Ann", "Gale|Set aside"], book) == [
    "2: The title “Ball” matches 2 scenes.",
    "3: The stage “Meeting” matches 2 columns.",
    "3: The setup “Ball” matches 2 scenes.",
    "3: “Ann”, under Viewpoint, matches both leads.",
    "3: “Ann”, under Appears, matches both leads.",
    "4: The stage “Set aside” matches 2 columns.",
  ]
}

test "a title that's repeated with other quotes is a mistake" {
  expect mistakes(["Title", "Bo’s storm", "Bo's storm"])
    == ["3: The title “Bo's storm” is in row 2 too."]
}

test "a cell that's wholly in straight double quotes loses them, unless they're doubled inside" {
  var book = small_book()
  book.board.change_scene(5, vows => vows.title = "“I do”")
  expect read(["Title", `"I do"`, `"""I do"""`], book).rows.map(row => (row.id, row.title))
    == [(7, "I do"), (5, `"I do"`)]
}
