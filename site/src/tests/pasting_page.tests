// "Paste a scene list", from the box to the board.
import random
import test_tabs { BrowserTab, css, open_tab, role, wait }
import ../rules/book { Book }
import ../rules/example_books { book_with_gale, plain_book, small_book }
import ../rules/helpers { tabbed }
import ../rules/scene { Scene }
import ./models/model { drawn_book, has_ann, has_bo }
import ./page_helpers {
  ask_to_delete, card, open_book, open_scene, paste, press_outside, saved, store_book, titles,
}

with test_tabs

fn totals(tab: BrowserTab) -> List<Text> { tab.texts(css(".totals dd")) }

fn lines_of(tab: BrowserTab, section: Str) -> List<Text> { tab.texts(css(".{section} li")) }

// A table's rows, with | between their cells.
fn rows_of(tab: BrowserTab, section: Str) -> List<Text> {
  cells = tab.texts(css(".{section} tbody .text"))
  if cells.is_empty() { return [] }
  cells.chunks(tab.count(css(".{section} thead th"))).map(row => row.join("|"))
}

fn obstacle(tab: BrowserTab) -> Text {
  if tab.is_enabled("Apply") { "none" } else { tab.texts(css("#paste-status"))[0] }
}

test "a board with no scenes offers a paste, and the box has the headings and an example" {
  var book = Book.blank()
  book.first.name = "Wren"
  tab = open_book(book)
  tab.click("Paste a scene list")
  expect tab.is_focused("Your list") and obstacle(tab) == "Preview the list first."
  expect tab.texts(css(".guide dt")).join("|")
    == "Title|Stage|Words|Viewpoint|Appears|Wren trust|Lead B trust|Pays off|Notes"
  expect tab.texts(css(".guide pre"))
    == ["Title Stage Words Viewpoint The ball Meeting 1,200 Wren A letter 800 Lead B"]
  expect tab.name_of(role(:dialog)) == "Paste a scene list"
  tab.type("Your list", tabbed(["Title|Stage", "Dream|Set aside"]))
  tab.click("Preview")
  tab.click("Apply")
  expect titles(tab, "Set aside") == ["Dream"] and not tab.is_visible("Paste a scene list")
}

test "Cancel or Escape changes nothing" {
  tab = open_book()
  paste(tab, ["Title|Words", "Ball|1200", "Storm"])
  expect obstacle(tab) == "none"
  if each(false, true) { tab.click("Cancel") } else { tab.press("escape") }
  expect tab.count(css("dialog")) == 0 and saved(tab) == small_book() and tab.is_disabled("Undo")
  expect tab.is_focused("Your book")
}

test "changing the text takes its preview away" {
  tab = open_book()
  paste(tab, ["Title|Words", "Ball|1200"])
  tab.type("Your list", tabbed(["Title|Words", "Ball|1300"]))
  expect totals(tab).is_empty() and obstacle(tab) == "Preview the list first."
  tab.click("Preview")
  expect totals(tab) == ["5 scenes · 10,000 words", "5 scenes · 10,300 words"]
}

test "mistakes block the whole list, and stay in sight while the text is corrected" {
  lines: List<Text> = [
    "Title|Words|Bo trust|Pays off",
    "Ball|1100",
    "",
    "Letter|1,5",
    "Voyage|1000001|6",
    "|400",
    "ball",
    "Kiss|||Kiss; Duel",
  ]

  tab = open_book()
  paste(tab, lines.map(line => line[..]))
  expect tab.texts(css(".mistakes li")) == [
    "Row 4: Words must be a whole number from 0 to 1,000,000, and not “1,5”.",
    "Row 5: Words must be a whole number from 0 to 1,000,000, and not “1000001”.",
    "Row 5: Bo trust must be a whole number from −5 to +5, and not “6”.",
    "Row 6: The title is blank.",
    "Row 7: The title “ball” is in row 2 too.",
    "Row 8: “Kiss” can’t pay itself off.",
    "Row 8: The setup “Duel” isn’t on the board or in the list.",
  ]

  expect obstacle(tab) == "Correct the mistakes first." and saved(tab) == small_book()
  expect tab.value("Your list") == tabbed(lines.map(line => line[..]))
  tab.type("Your list", tabbed(["Title|Words", "Ball|1100"]))
  expect tab.count(css(".mistakes li")) == 7
  tab.click("Preview")
  expect tab.count(css(".mistakes li")) == 0 and obstacle(tab) == "none"
}

test "a title that two scenes have only blocks a list that uses it" {
  tab = open_book()
  open_scene(tab, 2)
  tab.type("Title", "Ball")
  tab.click("Done")
  paste(tab, ["Title|Words", "Ball|1200"])
  expect tab.texts(css(".mistakes li")) == ["Row 2: The title “Ball” matches 2 scenes."]
  tab.type("Your list", tabbed(["Title|Words", "Vows|2600"]))
  tab.click("Preview")
  tab.click("Apply")
  expect tab.texts(css(".summary")) == ["Ann and Bo · 5 scenes · 10,100 words"]
  tab.click("Undo")
  expect saved(tab)?.board.scene(5)?.words == 2500 and titles(tab, "Meeting") == ["Ball", "Ball"]
}

test "a list fills a new book, and one Undo empties it" {
  tab = open_tab("/")
  tab.click("Start your own book")
  tab.type("Lead A", "Ann")
  tab.type("Lead B", "Bo")
  tab.click("Done")
  blank = saved(tab)
  paste(tab, [
    "Stage|Title|Words|Viewpoint|Appears|Ann trust|Bo trust|Pays off|Status",
    "Meeting|Ball|1,000|Ann|Ann, Bo|+2|-1||done",
    "|Letter|2000|ann|Mags",
    "Courtship|Kiss|1500|Mags|Ann, Bo|3|4|Letter; Vows",
    "Reunion|Vows|2500|Bo||−1|2",
    "Set aside|Dream|9000",
  ])

  expect tab.texts(css(".new-scenes thead th")).join("|")
    == "Scene|Where it goes|Words|Viewpoint|Appears|Ann trust|Bo trust|Pays off|Notes"
  expect rows_of(tab, "new-scenes") == [
    "1. Ball|Meeting, at the top|1,000|Ann|Ann, Bo|+2|−1|—|—",
    "2. Letter|Meeting, after “Ball”|2,000|Ann|Ann, Mags (Bo is absent)|0|0|—|—",
    "3. Kiss|Courtship, at the top|1,500|Someone else|Ann, Bo|+3|+4|Letter; Vows|—",
    "4. Vows|Reunion, at the top|2,500|Bo|Ann, Bo|−1|+2|—|—",
    "Dream (set aside)|Set aside, at the top|9,000|Someone else|Ann, Bo|0|0|—|—",
  ]

  expect lines_of(tab, "new-stages") == ["“Courtship” will be stage 2, just right of “Meeting”."]
  expect lines_of(tab, "remarks") == [
    "The heading “Status” is ignored.",
    "“Mags” isn’t a lead, so that viewpoint is someone else’s.",
    "“Mags” isn’t a lead, so under Appears that’s someone else.",
  ]

  expect lines_of(tab, "new-flags") == ["“Kiss” will come before its setup, “Vows”."]
  expect totals(tab) == ["0 scenes · 0 words", "4 scenes · 7,000 words"] and saved(tab) == blank
  tab.click("Apply")
  expect saved(tab)?.board.stages.map(stage => stage.name).join("|")
    == "Meeting|Courtship|Growing close|Rupture|Reunion"
  expect tab.texts(css(".scene h3")) == ["1 Ball", "2 Letter", "3 Kiss", "4 Vows", "Dream"]
  expect tab.texts(css(".summary")) == ["Ann and Bo · 4 scenes · 7,000 words"]
  expect card(tab, 2)[1..] == ["Ann", "Bo (absent)"] and tab.texts(css(".cast")) == ["With Mags"]
  expect tab.texts(css(".balance dl > div"))[..3] == ["Ann 43%", "Bo 36%", "Others 21%"]
  expect tab.texts(css(".legend li"))[..2] == ["Ann 0 to +4", "Bo 0 to +5"]
  tab.click("Undo")
  expect saved(tab) == blank and tab.count(css(".stage:not(.aside)")) == 4
}

test "new word counts change nothing else, and nothing at all the second time" {
  lines = ["words|TITLE", "3,000|vows", "1200|  BALL", "8000|Dream", "|Kiss"]
  tab = open_book()
  paste(tab, lines)
  expect rows_of(tab, "changes") == [
    "1. Ball|Words|1,000|1,200",
    "5. Vows|Words|2,500|3,000",
    "Dream (set aside)|Words|9,000|8,000",
  ]

  expect totals(tab) == ["5 scenes · 10,000 words", "5 scenes · 10,700 words"]
  expect lines_of(tab, "unmentioned") == ["2. Letter", "3. Voyage"]
  tab.click("Apply")
  var expected = small_book()
  expected.board.change_scene(1, ball => ball.words = 1200)
  expected.board.change_scene(5, vows => vows.words = 3000)
  expected.board.change_scene(6, dream => dream.words = 8000)
  expect saved(tab) == expected
  paste(tab, lines)
  expect obstacle(tab) == "Nothing would change." and rows_of(tab, "changes").is_empty()
}

test "Stage only places new scenes" {
  tab = open_book()
  paste(tab, [
    "Stage|Title|Words", "Reunion|Voyage", "|Storm|800", "Meeting|Picnic|500", "Epilogue|Letter",
  ])
  expect tab.texts(css(".new-scenes td:nth-child(2) .text"))
    == ["Meeting, after “Letter”", "Middle, after “Voyage”"]
  expect lines_of(tab, "new-stages").is_empty()
  tab.click("Apply")
  expect titles(tab, "Meeting") == ["Ball", "Letter", "Picnic"]
  expect titles(tab, "Middle") == ["Voyage", "Storm", "Kiss"]
  expect tab.count(css(".stage:not(.aside)")) == 3
  expect tab.texts(css(".summary")) == ["Ann and Bo · 7 scenes · 11,300 words"]
}

test "notes are added below a scene's own, with their quotes and line breaks" {
  lines = [
    "Title|Notes",
    `Dream|"Keep the ""moon"" line.`,
    `Cut the rest."`,
    "Voyage|Gulls.",
    `"No," she said|A quarrel.`,
  ]

  tab = open_book()
  paste(tab, lines)
  expect rows_of(tab, "changes")
    == [`Dream (set aside)|Notes|Too strange?|Too strange? Keep the "moon" line. Cut the rest.`]
  tab.click("Apply")
  board = saved(tab)?.board else panic("the book was saved")
  expect board.scene(6)?.notes == "Too strange?\n\nKeep the \"moon\" line.\nCut the rest."
  expect board.scene(3) == small_book().board.scene(3)
  expect titles(tab, "Middle") == ["Voyage", `"No," she said`, "Kiss"]
  expect board.scene(7)?.words == 0 and board.scene(7)?.notes == "A quarrel."
  paste(tab, lines)
  expect obstacle(tab) == "Nothing would change."
}

test "links are added, and the flags that they raise don't block the list" {
  tab = open_book()
  paste(tab, ["Title|Pays off", "Ball|kiss; Dream", "Vows|Ball"])
  expect lines_of(tab, "new-flags") == [
    "“Ball” will come before its setup, “Kiss”.",
    "“Ball” will pay off “Dream”, which is set aside.",
  ]

  expect rows_of(tab, "changes")
    == ["1. Ball|Pays off|—|Kiss; Dream", "5. Vows|Pays off|Kiss|Kiss; Ball"]
  tab.click("Apply")
  expect tab.texts(css("[data-scene='1'] .flag"))
    == ["Before its setup, “Kiss”", "Its setup, “Dream”, is set aside"]
  expect tab.texts(css(".findings .unready")) == [
    "Payoff before its setup “Ball” needs “Kiss” first.",
    "Setup is set aside “Ball” needs “Dream”.",
  ]

  expect saved(tab)?.board.scene(5)?.setups == [4, 1]
}

test "the viewpoint, who appears and each lead's trust are shown old and new" {
  tab = open_book()
  paste(tab, ["Title|Viewpoint|Appears|Ann trust|Bo trust", "Kiss|Bo|Vi|0|-5"])
  expect rows_of(tab, "changes") == [
    "4. Kiss|Viewpoint|Someone else|Bo",
    "4. Kiss|Appears|Ann, Bo|Bo, Vi (Ann is absent)",
    "4. Kiss|Ann trust|+3|0",
    "4. Kiss|Bo trust|+4|−5",
  ]
}

test "the preview says that a lead whose name has a comma will be absent" {
  var book = plain_book()
  book.second.name = "James, Duke of Ash"
  tab = open_book(book)
  paste(tab, ["Title|Appears", "Ball|Ann, James, Duke of Ash"])
  expect rows_of(tab, "changes") == [
    "1. Ball|Appears|Ann, James, Duke of Ash|Ann, James, Duke of Ash (James, Duke of Ash is absent)",
  ]

  expect lines_of(tab, "remarks") == [
    "“James” isn’t a lead, so under Appears that’s someone else.",
    "“Duke of Ash” isn’t a lead, so under Appears that’s someone else.",
  ]

  expect obstacle(tab) == "none"
}

test "the preview says that leads who have no names yet will be absent" {
  tab = open_book(Book.blank())
  paste(tab, ["Title|Appears", "Ball|Ann, Bo", "Kiss|Ann, Bo"])
  expect tab.texts(css(".new-scenes td:nth-child(5) .text"))
    == ["Ann, Bo (Lead A and Lead B are absent)", "Ann, Bo (Lead A and Lead B are absent)"]
  expect lines_of(tab, "remarks") == [
    "“Ann” isn’t a lead, so under Appears that’s someone else.",
    "“Bo” isn’t a lead, so under Appears that’s someone else.",
  ]

  expect obstacle(tab) == "none"
}

test "a scene that has nobody in it says so" {
  tab = open_book()
  paste(tab, ["Title|Viewpoint|Appears", "Letter|Mags|,"])
  expect rows_of(tab, "changes")[1]
    == "2. Letter|Appears|Ann (Bo is absent)|Nobody (Ann and Bo are absent)"
}

// Each lead's name as it's saved, and as it's shown.
const couples = [
  [("Ann", "Ann"), ("Bo", "Bo")],
  [("Ann", "Ann"), ("James, Duke of Ash", "James, Duke of Ash")],
  [("", "Lead A"), ("", "Lead B")],
  [("Ann, Bo", "Ann, Bo"), ("Bo", "Bo")],
]

const casts: List<Text> = ["", "Ann", "ann, Bo", "James, Duke of Ash", "Lead B, Bo", "Guest 1, ANN"]

// What a cell under Appears says in brackets, and what it should say of this scene.
fn in_brackets(cell: Str) -> Text { (cell.cut('(').1 else "").replace(")", "") }

fn absence_from(scene: Scene?, leads: [Text]) -> Text {
  found = scene else panic("the preview shows a scene that isn't in the book")
  match (has_ann(found), has_bo(found)) {
    (true, true) => ""
    (false, true) => "{leads[0]} is absent"
    (true, false) => "{leads[1]} is absent"
    (false, false) => "{leads[0]} and {leads[1]} are absent"
  }
}

test "whatever the leads are called, the preview says who is absent, and who isn't a lead" {
  set_time_limit(3m)
  seed = each(0..16)
  couple = couples[seed % couples.size]
  leads: List<Text> = couple.map(names => copy names.1)
  var dice = random.new(u64(seed)), book = drawn_book(seed)
  (book.first.name, book.second.name) = (couple[0].0, couple[1].0)
  var lines: List<Text> = ["Title|Viewpoint|Appears"], strangers = List<Text>()
  for title in ["S1", "S2", "S3", "S4", "S5", "New1", "New2"] {
    cast = casts[dice.below(casts.size)]
    lines.push("{title}|{["", "Mags", leads[1]][dice.below(3)]}|{cast}")
    for name in cast.split(',').list().map(it => it.trim()) {
      if name != "" and not (leads + strangers).any(it => it.equals_no_case_ascii(name)) {
        strangers.push(name)
      }
    }
  }

  tab = open_book(book)
  paste(tab, lines.map(line => line[..]))
  (changes, added) = (rows_of(tab, "changes"), rows_of(tab, "new-scenes"))
  expect lines_of(tab, "remarks").filter(line => line.contains("Appears"))
    == strangers.map(name => "“{name}” isn’t a lead, so under Appears that’s someone else.")
  tab.click("Apply")

  before = Map.of(book.board.all_scenes(), it => (it.title, it))
  after = Map.of(saved(tab)?.board.all_scenes() else [], it => (it.title, it))
  expect added.size == 2 and changes.any(row => row.contains("|Appears|"))
  for row in changes + added {
    cells = row.split('|').list()
    title = cells[0].words().list().first_where(word => after.has(word)) else ""
    if not before.has(title) {
      expect in_brackets(cells[4]) == absence_from(after.get(title), leads)
    } else if cells[1] == "Appears" {
      expect in_brackets(cells[2]) == absence_from(before.get(title), leads)
      expect in_brackets(cells[3]) == absence_from(after.get(title), leads)
    }
  }
}

const straight_list = ["Title|Words|Pays off", "Ann's ball|1200", "Vows||ann's ball"]

fn with_curly_ball() -> Book {
  var book = plain_book()
  book.board.change_scene(1, ball => ball.title = "Ann’s ball")
  book
}

test "a straight apostrophe matches a curly one, and the board keeps its own" {
  tab = open_book(with_curly_ball())
  paste(tab, straight_list)
  tab.click("Apply")
  expect tab.texts(css(".summary")) == ["Ann and Bo · 5 scenes · 10,200 words"]
  expect titles(tab, "Meeting") == ["Ann’s ball", "Letter"]
  expect tab.name_of(css("[data-scene='5'] .mark")) == "Pays off “Kiss”, “Ann’s ball”"
  paste(tab, straight_list)
  expect obstacle(tab) == "Nothing would change."
}

test "a title that two scenes have, but for their apostrophes, is a mistake" {
  var book = with_curly_ball()
  book.board.change_scene(3, voyage => voyage.title = "Ann's ball")
  tab = open_book(book)
  paste(tab, straight_list)
  expect lines_of(tab, "mistakes") == [
    "Row 2: The title “Ann's ball” matches 2 scenes.",
    "Row 3: The setup “ann's ball” matches 2 scenes.",
  ]
}

test "a no-break space matches a plain one, and only a title that's pasted loses it" {
  var book = plain_book()
  book.board.change_scene(1, ball => ball.title = "Mr\u{a0}Darcy")
  tab = open_book(book)
  paste(tab, ["Title|Words", "mr darcy|1200", "St\u{a0}Ives"])
  tab.click("Apply")
  expect tab.texts(css(".summary")) == ["Ann and Bo · 6 scenes · 10,200 words"]
  tab.click("Outline")
  tab.click("Download")
  text = tab.downloads()[0].text()
  expect text.contains("\n### 1. Mr\u{a0}Darcy\n") and text.contains("\n### 2. St Ives\n")
}

const afresh = "The book has changed, so this preview is a fresh one."

fn with_ball_as_dance() -> Book {
  var book = small_book()
  book.board.change_scene(1, ball => ball.title = "Dance")
  book
}

test "nothing is applied until the preview has caught up with another tab" {
  set_time_limit(2m)
  tab = open_book()
  paste(tab, ["Title|Words", "Ball|1200"])
  expect rows_of(tab, "changes") == ["1. Ball|Words|1,000|1,200"]
  if each(true, false) {
    other = open_tab("/")
    open_scene(other, 1)
    other.type("Title", "Dance")
  } else {
    store_book(tab, with_ball_as_dance(), is_heard: false)
    tab.click("Apply")
    expect tab.is_focused(css("#paste-outcome"))
  }

  expect saved(tab) == with_ball_as_dance() and rows_of(tab, "changes").is_empty()
  expect rows_of(tab, "new-scenes")
    == ["3. Ball|Meeting, after “Letter”|1,200|Someone else|Ann, Bo|0|0|—|—"]
  wait(2s)
  expect tab.is_visible(afresh)
  tab.click("Apply")
  expect titles(tab, "Meeting") == ["Dance", "Letter", "Ball"]
  expect tab.texts(css(".summary")) == ["Ann and Bo · 6 scenes · 11,200 words"]
  tab.click("Undo")
  expect saved(tab) == with_ball_as_dance()
}

test "a click that was meant for the old preview doesn't apply the new one" {
  tab = open_book()
  paste(tab, ["Title|Words", "Ball|1200"])
  is_heard = each(true, false)
  store_book(tab, with_ball_as_dance(), is_heard: is_heard)
  if not is_heard { tab.double_click("Apply") }
  expect obstacle(tab) == afresh and saved(tab) == with_ball_as_dance()
}

test "another tab's change can give the list a mistake, or leave it nothing to do" {
  tab = open_book()
  paste(tab, ["Title|Words", "Ball|1200"])
  var theirs = small_book()
  theirs.board.change_scene(2, letter => letter.title = "Ball")
  store_book(tab, theirs)
  wait(2s)
  expect obstacle(tab) == "Correct the mistakes first." and totals(tab).is_empty()
  theirs = small_book()
  theirs.board.change_scene(1, ball => ball.words = 1200)
  store_book(tab, theirs)
  wait(2s)
  expect obstacle(tab) == "{afresh} Nothing would change."
}

test "a deletion that's taken back under the preview is in the next one" {
  tab = open_book()
  ask_to_delete(tab, 3)
  paste(tab, ["Title|Words", "Voyage|10"])
  expect rows_of(tab, "new-scenes").size == 1
  tab.click("Take it back")
  expect obstacle(tab) == afresh and rows_of(tab, "changes") == ["3. Voyage|Words|3,000|10"]
}

test "a list is applied even if it can't be saved, and the author is told" {
  tab = open_book()
  paste(tab, ["Title|Words", "Ball|1200"])
  tab.set_storage_full(true)
  tab.click("Apply")
  expect tab.count(css("dialog")) == 0 and tab.has_text(css("body"), "couldn't be saved")
  expect tab.texts(css(".summary")) == ["Ann and Bo · 5 scenes · 10,200 words"]
}

// Scenes of 1,000 words in seven stages, each of which pays off the one before.
fn long_list(count: Int) -> Text {
  rows = List.filled_by(count, at => {
    setup = if at == 0 { "" } else { "Scene {at}" }
    "Act {at * 7 / count + 1}|Scene {at + 1}|1,000|Lead A|Lead B, Mags|+1|{setup}|{"A note. ".repeat(20)}"
  })

  tabbed(["Stage|Title|Words|Viewpoint|Appears|Lead A trust|Pays off|Notes", rows.join("\n")])
}

test "a draft of 70 scenes is previewed whole, on a laptop or a phone, with Apply in sight" {
  set_time_limit(3m)
  (width, height) = each((1280, 720), (360, 740))
  tab = open_book(Book.blank())
  tab.resize(width, height)
  tab.click("Paste a scene list")
  tab.paste("Your list", long_list(70))
  tab.click("Preview")
  expect tab.count(css(".new-scenes tbody tr")) == 70 and lines_of(tab, "new-stages").size == 7
  expect not tab.overflows_horizontally(css("html, dialog, .scroller"))
  frame = tab.bounding_box(css("dialog"))
  expect tab.bounding_boxes(css(".new-scenes tbody tr:first-child .text"))
    .all(box => box.x + box.width <= frame.x + frame.width)
  for box in [tab.bounding_box(css("#paste-outcome")), tab.bounding_box("Apply")] {
    expect box.y >= 0.0 and box.y + box.height <= F64(height)
  }

  tab.click("Apply")
  expect tab.texts(css(".summary")) == ["Lead A and Lead B · 70 scenes · 70,000 words"]
  expect tab.count(css(".flag")) == 0 and titles(tab, "Act 7").size == 10
}

// Whether the first match can be read whole, with no scrolling.
fn is_in_view(tab: BrowserTab, selector: Str) -> Bool {
  frame = tab.bounding_box(css(".scroller"))
  box = tab.bounding_boxes(css(selector))[0]
  frame.y <= box.y and box.y + box.height <= frame.y + frame.height
}

test "Preview brings the start of the preview, or of the mistakes, into view" {
  set_time_limit(3m)
  (width, height) = each((390, 800), (360, 640), (800, 390), (1280, 720))
  tab = open_book(book_with_gale())
  tab.resize(width, height)
  paste(tab, ["Title|Words|Pays off", "Ball|1200|Kiss"])
  expect totals(tab) == ["5 scenes · 10,000 words", "5 scenes · 10,200 words"]
  expect lines_of(tab, "new-flags") == ["“Ball” will come before its setup, “Kiss”."]
  expect ["#paste-outcome", ".totals", ".new-flags"].all(it => is_in_view(tab, it))
  expect lines_of(tab, "unmentioned").has("4. Kiss") and tab.is_focused(css("#paste-outcome"))

  // A laptop has room for the list too.
  if width == 1280 { expect is_in_view(tab, ".box") }
  tab.type("Your list", tabbed(["Title|Words|Pays off", "Ball|1,5|Kiss"]))
  tab.click("Preview")
  expect lines_of(tab, "mistakes")
    == ["Row 2: Words must be a whole number from 0 to 1,000,000, and not “1,5”."]
  expect is_in_view(tab, "#paste-outcome") and is_in_view(tab, ".mistakes li")
}

test "on a phone, a long preview or a long list of mistakes is shown from its start" {
  set_time_limit(3m)
  (words, start) = each(("1,000", ".totals"), ("1,5", ".mistakes li"))
  tab = open_book(Book.blank())
  tab.resize(390, 800)
  paste(tab, [long_list(70).replace("1,000", words)])
  expect is_in_view(tab, "#paste-outcome") and is_in_view(tab, start)
}

test "a click outside the dialog doesn't lose the text" {
  set_time_limit(2m)
  tab = open_book()
  paste(tab, ["Title", "Storm"])
  press_outside(tab)
  expect tab.value("Your list") == "Title\nStorm"
}
