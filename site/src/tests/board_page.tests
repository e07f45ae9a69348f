import test_tabs { css, open_tab }
import ../rules/board { Board }
import ../rules/book { Book }
import ../rules/example_books { plain_book }
import ../rules/scene { Scene }
import ../rules/stage { Stage }
import ./page_helpers { card, carry, move, open_book, paste, titles }

with test_tabs

test "a first visit shows the sample book" {
  tab = open_tab("/")
  expect tab.texts(css(".summary")) == ["Nora and Idris · 21 scenes · 53,500 words"]
}

test "cards are numbered down and then across, and what's set aside isn't counted" {
  tab = open_book()
  expect tab.texts(css(".scene h3"))
    == ["1 Ball", "2 Letter", "3 Voyage", "4 Kiss", "5 Vows", "Dream"]
  expect tab.texts(css(".summary")) == ["Ann and Bo · 5 scenes · 10,000 words"]
  expect tab.texts(css(".stage:not(.aside) .tally"))
    == ["2 scenes · 3,000 words", "2 scenes · 4,500 words", "1 scene · 2,500 words"]
}

test "one scene and one word are singular in the toolbar, the columns and a preview" {
  ball = Scene { id: 1, title: "Ball", words: 1 }
  stages = [Stage { name: "Meeting", scenes: [ball] }, Stage { name: "Middle" }]
  tab = open_book(Book { ..plain_book(), board: Board.of(stages, []) else panic("an id repeats") })
  expect tab.texts(css(".summary")) == ["Ann and Bo · 1 scene · 1 word"]
  expect tab.texts(css(".stage:not(.aside) .tally")) == ["1 scene · 1 word", "0 scenes · 0 words"]
  paste(tab, ["Title|Words", "Storm|1"])
  expect tab.texts(css(".totals dd")) == ["1 scene · 1 word", "2 scenes · 2 words"]
}

test "a card gives its length, its viewpoint and each lead's part" {
  tab = open_book()
  expect card(tab, 1) == ["1,000 words · Ann’s view", "Ann +2", "Bo −1"]
  expect card(tab, 3) == ["3,000 words · Bo’s view", "Ann (absent)", "Bo"]
}

test "the tip on a card's notes has their first 240 bytes" {
  var book = plain_book()
  for (id, notes) in [(1, "a".repeat(240)), (2, "a".repeat(241)), (3, "\u{e9}".repeat(121))] {
    book.board.change_scene(id, scene => scene.notes = copy notes)
  }

  tab = open_book(book)
  for (id, tip) in [
    (1, "a".repeat(240)),
    (2, "a".repeat(240) + "…"),
    (3, "\u{e9}".repeat(120) + "…"),
  ] {
    expect tab.attribute(css("[data-scene='{id}'] [aria-label='Has notes']"), "data-tip") == tip
  }
}

test "a dragged card stays where it's dropped, after a reload too" {
  tab = open_book()
  tab.point_at(css("[data-scene='1']"), 80.0, 10.0)
  tab.pointer_down()
  tab.point_at(css(".stage[aria-label='Reunion'] .cards"), 80.0, 300.0)
  tab.pointer_up()
  tab.reload()
  expect titles(tab, "Meeting") == ["Letter"] and titles(tab, "Reunion") == ["Vows", "Ball"]
}

test "a payoff is flagged for as long as it precedes its setup" {
  tab = open_book()
  expect tab.count(css(".flag")) == 0
  move(tab, "Vows", ["left"])
  expect tab.texts(css(".flag")) == ["Before its setup, “Kiss”"]
  expect tab.count(css("[data-scene='5'] .flag")) == 1
  move(tab, "Kiss", ["up", "up"])
  expect tab.count(css(".flag")) == 0
}

test "setting a setup aside flags its payoff" {
  tab = open_book()
  move(tab, "Kiss", ["right", "right"])
  expect titles(tab, "Set aside").has("Kiss")
  expect tab.texts(css(".flag")) == ["Its setup, “Kiss”, is set aside"]
}

test "a move is undone and redone, and one that's abandoned leaves nothing to undo" {
  tab = open_book()
  carry(tab, "Ball", ["down"])
  tab.press("escape")
  expect titles(tab, "Meeting") == ["Ball", "Letter"] and tab.is_disabled("Undo")
  move(tab, "Ball", ["down"])
  tab.click("Undo")
  expect titles(tab, "Meeting") == ["Ball", "Letter"]
  tab.click("Redo")
  expect titles(tab, "Meeting") == ["Letter", "Ball"] and tab.is_disabled("Redo")
}
