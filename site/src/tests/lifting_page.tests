import test_tabs { BrowserTab, css }
import ../rules/board { Place }
import ../rules/example_books { small_book, tangled_book }
import ./page_helpers { carry, move, open_book, places, titles }

with test_tabs

// What the gap above a card says, or with `is_below` the gap under a column's last.
fn gap(tab: BrowserTab, scene: Int, is_below: Bool = false) -> Text {
  below = if is_below { ".below " } else { "" }
  tab.name_of(css("[data-scene='{scene}'] ~ {below}.gap"))
}

test "a lifted scene is offered the gaps between its setup and its payoff" {
  tab = open_book()
  expect tab.count(css(".gap")) == 0
  carry(tab, "Kiss", [])
  expect [gap(tab, 1), gap(tab, 2)] == ["Before its setup", "Before its setup"]
  expect [gap(tab, 2, is_below: true), gap(tab, 3), gap(tab, 3, is_below: true), gap(tab, 5)].all(
    it => it == "Fits here"
  )
  expect gap(tab, 5, is_below: true) == "After its payoff"
  expect tab.texts(css("[data-scene='2'] ~ .limit")) == ["Its setup"]
  expect tab.texts(css("[data-scene='5'] ~ .limit")) == ["Its payoff"]
  expect tab.texts(css(".advice")) == ["“Kiss” can go between “Letter” and “Vows”."]
  tab.press("escape")
  expect tab.count(css(".gap, .tag")) == 0
}

test "the carried card gives a verdict on each place that it passes" {
  tab = open_book()
  carry(tab, "Kiss", [])
  expect tab.texts(css(".verdict")) == ["Fits here"]
  tab.press("left")
  expect tab.texts(css(".verdict")) == ["Before its setup"]
  for key in ["right", "right", "down"] { tab.press(key) }
  expect tab.texts(css(".verdict")) == ["After its payoff"]
  tab.press("right")
  expect tab.texts(css(".verdict")) == ["Won’t count"]
}

test "an empty stage is offered too" {
  var book = small_book()
  book.board.add_stage(3)
  tab = open_book(book)
  carry(tab, "Kiss", [])
  expect tab.name_of(css(".stage[aria-label='Untitled stage'] .gap")) == "After its payoff"
}

test "a scene whose payoff precedes its setup fits nowhere" {
  tab = open_book()
  move(tab, "Vows", ["left", "left"])
  carry(tab, "Kiss", [])
  expect tab.count(css(".gap[data-fit='fits']")) == 0
  expect tab.texts(css(".advice"))
    == ["“Kiss” fits nowhere: it has to follow “Letter” but precede “Vows”."]
}

test "the figures follow a carried scene, but nothing is saved until it's put down" {
  tab = open_book()
  carry(tab, "Dream", ["left"])
  expect tab.texts(css(".summary")) == ["Ann and Bo · 6 scenes · 19,000 words"]
  expect places(tab, ".dot.tone-first").size == 7
  tab.reload()
  expect titles(tab, "Set aside") == ["Dream"]
  expect tab.texts(css(".summary")) == ["Ann and Bo · 5 scenes · 10,000 words"]
}

test "a touch that's interrupted puts the card back" {
  tab = open_book()
  tab.finger_down("Move Ball", 10.0, 20.0)
  tab.finger_move(css("[data-scene='4']"), 60.0, 60.0)
  expect tab.texts(css("[data-scene='1'] h3")) == ["3 Ball"]
  tab.cancel_touch()
  expect tab.texts(css("[data-scene='1'] h3")) == ["1 Ball"]
  expect titles(tab, "Meeting") == ["Ball", "Letter"] and tab.count(css(".gap")) == 0
}

test "the advice names whichever limits the scene has" {
  tab = open_book()
  for (title, advice) in [
    ("Ball", "“Ball” can go anywhere."),
    ("Letter", "“Letter” can go anywhere before “Kiss”."),
    ("Vows", "“Vows” can go anywhere after “Kiss”."),
  ] {
    carry(tab, title, [])
    expect tab.texts(css(".advice")) == [advice]
    tab.press("escape")
  }

  move(tab, "Kiss", ["right", "right"])
  carry(tab, "Vows", [])
  expect tab.texts(css(".advice")) == ["“Vows” can go anywhere. One of its setups is set aside."]
}

test "a setup that's set aside rules out no gap, and its payoff is flagged wherever it lands" {
  var book = small_book()
  book.board.change_scene(1, ball => ball.setups = [6])
  tab = open_book(book)
  carry(tab, "Ball", ["right", "right"])
  expect tab.count(css(".gap[data-fit]")) == 7 and tab.count(css(".gap[data-fit='fits']")) == 7
  expect tab.texts(css(".verdict")) == ["Fits here"]
  tab.press("enter")
  expect titles(tab, "Reunion").has("Ball")
  expect tab.texts(css(".flag")) == ["Its setup, “Dream”, is set aside"]
}

test "a gap can be both before a setup and after a payoff" {
  tab = open_book(tangled_book())
  carry(tab, "Voyage", [])
  expect gap(tab, 1) == "Before its setup" and gap(tab, 5) == "Too early and too late"
  expect gap(tab, 5, is_below: true) == "After its payoff"
}

test "the advice names the last of several setups, and notices any that's set aside" {
  var book = tangled_book()
  book.board.change_scene(2, letter => letter.setups = [7, 3, 1])
  tab = open_book(book)
  carry(tab, "Letter", [])
  expect tab.texts(css(".advice"))
    == ["“Letter” can go between “Voyage” and “Kiss”. One of its setups is set aside."]
}

test "the verdict is right at each row of a long column" {
  var book = small_book()
  for id in [3, 4, 5, 6] { book.board.move(id, Place { stage: 0, row: 9 }) }
  tab = open_book(book)
  carry(tab, "Kiss", ["up", "up", "up"])
  (early, fits, late) = ("Before its setup", "Fits here", "After its payoff")
  for verdict in [early, early, fits, fits, late, late] {
    expect tab.texts(css(".verdict")) == [verdict]
    tab.press("down")
  }
}
