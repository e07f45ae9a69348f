import test_tabs { css }
import ../rules/book { Book }
import ../rules/example_books { small_book }
import ./page_helpers { move, open_book, places }

with test_tabs

test "long stretches are listed, and their cards are marked" {
  tab = open_book()
  expect tab.texts(css(".findings li")) == [
    "Apart for 5,000 words Scenes 2 to 3, from “Letter”.",
    "Nothing shifts for 5,000 words Scenes 2 to 3, from “Letter”.",
  ]
  expect tab.texts(css(".scene:has(.lull-apart):has(.lull-still) .title")) == ["Letter", "Voyage"]
  expect tab.count(css(".scene .lull")) == 4
  expect tab.texts(css(".findings .badge")) == ["2"] and tab.count(css(".all-clear")) == 0
}

test "one long scene is a stretch, and the two kinds of lull are told apart" {
  var book = Book { ..small_book(), long_stretch: 3000 }
  book.board.change_scene(2, letter => letter.first.shift = 1)
  tab = open_book(book)
  expect tab.texts(css(".findings li")) == [
    "Apart for 5,000 words Scenes 2 to 3, from “Letter”.",
    "Nothing shifts for 3,000 words Scene 3, “Voyage”.",
  ]
  expect places(tab, ".band") == ["10 50", "30 30"]
}

test "a stretch that's one word short of the limit isn't reported" {
  tab = open_book(Book { ..small_book(), long_stretch: 5001 })
  expect tab.texts(css(".all-clear"))
    == ["No payoff comes before its setup, and no lull lasts 5,001 words."]
}

test "both kinds of lull go by the author's length, even one that's longer than usual" {
  var book = small_book()
  book.board.change_scene(3, voyage => voyage.words = 6000)
  tab = open_book(book)
  tab.click("Your book")
  tab.type("Length of a long stretch", "8000")
  expect tab.texts(css(".findings strong"))
    == ["Apart for 8,000 words", "Nothing shifts for 8,000 words"]
  tab.type("Length of a long stretch", "8500")
  expect tab.count(css(".findings li, .band, .scene .lull")) == 0
  expect tab.texts(css(".all-clear"))
    == ["No payoff comes before its setup, and no lull lasts 8,500 words."]
}

test "payoffs that aren't set up are listed, and each leads to its card" {
  tab = open_book()
  move(tab, "Vows", ["left"])
  move(tab, "Letter", ["right", "right", "right"])
  expect tab.texts(css(".findings li")) == [
    "Payoff before its setup “Vows” needs “Kiss” first.",
    "Setup is set aside “Kiss” needs “Letter”.",
  ]
  expect tab.texts(css(".findings .badge")) == ["2"]
  tab.click(css(".findings li:first-child button"))
  expect tab.is_focused(css("#scene-5"))
}

test "the shares are of the words in the book, and leave out what's set aside" {
  tab = open_book()
  expect tab.texts(css(".balance .told div")) == ["Ann 30%", "Bo 55%", "Others 15%"]
  expect tab.texts(css(".balance .present div")) == ["Ann 70%", "Bo 80%", "Together 50%"]
  expect places(tab, ".told .tone-second i") == ["55"]
  expect tab.name_of(css(".stage[aria-label='Middle'] .split-bar"))
    == "Viewpoint: Ann 0%, Bo 67%, others 33%"
  expect places(tab, ".stage[aria-label='Middle'] .split-bar i") == ["0", "67", "33"]
}

test "a book with no scenes has no shares" {
  tab = open_book(Book.blank())
  expect tab.texts(css(".balance .told div")) == ["Lead A 0%", "Lead B 0%", "Others 0%"]
}
