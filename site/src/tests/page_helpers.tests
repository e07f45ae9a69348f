// What the page tests share. The books that they open are in rules/example_books.tests.
import json
import test_tabs { BrowserTab, css, open_blank_tab, open_tab }
import ../rules/book { Book }
import ../rules/example_books { small_book }
import ../rules/helpers { tabbed }

pub fn open_book(book: Book = small_book()) -> BrowserTab {
  tab = open_tab("/")
  tab.store(:unsent, "book", json.encode(book))
  tab.reload()
  tab
}

pub fn open_on_phone(book: Book, height: Int = 800) -> BrowserTab {
  tab = open_blank_tab()
  tab.add_touch_screen()
  tab.resize(390, height)
  tab.visit("/")
  tab.store(:unsent, "book", json.encode(book))
  tab.reload()
  tab
}

pub fn saved(tab: BrowserTab) -> Book? { json.try_decode<Book>(try tab.stored(:unsent, "book")) }

// Moves a card by the keys, without putting it down.
pub fn carry(tab: BrowserTab, title: Str, keys: [Str]) {
  tab.press_in("Move {title}", "enter")
  for key in keys { tab.press(key) }
}

pub fn move(tab: BrowserTab, title: Str, keys: [Str]) {
  carry(tab, title, keys)
  tab.press("enter")
}

pub fn titles(tab: BrowserTab, column: Str) -> List<Text> {
  tab.texts(css(".stage[aria-label='{column}'] .scene .title"))
}

// The percentages that place each match on the chart, such as "10 50" for its left and its width.
pub fn places(tab: BrowserTab, selector: Str) -> List<Text> {
  var found = List<Text>()
  for nth in 1..=tab.count(css(selector)) {
    style = tab.attribute(css(":nth-child({nth} of {selector})"), "style") else ""
    numbers = ["left", "top", "width"].filter_map(name => style.cut_text("{name}: ").1)
    found.push(numbers.map(rest => copy rest.cut('%').0).join(" "))
  }

  found
}

pub fn open_scene(tab: BrowserTab, id: Int) { tab.click(css("[data-scene='{id}']")) }

// A card's length and viewpoint, and then each lead's part.
pub fn card(tab: BrowserTab, id: Int) -> List<Text> {
  tab.texts(css("[data-scene='{id}'] :is(.facts, .part)"))
}

pub fn paste(tab: BrowserTab, lines: [Str]) {
  tab.click("Your book")
  tab.click(css("dialog button", text: "Paste a scene list"))
  tab.paste("Your list", tabbed(lines))
  tab.click("Preview")
}

// The question's title and its detail, or nothing if there's no question.
pub fn question(tab: BrowserTab) -> List<Text> { tab.texts(css("[role=alertdialog] > :is(h2, p)")) }
