// What the page tests share. The books that they open are in rules/example_books.tests.
import json
import test_tabs { BoundingBox, BrowserTab, css, open_blank_tab, open_tab }
import ../rules/book { Book }
import ../rules/example_books { small_book }
import ../rules/helpers { tabbed }

// Saves a book as another tab would. A tab that's frozen, or kept for the Back button, doesn't
// hear.
pub fn store_book(tab: BrowserTab, book: Book, is_heard: Bool = true) {
  store_text(tab, json.encode(book), is_heard: is_heard)
}

pub fn store_text(tab: BrowserTab, text: Str, is_heard: Bool = true) {
  tab.store(:unsent, "book", text, is_heard: is_heard)
}

pub fn saved_text(tab: BrowserTab) -> Text? { tab.stored(:unsent, "book") }

pub fn saved(tab: BrowserTab) -> Book? { json.try_decode<Book>(try saved_text(tab)) }

pub fn open_book(book: Book = small_book()) -> BrowserTab {
  tab = open_tab("/")
  store_book(tab, book)
  tab.reload()
  tab
}

pub fn open_on_phone(book: Book, height: Int = 800) -> BrowserTab {
  tab = open_blank_tab()
  tab.add_touch_screen()
  tab.resize(390, height)
  tab.visit("/")
  store_book(tab, book)
  tab.reload()
  tab
}

// Moves a card by the keys, without putting it down.
pub fn carry(tab: BrowserTab, title: Str, keys: [Str]) {
  tab.press_in("Move {title}", "enter")
  for key in keys { tab.press(key) }
}

pub fn move(tab: BrowserTab, title: Str, keys: [Str]) {
  carry(tab, title, keys)
  tab.press("enter")
}

pub fn titles(tab: BrowserTab, column: Str) -> List<Text> {
  tab.texts(css(".stage[aria-label='{column}'] .scene .title"))
}

pub fn column_named(name: Str) -> Text { css(".stage[aria-label='{name}']") }

pub data ShownCard { title: Text, box: BoundingBox }

// A column's cards from the top. A carried card stays where it was in the document, so this goes by
// the screen.
pub fn shown_cards(tab: BrowserTab, column: Str) -> List<ShownCard> {
  (names, boxes) = (tab.texts(css(".scene .title")), tab.bounding_boxes(css(".sortable-row")))
  frame = tab.bounding_box(column_named(column))
  var cards = List.filled_by(names.size, at => ShownCard { title: names[at], box: boxes[at] })
  cards.retain(card => frame.x <= card.box.x < frame.x + frame.width)
  cards.sort_with((a, b) => a.box.y < b.box.y)
  cards
}

// The percentages that place each match on the chart, such as "10 50" for its left and its width.
pub fn places(tab: BrowserTab, selector: Str) -> List<Text> {
  var found = List<Text>()
  for nth in 1..=tab.count(css(selector)) {
    style = tab.attribute(css(":nth-child({nth} of {selector})"), "style") else ""
    numbers = ["left", "top", "width"].filter_map(name => style.cut_text("{name}: ").1)
    found.push(numbers.map(rest => copy rest.cut('%').0).join(" "))
  }

  found
}

pub fn open_scene(tab: BrowserTab, id: Int) { tab.click(css("[data-scene='{id}']")) }

// A card's length and viewpoint, and then each lead's part.
pub fn card(tab: BrowserTab, id: Int) -> List<Text> {
  tab.texts(css("[data-scene='{id}'] :is(.facts, .part)"))
}

pub fn paste(tab: BrowserTab, lines: [Str]) {
  tab.click("Your book")
  tab.click(css("dialog button", text: "Paste a scene list"))
  tab.paste("Your list", tabbed(lines))
  tab.click("Preview")
}

pub fn ask_to_delete(tab: BrowserTab, id: Int) {
  open_scene(tab, id)
  tab.click("Delete scene")
}

pub fn ask_to_empty(tab: BrowserTab) {
  tab.click("Options for Set aside")
  tab.click("Empty Set aside")
}

// The question's title and its detail, or nothing if there's no question.
pub fn question(tab: BrowserTab) -> List<Text> { tab.texts(css("[role=alertdialog] > :is(h2, p)")) }

pub const asked_again = "The book has changed since you were asked."

pub fn press_outside(tab: BrowserTab) {
  tab.point_at(css("dialog"), -40, 20)
  tab.pointer_down()
  tab.pointer_up()
}

// The ways to leave one of the editor's fields.
pub type Exit =
  | done
  | next_scene
  | escape
  | enter
  | tab_key
  | other_field
  | outside
  | enter_in_title

pub fn leave_by(tab: BrowserTab, exit: Exit) {
  match exit {
    :done => tab.click("Done")
    :next_scene => tab.click(if tab.is_enabled("Next scene") { "Next scene" } else { "Done" })
    :escape => tab.press("escape")
    :enter => tab.press("enter")
    :tab_key => tab.press("tab")
    :other_field => tab.click("Words")
    :outside => press_outside(tab)
    :enter_in_title => tab.press_in("Title", "enter")
  }
}
