import json
import test_tabs { css, open_tab, role }
import ../rules/example_books { small_book }
import ./page_helpers { card, move, open_book, saved_text, store_text, titles }

with test_tabs

test "a first visit leads to a blank book with leads of the author's own" {
  tab = open_tab("/")
  tab.click("Start your own book")
  tab.type("Title", "Thaw")
  tab.type("Lead A", "Wren")
  tab.type("Lead B", "Sol")
  tab.click("Done")
  tab.reload()
  expect tab.texts(css("h1, .summary")) == ["Thaw", "Wren and Sol · 0 scenes · 0 words"]
  expect tab.count(css(".notice")) == 0 and tab.value("Name of stage 3") == "Rupture"
}

test "the sample's advice really does mend its middle" {
  tab = open_tab("/")
  expect tab.count(css(".band")) == 2
  move(tab, "Rescuing the seal pup", ["left", "left", "left", "left", "down", "down", "down"])
  expect tab.texts(css("[data-scene='22'] h3")) == ["8 Rescuing the seal pup"]
  expect tab.count(css(".band")) == 0
}

test "a lead's name, their opening trust and the length of a long stretch all take effect" {
  tab = open_book()
  tab.click("Your book")
  tab.type("Lead B", "Bertie")
  tab.type("Bertie’s opening trust", "-7")
  tab.type("Length of a long stretch", "5500")
  tab.click("Done")
  expect tab.texts(css(".legend li"))[..2] == ["Ann +1 to +5", "Bertie −7 to −2"]
  expect card(tab, 5)[0] == "2,500 words · Bertie’s view" and tab.count(css(".band")) == 0
}

test "a backup brings the whole book to another browser" {
  tab = open_book()
  tab.click("Your book")
  tab.click("Download a backup")
  other = open_tab("/", browser: "laptop")
  other.add_file("Small.json", "application/json", tab.downloads()[0].body)
  other.click("Your book")
  other.type(css("input[type=file]"), "Small.json")
  expect other.is_visible("Opened “Small”.") and titles(other, "Set aside") == ["Dream"]
  expect saved_text(other) == saved_text(tab)
}

test "a file that isn't a backup changes nothing" {
  tab = open_book()
  tab.add_file("notes.json", "application/json", `{"title": "Shopping"}`.bytes)
  tab.click("Your book")
  tab.type(css("input[type=file]"), "notes.json")
  expect tab.has_text(css(".toast"), "isn’t a backup") and tab.texts(css("h1")) == ["Small"]
}

test "a book is only replaced once the author agrees, and Undo brings it back" {
  tab = open_book()
  tab.click("Your book")
  tab.click("Start a new book")
  tab.click("Cancel")
  expect tab.texts(css("h1")) == ["Small"]
  tab.click("Start a new book")
  tab.click("Replace it")
  tab.click("Done")
  expect tab.count(css(".scene")) == 0
  tab.click("Undo")
  expect tab.count(css(".scene")) == 6
}

test "a saved book that can't be read is offered for download" {
  tab = open_tab("/")
  store_text(tab, `{"title": "Cut sh`)
  tab.reload()
  expect tab.has_text(role(:alert), "can’t be read")
  tab.click("Download what was saved")
  expect tab.downloads()[0].text() == `{"title": "Cut sh`
}

test "a saved book that can't be read can still be downloaded once another has replaced it" {
  tab = open_tab("/")
  store_text(tab, `{"title": "Cut sh`)
  tab.reload()
  tab.click("Your book")
  tab.click("Start a new book")
  tab.click("Download the book that couldn’t be read")
  expect tab.downloads()[0].text() == `{"title": "Cut sh`
}

test "the author is told if a change can't be saved" {
  tab = open_book()
  tab.set_storage_full(true)
  tab.click("Add a scene to Meeting")
  expect tab.has_text(css("body"), "couldn't be saved")
}

test "changes that can't be saved still add up, and can be undone" {
  tab = open_book()
  tab.set_storage_full(true)
  tab.click("Add a scene to Meeting")
  tab.type("Title", "Picnic")
  tab.click("Done")
  expect titles(tab, "Meeting") == ["Ball", "Letter", "Picnic"]
  tab.click("Undo")
  expect titles(tab, "Meeting") == ["Ball", "Letter", "Untitled scene"]
}

test "the browser asks before it drops changes that couldn't be saved, and only then" {
  is_saved_later = each(false, true)
  tab = open_book()
  tab.set_storage_full(true)
  move(tab, "Ball", ["down"])
  tab.click("Dismiss")
  if is_saved_later {
    tab.set_storage_full(false)
    move(tab, "Voyage", ["down"])
  }

  tab.reload()
  expect tab.browser_messages().has("Leave site?") == not is_saved_later
}

test "whatever is saved over a book that can't be read, and however often, its text is on offer" {
  set_time_limit(3m)
  offer = "Download the book that couldn’t be read"
  tab = open_book()
  tab.click("Your book")
  expect not tab.is_visible(offer)
  tab.click("Done")

  // Each visit finds another text, such as a later version of the page might have left.
  visits: List<List<Text>> = [
    ["Your book", "Start a new book", "Done"],
    ["Add a scene to Meeting", "Delete scene"],
    ["Options for Meeting", "Move right", "Undo"],
  ]
  var texts = List<Text>()
  for visit, steps in visits {
    text = json.encode(small_book()).replace(`"words":1000`, "\"words\":\"draft {visit}\"")
    texts.push(text)
    store_text(tab, text)
    tab.reload()
    for step in steps { tab.click(step) }
    tab.reload()
    tab.click("Your book")
    earlier = tab.downloads().size
    tab.click(offer)
    expect tab.downloads()[earlier..].map(file => file.text()) == texts
    tab.click("Done")
  }
}
