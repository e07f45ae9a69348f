import test_tabs { css, role }
import ../rules/example_books { small_book }
import ../rules/scene { Scene }
import ./page_helpers { ask_to_delete, card, move, open_book, open_scene, titles }

with test_tabs

test "a new scene is written, counted and kept" {
  tab = open_book()
  tab.click("Add a scene to Meeting")
  expect tab.is_focused("Title") and tab.is_visible("Scene 3 of 6")
  tab.type("Title", "Picnic")
  expect tab.is_focused("Title")
  tab.type("Words", "750")
  tab.click(css(".segmented button", text: "Bo"))
  tab.click("Ann appears")
  tab.type("Change in Bo’s trust", "-3")
  tab.type("Notes", "Wasps.")
  tab.click("Done")
  tab.reload()
  expect titles(tab, "Meeting") == ["Ball", "Letter", "Picnic"]
  expect card(tab, 7) == ["750 words · Bo’s view", "Ann (absent)", "Bo −3"]
  expect tab.texts(css(".summary")) == ["Ann and Bo · 6 scenes · 10,750 words"]
  open_scene(tab, 7)
  expect tab.value("Notes") == "Wasps."
}

test "the lead who has the viewpoint can't be left out of the scene" {
  tab = open_book()
  open_scene(tab, 2)
  expect not tab.is_checked("Bo appears")
  tab.click(css(".segmented button", text: "Bo"))
  expect tab.is_checked("Bo appears") and tab.is_disabled("Bo appears")
  expect tab.is_enabled("Ann appears")
}

test "Escape keeps what was typed, and Undo takes back a field at a time" {
  tab = open_book()
  open_scene(tab, 1)
  tab.type("Title", "Masquerade")
  tab.type("Words", "1234")
  tab.press("escape")
  expect tab.count(role(:dialog)) == 0 and card(tab, 1)[0] == "1,234 words · Ann’s view"
  tab.click("Undo")
  expect card(tab, 1)[0] == "1,000 words · Ann’s view" and titles(tab, "Meeting")[0] == "Masquerade"
  tab.click("Undo")
  expect titles(tab, "Meeting")[0] == "Ball" and tab.is_disabled("Undo")
}

test "a length that isn't one leaves the old length" {
  typed = each("12x", "-5", "5000000", "")
  tab = open_book()
  open_scene(tab, 1)
  tab.type("Words", typed)
  expect tab.value("Words") == typed
  tab.press("escape")
  expect card(tab, 1)[0] == "1,000 words · Ann’s view"
}

test "the arrows step through the reading order, with each scene's own fields" {
  tab = open_book()
  open_scene(tab, 1)
  expect tab.is_disabled("Previous scene")
  tab.click("Next scene")
  tab.click("Next scene")
  expect [tab.value("Title"), tab.value("Words"), tab.value("Notes")]
    == ["Voyage", "3000", "Gulls."]
  tab.click("Previous scene")
  expect tab.value("Title") == "Letter"
}

test "a scene that's set aside counts for nothing, and comes back with its notes" {
  tab = open_book()
  open_scene(tab, 3)
  tab.type("Stage", "Set aside")
  expect tab.is_visible("A scene set aside")
  tab.click("Done")
  expect tab.texts(css(".summary")) == ["Ann and Bo · 4 scenes · 7,000 words"]
  expect tab.count(css(".band")) == 0
  tab.reload()
  open_scene(tab, 3)
  tab.type("Stage", "Reunion")
  expect tab.value("Notes") == "Gulls." and titles(tab, "Reunion") == ["Vows", "Voyage"]
}

test "a deleted scene can be taken back, along with its links" {
  tab = open_book()
  ask_to_delete(tab, 4)
  tab.click("Delete it")
  expect titles(tab, "Middle") == ["Voyage"] and tab.count(css(".flag")) == 0
  tab.click("Take it back")
  move(tab, "Vows", ["left"])
  expect tab.texts(css(".flag")) == ["Before its setup, “Kiss”"]
}

test "the offer to take back a deletion goes once something else has changed" {
  tab = open_book()
  ask_to_delete(tab, 4)
  tab.click("Delete it")
  expect tab.is_visible("Take it back")
  tab.click("Add a scene to Middle")
  expect not tab.is_visible("Take it back")
}

test "a click on a card places a lifted scene, and otherwise opens the card" {
  tab = open_book()
  tab.click("Move Ball")
  open_scene(tab, 3)
  expect tab.count(role(:dialog)) == 0 and titles(tab, "Middle") == ["Ball", "Voyage", "Kiss"]
  tab.press_in(css("#scene-3"), "enter")
  expect tab.value("Title") == "Voyage"
}

test "a click on the chart opens the scene under it" {
  tab = open_book()
  tab.click(css(".slice:nth-child(4)"))
  expect tab.value("Title") == "Kiss"
}

test "a double click on a card leaves its editor open" {
  tab = open_book()
  tab.point_at(css("[data-scene='1']"), 80.0, 12.0)
  tab.double_click(css("[data-scene='1']"))
  expect tab.value("Title") == "Ball"
}

test "a backup that was edited by hand, with repeats and a huge id, can still be worked on" {
  var book = small_book()
  book.board.add(
    Scene { id: Int.max_value(), title: "Odd", others: ["Vi", "Vi"], setups: [2, 2, 99] },
    2,
  )
  tab = open_book(book)
  open_scene(tab, Int.max_value())
  expect tab.texts(css(".chip")).size == 2
  tab.click("Done")
  tab.click("Add a scene to Reunion")
  expect titles(tab, "Reunion") == ["Vows", "Odd", "Untitled scene"]
}

test "a new scene doesn't become the setup of a link that was left dangling" {
  var book = small_book()
  book.board.delete(6)
  book.board.change_scene(1, ball => ball.setups = [6])
  tab = open_book(book)
  tab.click("Add a scene to Reunion")
  tab.click("Done")
  expect titles(tab, "Reunion") == ["Vows", "Untitled scene"]
  expect tab.texts(css(".flag")).is_empty()
}
