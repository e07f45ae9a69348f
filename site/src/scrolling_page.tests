// Scrolling never changes the book, and a finger can still work a slider.
import test_tabs { BrowserTab, css }
import ./page_helpers { open_on_phone, plain_book, saved }

with test_tabs

const ann_slider = "Change in Ann’s trust"

// Puts a finger down this share of the way across a control.
fn touch(tab: BrowserTab, control: Str, share: F64) {
  box = tab.bounding_box(control)
  tab.finger_down(control, box.width * share, box.height / 2.0)
}

fn swipe(tab: BrowserTab, control: Str, share: F64, right: F64, down: F64) {
  box = tab.bounding_box(control)
  touch(tab, control, share)
  tab.finger_move(control, box.width * share + right, box.height / 2.0 + down)
  tab.finger_up()
}

fn shifts_of_letter(tab: BrowserTab) -> List<Int> {
  letter = saved(tab)?.board.scene(2) else panic("Letter was saved")
  [Int(letter.first.shift), Int(letter.second.shift)]
}

test "a swipe from a trust slider scrolls the editor and changes nothing, but a tap sets it" {
  set_time_limit(2m)
  tab = open_on_phone(plain_book())
  tab.tap(css("[data-scene='2']"))
  top = tab.bounding_box(ann_slider).y
  swipe(tab, ann_slider, 0.86, 0.0, -150.0)
  expect tab.bounding_box(ann_slider).y < top
  expect tab.texts(css(".lead-fields b")) == ["0", "0"] and tab.value(ann_slider) == "0"
  tab.tap("Done")
  expect tab.is_disabled("Undo")
  tab.reload()
  expect saved(tab) == plain_book()

  tab.tap(css("[data-scene='2']"))
  touch(tab, ann_slider, 0.86)
  tab.finger_up()
  expect shifts_of_letter(tab) == [4, 0]
  tab.tap("Done")
  tab.tap("Undo")
  expect saved(tab) == plain_book() and tab.is_disabled("Undo")
}
