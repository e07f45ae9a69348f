// Scrolling never changes the book, and a finger can still work a slider.
import random
import test_tabs { BrowserTab, css }
import ../rules/example_books { plain_book }
import ./models/model
import ./page_helpers { open_on_phone, saved }

with test_tabs

const ann_slider = "Change in Ann’s trust"

// Puts a finger down this share of the way across a control.
fn touch(tab: BrowserTab, control: Str, share: F64) {
  box = tab.bounding_box(control)
  tab.finger_down(control, box.width * share, box.height / 2.0)
}

fn swipe(tab: BrowserTab, control: Str, share: F64, right: F64, down: F64) {
  box = tab.bounding_box(control)
  touch(tab, control, share)
  tab.finger_move(control, box.width * share + right, box.height / 2.0 + down)
  tab.finger_up()
}

fn shifts_of_letter(tab: BrowserTab) -> List<Int> {
  letter = saved(tab)?.board.scene(2) else panic("Letter was saved")
  [Int(letter.first.shift), Int(letter.second.shift)]
}

test "a swipe from a trust slider scrolls the editor and changes nothing, but a tap sets it" {
  set_time_limit(2m)
  tab = open_on_phone(plain_book())
  tab.tap(css("[data-scene='2']"))
  top = tab.bounding_box(ann_slider).y
  swipe(tab, ann_slider, 0.86, 0.0, -150.0)
  expect tab.bounding_box(ann_slider).y < top
  expect tab.texts(css(".lead-fields b")) == ["0", "0"] and tab.value(ann_slider) == "0"
  tab.tap("Done")
  expect tab.is_disabled("Undo")
  tab.reload()
  expect saved(tab) == plain_book()

  tab.tap(css("[data-scene='2']"))
  touch(tab, ann_slider, 0.86)
  tab.finger_up()
  expect shifts_of_letter(tab) == [4, 0]
  tab.tap("Done")
  tab.tap("Undo")
  expect saved(tab) == plain_book() and tab.is_disabled("Undo")
}

// It finds the controls for itself, so it covers any that's added to a sheet later.
test "a swipe up or down from any control of a sheet changes nothing" {
  set_time_limit(3m)
  (opener, seed) = (each(css("[data-scene='4']"), "Your book"), each(0..2))
  (sheet, controls) = (css("dialog"), css("dialog :is(input, select, textarea, button)"))
  var dice = random.new(u64(seed))
  tab = open_on_phone(plain_book(), height: 500)
  tab.tap(opener)
  shown = tab.screen()
  for at in 0..tab.bounding_boxes(controls).size {
    tab.scroll_by(sheet, 0.0, tab.bounding_boxes(controls)[at].y - 250.0)
    (box, frame) = (tab.bounding_boxes(controls)[at], tab.bounding_box(sheet))
    x = box.x - frame.x + box.width * [0.1, 0.35, 0.9][dice.below(3)]
    y = box.y - frame.y + box.height / 2.0
    tab.finger_down(sheet, x, y)
    tab.finger_move(
      sheet,
      x + F64(dice.below(61) - 30),
      if y > 250.0 { y - 150.0 } else { y + 150.0 },
    )
    tab.finger_up()
    expect saved(tab) == plain_book() and tab.screen() == shown
  }

  tab.press("escape")
  expect tab.is_disabled("Undo")
}

test "a swipe across the board changes nothing, even from a line while a scene is lifted" {
  set_time_limit(3m)
  (right, down) = each((0.0, -150.0), (-150.0, 0.0))
  tab = open_on_phone(plain_book())
  is_lifted = each(false, true)
  if is_lifted { tab.tap("Move Voyage") }
  swipe(
    tab,
    css(if is_lifted { "[data-scene='2'] ~ .gap" } else { "[data-scene='2']" }),
    0.9,
    right,
    down,
  )
  expect saved(tab) == plain_book() and tab.is_disabled("Undo")
}

test "a finger sets any shift by sliding, and sees it before it lifts" {
  set_time_limit(3m)
  tab = open_on_phone(plain_book())
  tab.tap(css("[data-scene='2']"))
  box = tab.bounding_box(ann_slider)
  for shift in -5..=5 {
    touch(tab, ann_slider, if shift < 0 { 0.9 } else { 0.1 })

    // The thumb is 16 pixels wide, and stays inside the slider.
    tab.finger_move(ann_slider, 8.0 + (box.width - 16.0) * F64(shift + 5) / 10.0, box.height / 2.0)
    expect tab.texts(css(".lead-fields b")) == [model.signed(shift), "0"]
    tab.finger_up()
    expect shifts_of_letter(tab) == [shift, 0]
  }
}

test "after a swipe or an interrupted touch, the keys and the mouse still set a shift at once" {
  set_time_limit(2m)
  tab = open_on_phone(plain_book())
  tab.tap(css("[data-scene='2']"))
  if each(false, true) {
    swipe(tab, ann_slider, 0.86, 0.0, -150.0)
  } else {
    touch(tab, ann_slider, 0.86)
    tab.cancel_touch()
  }

  tab.press_in(ann_slider, "left")
  expect shifts_of_letter(tab) == [-1, 0]
  tab.point_at(ann_slider, tab.bounding_box(ann_slider).width - 4.0, 8.0)
  tab.pointer_down()
  expect shifts_of_letter(tab) == [5, 0]
}

test "a finger sets the opening trust and the length of a long stretch" {
  set_time_limit(2m)
  tab = open_on_phone(plain_book())
  tab.tap("Your book")
  swipe(tab, "Bo’s opening trust", 0.5, -150.0, 0.0)
  swipe(tab, "Length of a long stretch", 0.5, -190.0, 0.0)
  expect saved(tab)?.second.opening_trust == -10 and saved(tab)?.long_stretch == 500
}
