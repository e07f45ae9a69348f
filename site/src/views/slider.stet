// A slider that a finger can scroll past. A browser moves the thumb as soon as it's touched, before
// it knows whether that's the start of a swipe. So a finger's value only counts once it has lifted.
import browser

type Finger = away | down | scrolling

// `caption` is given the value that the thumb is at.
pub view Slider(current: Int, on.set: Int, caption: view(Int), ...input) {
  var finger = Finger.away
  var held: Int? = none

  live shown = @held else current

  // A touch can't be canceled if it comes while the page is still gliding from a swipe.
  fn touch(handle: EventHandle) {
    @finger = if browser.event_of(handle)?.cancelable == false { :scrolling } else { :down }
  }

  fn slide(to: Int) {
    match @finger {
      :away => on.set(to)
      :down => @held = to
      :scrolling => {}
    }
  }

  fn give_way() {
    if @finger == :down { @finger = :scrolling }
    @held = none
  }

  fn lift() {
    @finger = :away
    if @held.take() is some(chosen) { on.set(chosen) }
  }

  <p>caption(@shown)</p>
  <input
    type="range"
    value={@shown}
    on.input={slide(value)}
    on.touchstart={touch(event.handle)}
    on.pointercancel={give_way()}
    on.touchend={lift()}
    on.touchcancel={
      give_way()
      lift()
    }
    ...
  />
}
