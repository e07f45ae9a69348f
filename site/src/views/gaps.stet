// Pressing a gap, from its button to the move.
//
// A gap is the room above or below a card, where a lifted scene can be put down. One that has a fit
// is drawn with a green or a red line.
import browser
import extra/sortable
import ../desk
import ../lifting
import ../rules/board { Place }
import ../rules/landing { Fit }
import ../rules/scene { Scene }

// A browser gives a tap to the nearest control, so this has to be one, though the keyboard has the
// arrows instead. It carries its place in attributes, for `land_if_on_gap` to read back.
pub view Gap(place: Place, fit: Fit? = none) {
  <button
    class="plain gap"
    tabindex="-1"
    aria-label={if fit is some(known) { known.label() } else { "Put it here" }}
    data-fit={fit?.name}
    data-stage={place.stage}
    data-row={place.row}
  ></button>
}

// extra/sortable hears a click before any handler does, and would take it for a press on the card
// that the gap is drawn on. So this listens at the window, which is earlier still.
pub fn listen_to_gaps() {
  window.on_click(event => land_if_on_gap(event), capture: true)
}

fn land_if_on_gap(click: Event) {
  gap = click.target_element?.closest(".gap") else return
  row = size_in(gap, "data-row") else panic("a gap has a row")
  click.stop_immediate_propagation()
  land_at(Place { stage: size_in(gap, "data-stage"), row })
}

fn size_in(element: Element, attribute: Str) -> Size? {
  Size.of(try element.get_attribute(attribute)?.to_int())
}

// A column's cards. It's drawn here so that `land_at` depends on no other view's markup.
pub view CardList(stage: Size?, label: Str, row: view(Scene), ...ul) {
  live list = lifting.list_of(stage)

  <sortable.Column
    board={lifting.drag}
    index={@list}
    label={label}
    row={row}
    data-cards={@list}
    ...
  />
}

// Puts the lifted scene down here. extra/sortable has no call for that, so this presses whatever it
// takes to mean that place, and it then makes the move and announces it as it would any other.
fn land_at(place: Place) {
  lifted = lifting.lifted else return
  list = "[data-cards='{lifting.list_of(place.stage)}']"
  match desk.book.board.column(place.stage).get(place.row) {
    // The scene is there already, and a press outside the lists lets it go.
    some(scene) if scene.id == lifted.scene.id => Window.click_match("body", 0)
    // A press on a row gives the scene that row. The rows keep their saved order until the drop.
    some(_) => Window.click_match("{list} > .sortable-row", place.row)
    // A press on the list itself gives it the foot.
    none => Window.click_match(list, 0)
  }
}
