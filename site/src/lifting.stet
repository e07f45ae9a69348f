// The scene that's being carried, and the book as it would be if that were put down now. Nothing is
// saved until it is.
import extra/sortable
import ./desk
import ./rules/board { Place }
import ./rules/landing { Lifted, lift, with_move }
import ./rules/scene { SceneId }
import ./rules/setups { stranded_payoffs }
import ./rules/survey { Survey }

// The last list is of the scenes that are set aside.
live lists = desk.book.board.stages.map(stage => stage.scenes) + [desk.book.board.aside]

pub live drag =
  sortable.board(@lists, scene => scene.id, scene => scene.name(), on.move: put_down(value))

live lifted_id = @drag.planned?.id
pub live lifted: Lifted? = if @lifted_id is some(id) { lift(desk.book.board, id) } else { none }
pub live others_aside = desk.book.board.aside.filter(scene => scene.id != @lifted_id)
pub live target: Place? = @drag.planned.map(move => place_of(move.to))

// Every figure is drawn from these, so the arcs bend while a scene is still in the air.
pub live book = if @lifted_id is some(id) and @target is some(place) {
  with_move(desk.book, id, place)
} else {
  desk.book
}

pub live survey = Survey.of(@book)
pub live stranded = stranded_payoffs(@survey.order, @book.board.aside)

fn place_of(gap: sortable.Place) -> Place {
  Place { stage: if gap.list + 1 < @lists.size { gap.list } else { none }, row: gap.index }
}

fn put_down(move: sortable.Move<SceneId>) {
  place = place_of(move.to)
  desk.change(it => it.board.move(move.id, place))
}

// Puts the lifted scene down here. extra/sortable has no call for that, so this presses whatever it
// takes to mean that place, and it then makes the move and announces it as it would any other.
pub fn land_at(place: Place) {
  id = @lifted_id else return
  list = place.stage else (@lists.size - 1)
  match @lists[list].get(place.row) {
    // The scene is there already, and a press outside the lists lets it go.
    some(scene) if scene.id == id => Window.click_match(".board", 0)
    // A press on a card gives the scene that card's row, and one on a list gives it the foot.
    some(scene) => Window.click_match("li:has(> [data-scene='{scene.id}'])", 0)
    none => Window.click_match(".cards", list)
  }
}
