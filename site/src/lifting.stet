// The scene that's being carried, and the book as it would be if that were put down now. Nothing is
// saved until it is.
import extra/sortable
import ./desk
import ./rules/board { Place }
import ./rules/landing { Lifted, lift, with_move }
import ./rules/scene { SceneId }
import ./rules/setups { stranded_payoffs }
import ./rules/survey { Survey }

// extra/sortable knows a column by its list's number. Set aside's comes after the stages'.
live aside_list = desk.book.board.stages.size
live lists = List.filled_by(@aside_list + 1, list => copy desk.book.board.column(stage_of(list)))

pub fn list_of(stage: Size?) -> Size { stage else @aside_list }

fn stage_of(list: Size) -> Size? {
  if list < @aside_list { list } else { none }
}

pub live drag =
  sortable.board(@lists, scene => scene.id, scene => scene.name(), on.move: put_down(value))

live lifted_id = @drag.planned?.id
pub live lifted: Lifted? = if @lifted_id is some(id) { lift(desk.book.board, id) } else { none }
pub live others_aside = desk.book.board.aside.filter(scene => scene.id != @lifted_id)
pub live target: Place? = @drag.planned.map(move => place_of(move.to))

// Every figure is drawn from these, so the arcs bend while a scene is still in the air.
pub live book = if @lifted_id is some(id) and @target is some(place) {
  with_move(desk.book, id, place)
} else {
  desk.book
}

pub live survey = Survey.of(@book)
pub live stranded = stranded_payoffs(@book.board)

fn place_of(gap: sortable.Place) -> Place { Place { stage: stage_of(gap.list), row: gap.index } }

fn put_down(move: sortable.Move<SceneId>) {
  place = place_of(move.to)
  desk.change(it => it.board.move(move.id, place))
}
