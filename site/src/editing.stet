// Which scene is open in the editor or under the pointer, and what the editor's buttons do.
import ./deleting
import ./desk
import ./lifting
import ./rules/board { Place }
import ./rules/scene { Lead, Scene, SceneId }
import ./rules/stage_list { with_choice }

// Where the open scene was before the first choice in its Stage list. That holds until another tab
// changes the book.
data Home { place: Place, outside_changes: Int }

var open_id: SceneId? = none
var pointed_id: SceneId? = none
var home: Home? = none

// The scene to pick out on the chart.
pub live current_id: SceneId? = if lifting.lifted is some(lifted) {
  lifted.scene.id
} else if @open_id is some(id) {
  id
} else {
  @pointed_id
}

pub live scene: Scene? = if @open_id is some(id) { desk.book.board.scene(id) } else { none }

// If another tab deletes the open scene, a later one that gets its id mustn't open by itself.
task close_when_gone {
  run while @open_id is not none and @scene is none

  deleting.withdraw_question_about_scene()
  close()
}

// While a scene is lifted, a click on a card says where to put it.
pub fn open(id: SceneId) {
  if lifting.lifted is not none { return }
  @open_id = id
  @home = none
}

pub fn point_at(id: SceneId?) { @pointed_id = id }

pub fn close() {
  @open_id = none
  desk.end_typing()
}

pub fn add_scene(stage: Size?) {
  id = desk.book.board.unused_id()
  if not desk.change(it => it.board.add(Scene { id, viewpoint: Lead.first }, stage)) { return }
  open(id)
  Window.focus("scene-title")
}

pub fn choose_stage(id: SceneId, stage: Size?) {
  place = match @home {
    some(known) if known.outside_changes == desk.outside_changes => copy known.place
    else => desk.book.board.find(id) else return
  }

  @home = Home { place, outside_changes: desk.outside_changes }
  desk.change(it => it.board = with_choice(it.board, id, stage, place), field: "stage of {id}")
}
