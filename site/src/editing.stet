// Which scene is open in the editor or under the pointer, and what the editor's buttons do.
import ./desk
import ./lifting
import ./rules/board { Place }
import ./rules/scene { Lead, Scene, SceneId }

var open_id: SceneId? = none
var pointed_id: SceneId? = none

// The scene to pick out on the chart.
pub live current_id: SceneId? = if lifting.lifted is some(lifted) {
  lifted.scene.id
} else if @open_id is some(id) {
  id
} else {
  @pointed_id
}

pub live scene: Scene? = if @open_id is some(id) { desk.book.board.scene(id) } else { none }

// If another tab deletes the open scene, a later one that gets its id mustn't open by itself.
task close_when_gone {
  run while @open_id is not none and @scene is none

  close()
}

// While a scene is lifted, a click on a card says where to put it.
pub fn open(id: SceneId) {
  if lifting.lifted is none { @open_id = id }
}

pub fn point_at(id: SceneId?) { @pointed_id = id }

pub fn close() {
  @open_id = none
  desk.end_typing()
}

pub fn add_scene(stage: Size?) {
  id = desk.book.board.unused_id()
  if not desk.change(it => it.board.add(Scene { id, viewpoint: Lead.first }, stage)) { return }
  open(id)
  Window.focus("scene-title")
}

pub fn send_to_foot_of(id: SceneId, stage: Size?) {
  desk.change(it => it.board.move(id, Place { stage, row: it.board.all_scenes().size }))
}

pub fn delete(id: SceneId) {
  name = desk.name_of(id)
  if not desk.change(it => it.board.delete(id)) { return }
  close()
  desk.offer_undo("Deleted “{name}”.")
}
