// Which scene is open in the editor.
import ./deleting
import ./desk
import ./lifting
import ./rules/scene { Lead, Scene, SceneId }

pub var open_id: SceneId? = none

pub live scene: Scene? = if @open_id is some(id) { desk.book.board.scene(id) } else { none }

// If another tab deletes the open scene, a later one that gets its id mustn't open by itself.
task close_when_gone {
  run while @open_id is not none and @scene is none

  deleting.withdraw_question_about_scene()
  close()
}

// While a scene is lifted, a click on a card says where to put it.
pub fn open(id: SceneId) {
  if lifting.lifted is none { @open_id = id }
}

pub fn close() {
  @open_id = none
  desk.end_typing()
}

pub fn add_scene(stage: Size?) {
  id = desk.book.board.unused_id()
  if not desk.change(it => it.board.add(Scene { id, viewpoint: Lead.first }, stage)) { return }
  open(id)
  Window.focus("scene-title")
}
