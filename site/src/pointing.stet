// Which scene the chart picks out: the one that's lifted, or else open, or else under the pointer.
import ./editing
import ./lifting
import ./rules/scene { SceneId }

var pointed_id: SceneId? = none

pub live current_id: SceneId? = if lifting.lifted is some(lifted) {
  lifted.scene.id
} else if editing.open_id is some(id) {
  id
} else {
  @pointed_id
}

pub fn point_at(id: SceneId?) { @pointed_id = id }
