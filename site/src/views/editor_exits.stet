// The ways out of the scene editor.
//
// A name or a setup that's half entered is saved when its field loses the focus, which it never
// would if the sheet went first. So each way out takes the focus, waits for a draw, and then acts.
import browser
import icons { Icon }
import ../deleting
import ../editing
import ../rules/scene { SceneId }

// The editor gives its heading this id, so that the focus has somewhere harmless to go.
pub const heading_id = "scene-heading"

// For Done, Enter, Escape and a press outside.
pub action leave() {
  skip if running

  Window.focus(heading_id)
  await next_draw()
  editing.close()
}

// Whatever is half entered is saved before the deletion, so "Take it back" brings that back too.
action delete(id: SceneId) {
  skip if running

  document.element("button#delete-scene").focus()
  await next_draw()
  deleting.delete_scene(id)
}

// These take the focus only once they're clicked. Leaving "Pays off" can add a flag or a warning,
// which would move them from under the press.
pub view Footer(id: SceneId) {
  <footer on.mousedown.prevent={}>
    <button type="button" id="delete-scene" class="ghost danger" on.click={delete(id)}>
      <Icon name={icons.trash_2}/>"Delete scene"
    </button>
    <button class="primary">"Done"</button>
  </footer>
}
