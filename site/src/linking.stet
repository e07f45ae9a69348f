// What becomes of text that's typed under "Pays off", and isn't picked from the list.
//
// - It's settled when the focus leaves the field. Escape and the editor's buttons take the focus
//   away before they act (views/editor_exits.stet), so they settle it too.
// - It's linked if it's the whole title of one other scene, unless this tab has missed a save or
//   the open scene has gone.
// - Otherwise it's refused, and stays in the field with a warning until it's changed.
// - When the editor leaves the scene, any text that's still unsettled is settled, and a warning
//   moves to a toast.
import widgets/toasts
import ./desk
import ./rules/names { key_of, single_spaced }
import ./rules/scene { Scene }
import ./rules/typed_setup { others_titled }

// The field has one of these for as long as the editor stays on `payoff`.
pub helper typed_title(payoff: Scene) {
  pub var text = ""
  pub var warning: Text? = none
  pub var links_made = 0

  pub fn change(typed: Str) {
    @text = typed
    @warning = none
  }

  pub fn settle() {
    if key_of(@text) == "" { return }
    @warning = link_or_refuse(payoff, @text)
    if @warning is none {
      @text = ""
      @links_made += 1
    }
  }

  // The field may go without losing the focus first, as when another tab deletes the scene.
  fn leave_scene() {
    if @warning is none { settle() }
    if @warning is some(refusal) { toasts.show(refusal, kind: :warning, duration: 10s) }
  }

  // No event says that a view has gone, but its tasks are stopped. So this one waits to be stopped.
  task notice_leaving {
    on_exit(() => leave_scene())
    await until false
  }
}

// Links the one other scene that has this title. If it can't, it returns what to tell the author.
fn link_or_refuse(payoff: Scene, typed: Str) -> Text? {
  title = single_spaced(typed)
  outcome = "so no setup was added to “{payoff.name()}”."
  match others_titled(desk.book.board, payoff.id, title) {
    [] => "No other scene is titled “{title}”, {outcome}"
    [setup] => {
      is_made = desk.book.board.find(payoff.id) is not none and desk.change_scene(payoff.id, it => {
        if not it.pays_off(setup) { it.setups.push(setup.id) }
      })

      if is_made { none } else { "The book changed as you typed “{title}”, {outcome}" }
    }
    several => "{several.size} other scenes are titled “{title}”, {outcome}"
  }
}
