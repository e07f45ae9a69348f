// What becomes of text that's typed under "Pays off", and isn't picked from the list.
import ./desk
import ./rules/names { single_spaced }
import ./rules/scene { Scene }
import ./rules/typed_setup { others_titled }

// Links the one other scene that has this title. If it can't, it returns what to tell the author.
pub fn link_setup(payoff: Scene, typed: Str) -> Text? {
  title = single_spaced(typed)
  outcome = "so no setup was added to “{payoff.name()}”."
  match others_titled(desk.book.board, payoff.id, title) {
    [] => "No other scene is titled “{title}”, {outcome}"
    [setup] => {
      is_made = desk.book.board.find(payoff.id) is not none and desk.change_scene(payoff.id, it => {
        if not it.pays_off(setup) { it.setups.push(setup.id) }
      })

      if is_made { none } else { "The book changed as you typed “{title}”, {outcome}" }
    }
    several => "{several.size} other scenes are titled “{title}”, {outcome}"
  }
}
