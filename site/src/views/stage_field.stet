// The editor's Stage list, which remembers the row that the scene started in.
import ../desk
import ../rules/board { Place }
import ../rules/scene { Scene }
import ../rules/stage_list { with_choice }

// Where the scene was before the first choice. That holds until another tab changes the book.
data Home { place: Place, outside_changes: Int }

// The editor draws this afresh for each scene that it opens, which is how the old row is forgotten.
pub view StageField(scene: Scene) {
  var home: Home? = none
  live current = desk.book.board.find(scene.id)?.stage

  fn choose(stage: Size?) {
    id = scene.id
    place = match @home {
      some(known) if known.outside_changes == desk.outside_changes => copy known.place
      else => desk.book.board.find(id) else return
    }

    @home = Home { place, outside_changes: desk.outside_changes }
    desk.change(it => it.board = with_choice(it.board, id, stage, place), field: "stage of {id}")
  }

  <label>
    "Stage"
    <select value={@current} on.change={choose(value)}>
      for at, choice in desk.book.board.stages key at {
        <option value="{at}">{choice.heading()}</option>
      }
      <option value="">"Set aside"</option>
    </select>
  </label>
}
