// What the rows of a pasted list do to the board.
import ./board { Board, Place }
import ./names { key_of }
import ./scene { Scene, SceneId }
import ./update { Update, updated }

// The column that a row asks for, if its scene is new.
pub type Destination = as_above | aside | stage(Text)

// One row. It adds a scene if the board has none with its id.
pub data Listed {
  id: SceneId,
  title: Text,
  destination: Destination = :as_above,
  update: Update = Update {},
}

pub fn merged(start: Board, rows: [Listed]) -> Board {
  var board = start
  for at, row in rows {
    if board.find(row.id) is none {
      above = if at == 0 { none } else { board.find(rows[at - 1].id) }
      add_scene(edit board, row, above)
    }

    board.change_scene(row.id, scene => scene = updated(scene, row.update))
  }

  board
}

// `above` is where the scene of the row above is. A new stage goes to its right, so it stays there.
fn add_scene(edit board: Board, row: Listed, above: Place?) {
  stage: Size? = match row.destination {
    :aside => none
    :stage(name) => find_or_add_stage(edit board, name, above?.stage)
    :as_above => match above {
      some(place) => place.stage
      none => if board.stages.is_empty() { none } else { 0 }
    }
  }

  board.insert(Scene { id: row.id, title: row.title, words: 0 }, match above {
    some(place) if place.stage == stage => Place { stage, row: place.row + 1 }
    else => Place { stage, row: board.column(stage).size }
  })
}

fn find_or_add_stage(edit board: Board, name: Str, left: Size?) -> Size {
  if board.stages.find_where(stage => key_of(stage.name) == key_of(name)) is some(at) { return at }
  at = if left is some(neighbor) { neighbor + 1 } else { board.stages.size }
  board.add_stage(at)
  board.rename_stage(at, name)
  at
}
