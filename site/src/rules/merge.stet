// What the rows of a pasted list do to the board.
import ./arrangement {
  has_id, has_stage_named, is_arranged_as, scene_inserted, scene_rewritten, stage_added,
  starts_arranged,
}
import ./board { Board, Place }
import ./lemmas { column_is_on_board }
import ./names { key_of }
import ./scene { Scene, SceneId }
import ./update { Update, agrees_with, keeps_all_of, updated }

// The column that a row asks for, if its scene is new.
pub type Destination = as_above | aside | stage(Text)

// One row. It adds a scene if the board has none with its id.
pub data Listed {
  id: SceneId,
  title: Text,
  destination: Destination = :as_above,
  update: Update = Update {},
}

// Each of the scenes that `start` had is still there, and has lost nothing.
pub spec fn keeps_scenes_of(now: Board, start: Board) -> Bool {
  every was in start.contents() {
    any scene in now.contents() { keeps_all_of(scene, was) }
  }
}

// The board has this row's scene, just as the row says.
spec fn has_row(board: Board, row: Listed) -> Bool {
  any scene in board.contents() { scene.id == row.id and agrees_with(scene, row.update) }
}

pub fn merged(start: Board, rows: [Listed]) -> Board {
  // Nothing of the author's is deleted, rearranged or taken away.
  claim is_arranged_as(result, start) and keeps_scenes_of(result, start)
  claim every scene in start.contents() {
    (any row in rows { row.id == scene.id }) or result.contents().has(scene)
  }

  // Every row takes effect, and so a second merge changes nothing.
  claim if rows.all_distinct(row => row.id) {
    every row in rows { has_row(result, row) }
  }

  claim if every row in rows { has_row(start, row) } { identical(result, start) }

  var board = start
  proof starts_arranged(start)
  for at, row in rows {
    invariant is_arranged_as(board, start) and keeps_scenes_of(board, start)
    invariant every stage in start.stages { has_stage_named(board, stage.name) }

    invariant if rows.all_distinct(it => it.id) {
      every done in rows[..at] { has_row(board, done) }
    }

    if board.find(row.id) is none {
      above = if at == 0 { none } else { board.find(rows[at - 1].id) }
      add_scene(edit board, row, above)
    }

    update_scene(edit board, row)
  }

  board
}

pub proof fn merging_again_changes_nothing(start: Board, rows: [Listed]) {
  require rows.all_distinct(row => row.id)
  claim if merged(start, rows) returns once and merged(once, rows) returns twice {
    identical(twice, once)
  }
}

// Whatever board `before` grew from, `now` has only grown from it too.
spec fn has_grown(now: Board, before: Board) -> Bool {
  (every stage in before.stages { has_stage_named(now, stage.name) }) and every start: Board {
    if is_arranged_as(before, start)
        and (every stage in start.stages { has_stage_named(before, stage.name) })
        and every scene in start.contents() { has_id(before, scene.id) } {
      is_arranged_as(now, start)
    }
  }
}

fn update_scene(edit board: Board, row: Listed) {
  claim has_grown(board, old board) and keeps_scenes_of(board, old board)
  claim every scene in old board.contents() { scene.id == row.id or board.contents().has(scene) }
  claim has_row(board, row)
  claim if has_row(old board, row) { identical(board, old board) }

  place = board.find(row.id) else panic("a row's scene is added first")
  was = board.at(place)
  prove every other in board.contents() { other.id != row.id or identical(other, was) }
  scene = updated(was, row.update)
  if scene == was { return }
  board.rewrite(scene)
  proof column_is_on_board(board, place.stage)
  prove board.contents().has(scene)
  prove every other in old board.contents() { other.id == row.id or board.contents().has(other) }
  prove every start: Board {
    is_arranged_as(board, start) == is_arranged_as(old board, start)
  } by {
    scene_rewritten(board, old board, start, place, scene)
  }
}

// `above` is where the scene of the row above is. A new stage goes to its right, so it stays there.
fn add_scene(edit board: Board, row: Listed, above: Place?) {
  proved require not has_id(board, row.id)
  proved require above is not some(place) or board.has_scene_at(place)
  claim has_grown(board, old board)
  claim every scene in old board.contents() { board.contents().has(scene) }

  stage: Size? = match row.destination {
    :aside => none
    :stage(name) => find_or_add_stage(edit board, name, above?.stage)
    :as_above => match above {
      some(place) => place.stage
      none => if board.stages.is_empty() { none } else { 0 }
    }
  }

  gap = match above {
    some(place) if place.stage == stage => Place { stage, row: place.row + 1 }
    else => Place { stage, row: board.column(stage).size }
  }

  scene = Scene { id: row.id, title: row.title, words: 0 }
  spec before = board
  board.insert(scene, gap)
  prove every start: Board {
    if not has_id(start, row.id) {
      is_arranged_as(board, start) == is_arranged_as(before, start)
    }
  } by {
    if before.has_gap(gap) { scene_inserted(board, before, start, gap, scene) }
  }
}

fn find_or_add_stage(edit board: Board, name: Text, left: Size?) -> Size {
  proved require board.has_column(left)
  claim has_grown(board, old board) and identical(board.contents(), old board.contents())

  if board.stages.find_where(stage => key_of(stage.name) == key_of(name)) is some(at) { return at }
  at = if left is some(neighbor) { neighbor + 1 } else { board.stages.size }
  board.add_stage(at)
  board.rename_stage(at, name)
  prove every start: Board {
    if not has_stage_named(start, name) {
      is_arranged_as(board, start) == is_arranged_as(old board, start)
    }
  } by {
    stage_added(board, old board, start, at, name)
  }

  at
}
