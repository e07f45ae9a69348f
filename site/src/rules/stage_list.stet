// What a choice in the editor's Stage list does. `home` is where the scene was before the first.
import ./board { Board, Place }
import ./lemmas { all_but, scene_added }
import ./scene { Scene, SceneId }
import ./stage { splits_at }

pub fn with_choice(take board: Board, id: SceneId, stage: Size?, home: Place) -> Board {
  // Only this scene moves.
  claim result.has_stages_of(board) and is_permutation(result.contents(), board.contents())
  claim every column: Size? {
    if board.has_column(column) {
      identical(all_but(result.column(column), id), all_but(board.column(column), id))
    }
  }

  // Any column but its own takes the scene at the foot.
  claim if board.scene(id) is some(scene) and board.has_column(stage) and stage != home.stage {
    identical(result.column(stage), all_but(board.column(stage), id) + [scene])
  }

  if not board.has_column(stage) { return board }
  row = if stage == home.stage { home.row } else { board.column(stage).size }
  spec others = all_but(board.column(stage), id)
  spec lifted = board.scene(id)
  board.move(id, Place { stage, row })
  prove identical(all_but(board.column(stage), id), others) by {
    if lifted is some(scene) { scene_added(others, min(row, others.size), scene) }
    filter_all(others, it => it.id != id)
  }

  board
}

// The boards are the same, but for where this scene is.
spec fn is_only_moved(now: Board, start: Board, scene: Scene) -> Bool {
  now.has_stages_of(start) and now.contents().has(scene) and every column: Size? {
    if now.has_column(column) {
      identical(all_but(now.column(column), scene.id), all_but(start.column(column), scene.id))
    }
  }
}

// However long the author looks through the list, ending on the column where she began leaves the
// board exactly as it was. The first claim is for before any choice, and the second for each one.
pub proof fn looking_changes_nothing(start: Board, home: Place, now: Board, stage: Size?) {
  require start.has_scene_at(home)

  spec scene = start.at(home)
  claim is_only_moved(start, start, scene)
  claim if is_only_moved(now, start, scene)
      and with_choice(now, scene.id, stage, home) returns next {
    is_only_moved(next, start, scene) and (stage != home.stage or identical(next, start))
  }

  is_only_there(start, home)
  if is_only_moved(now, start, scene) and with_choice(now, scene.id, stage, home) returns next {
    prove is_only_moved(next, start, scene)
    if stage == home.stage {
      prove every column: Size? {
        if start.has_column(column) { identical(next.column(column), start.column(column)) }
      }

      same_columns(next, start)
    }
  }
}

proof fn same_columns(board: Board, other: Board) {
  require board.has_stages_of(other)
  require every column: Size? {
    if other.has_column(column) { identical(board.column(column), other.column(column)) }
  }

  claim identical(board, other)

  prove identical(board.column(none), other.column(none))
  prove every at in 0..board.stages.size { identical(board.stages[at], other.stages[at]) } by {
    prove identical(board.column(at), other.column(at))
  }
}

// A scene is in its own row of its own column, and nowhere else.
proof fn is_only_there(board: Board, place: Place) {
  require board.has_scene_at(place)

  spec scene = board.at(place)
  spec own = board.column(place.stage)
  claim identical(all_but(own, scene.id), own.without(place.row))
  claim every column: Size? {
    if board.has_column(column) and column != place.stage {
      identical(all_but(board.column(column), scene.id), board.column(column))
    }
  }

  if place.stage is some(at) { splits_at(board.stages, at) }
  prove every column: Size? {
    if board.has_column(column) and column != place.stage {
      identical(all_but(board.column(column), scene.id), board.column(column))
    }
  }
}
