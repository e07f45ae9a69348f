// Facts about lists of scenes and about boards, which the board's proofs use.
import ./board { Board }
import ./scene { Scene, SceneId }
import ./stage { Stage, as_read, splits_at }

pub spec fn with_scene(scenes: [Scene], at: Int, scene: Scene) -> List<Scene> {
  require 0 <= at <= scenes.size

  scenes[..at] + [scene] + scenes[at..]
}

pub spec fn all_but(scenes: [Scene], id: SceneId) -> List<Scene> {
  scenes.filter(scene => scene.id != id)
}

// `more` is `fewer` with a scene put in one row of one stage.
pub proof fn row_added(
  fewer: [Stage],
  more: [Stage],
  aside: [Scene],
  at: Size,
  row: Size,
  scene: Scene,
) {
  require at < fewer.size and more.size == fewer.size and row <= fewer[at].scenes.size
  require identical(more[..at], fewer[..at]) and identical(more[at + 1..], fewer[at + 1..])
  require identical(more[at].scenes, with_scene(fewer[at].scenes, row, scene))

  spec index = as_read(fewer[..at]).size + row
  claim index <= as_read(fewer).size
  claim identical(as_read(more) + aside, with_scene(as_read(fewer) + aside, index, scene))

  // The two boards differ only in the column that's split out.
  splits_at(fewer, at)
  splits_at(more, at)
}

// Putting a scene in a list changes nothing else, and repeats an id only if the list had it.
pub proof fn scene_added(scenes: [Scene], at: Int, scene: Scene) {
  require 0 <= at <= scenes.size

  spec more = with_scene(scenes, at, scene)
  claim is_permutation(more, scenes + [scene])
  claim identical(all_but(more, scene.id), all_but(scenes, scene.id))
  claim more.all_distinct(it => it.id)
    == (scenes.all_distinct(it => it.id) and every other in scenes { other.id != scene.id })
}

// Swapping two stages only reorders the scenes.
pub proof fn stages_swapped(stages: [Stage], aside: [Scene], left: Size) {
  require left + 1 < stages.size

  spec swapped = stages.swapped(left, left + 1)
  spec before = as_read(stages) + aside
  spec after = as_read(swapped) + aside
  claim is_permutation(after, before)
  claim after.all_distinct(it => it.id) == before.all_distinct(it => it.id)

  pair_splits_at(stages, left)
  pair_splits_at(swapped, left)
  prove identical(swapped[..left], stages[..left])
    and identical(swapped[left + 2..], stages[left + 2..])
}

proof fn pair_splits_at(stages: [Stage], left: Size) {
  require left + 1 < stages.size

  spec pair = stages[left].scenes + stages[left + 1].scenes
  claim identical(as_read(stages), as_read(stages[..left]) + pair + as_read(stages[left + 2..]))
}

// So does setting a whole stage's scenes aside.
pub proof fn stage_set_aside(stages: [Stage], aside: [Scene], at: Size) {
  require at < stages.size

  spec before = as_read(stages) + aside
  spec after = as_read(stages.without(at)) + (aside + stages[at].scenes)
  claim is_permutation(after, before)
  claim after.all_distinct(it => it.id) == before.all_distinct(it => it.id)

  splits_at(stages, at)
}

pub spec fn have_same_ids(scenes: [Scene], others: [Scene]) -> Bool {
  scenes.size == others.size and every at, scene in scenes { scene.id == others[at].id }
}

// Whether an id repeats doesn't depend on anything else about the scenes.
pub proof fn same_ids(stages: [Stage], others: [Stage], aside: [Scene], others_aside: [Scene]) {
  require stages.size == others.size and have_same_ids(aside, others_aside)
  require every at, stage in stages { have_same_ids(stage.scenes, others[at].scenes) }
  claim have_same_ids(as_read(stages), as_read(others))
  claim (as_read(stages) + aside).all_distinct(it => it.id)
    == (as_read(others) + others_aside).all_distinct(it => it.id)

  if stages.size > 0 {
    same_ids(stages[..stages.size - 1], others[..stages.size - 1], aside, others_aside)
  }
}

// Each of a column's scenes is one of the board's.
pub proof fn column_is_on_board(board: Board, column: Size?) {
  require board.has_column(column)
  claim every scene in board.column(column) { board.contents().has(scene) }
}

pub spec fn needs_any(payoff: Scene, scenes: [Scene]) -> Bool {
  any setup in scenes { payoff.setups.has(setup.id) }
}

// `now` is `before` with the links to some setups taken out, and no other change.
pub spec fn are_unlinked(now: [Scene], before: [Scene], gone: [SceneId]) -> Bool {
  now.size == before.size and every row, scene in now {
    identical(scene, Scene { ..before[row], setups: scene.setups })
      and scene.setups == before[row].setups.filter(it => not gone.has(it))
  }
}

// What's true of each column is true of the whole reading order.
pub proof fn read_unlinked(now: [Stage], before: [Stage], gone: [SceneId]) {
  require now.size == before.size
  require every at, stage in now { are_unlinked(stage.scenes, before[at].scenes, gone) }
  claim are_unlinked(as_read(now), as_read(before), gone)

  if now.size > 0 {
    read_unlinked(now[..now.size - 1], before[..now.size - 1], gone)
  }
}

// Taking out the links to a setup leaves alone any scene that had none.
pub proof fn outlasts_unlinking(now: Board, before: Board, setup: SceneId, scene: Scene) {
  require before.contents().has(scene) and not scene.setups.has(setup)
  require now.has_stages_of(before) and every column: Size? {
    if now.has_column(column) {
      are_unlinked(now.column(column), before.column(column), [setup])
    }
  }

  claim now.contents().has(scene)

  prove every column: Size? {
    if before.has_column(column) and before.column(column).has(scene) { now.contents().has(scene) }
  }

  prove before.column(none).has(scene)
    or any at in 0..before.stages.size { before.column(at).has(scene) }
}
