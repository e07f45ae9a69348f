// What it means for a board to have only grown, and the facts that a paste's proof uses.
import ./board { Board, Place }
import ./lemmas { with_scene }
import ./scene { Scene, SceneId }
import ./stage { Stage }

// A stage with only its scenes' ids, since a paste may change all else about them.
spec data StageIds { name: Text, ids: List<SceneId> }

// Leave out the stages and the scenes that `start` didn't have, and what's left is `start`: the
// same stages in the same order, each with the same scenes in the same order.
pub spec fn is_arranged_as(now: Board, start: Board) -> Bool {
  identical(
    own_stages(now.stages, start),
    start.stages.map(stage => StageIds { name: stage.name, ids: ids_of(stage.scenes) }),
  ) and identical(own_ids(now.aside, start), ids_of(start.aside))
}

spec fn ids_of(scenes: [Scene]) -> List<SceneId> { scenes.map(scene => scene.id) }

pub spec fn has_id(board: Board, id: SceneId) -> Bool {
  any scene in board.contents() { scene.id == id }
}

pub spec fn has_stage_named(board: Board, name: Str) -> Bool {
  any stage in board.stages { stage.name == name }
}

spec fn own_ids(scenes: [Scene], start: Board) -> List<SceneId> {
  ids_of(scenes).filter(id => has_id(start, id))
}

spec fn own_stage(stage: Stage, start: Board) -> List<StageIds> {
  if has_stage_named(start, stage.name) {
    [StageIds { name: stage.name, ids: own_ids(stage.scenes, start) }]
  } else {
    []
  }
}

spec fn own_stages(stages: [Stage], start: Board) -> List<StageIds> {
  stages.flat_map(stage => own_stage(stage, start))
}

pub proof fn starts_arranged(start: Board) {
  claim is_arranged_as(start, start)

  prove every at in 0..start.stages.size {
    identical(own_ids(start.stages[at].scenes, start), ids_of(start.stages[at].scenes))
  }
}

proof fn same_own_ids(now: Board, before: Board, start: Board) {
  require now.has_stages_of(before) and every column: Size? {
    if now.has_column(column) {
      identical(own_ids(now.column(column), start), own_ids(before.column(column), start))
    }
  }

  claim is_arranged_as(now, start) == is_arranged_as(before, start)

  prove identical(own_ids(now.column(none), start), own_ids(before.column(none), start))
  prove every at in 0..now.stages.size {
    identical(own_stage(now.stages[at], start), own_stage(before.stages[at], start))
  } by {
    prove identical(own_ids(now.column(at), start), own_ids(before.column(at), start))
  }
}

pub proof fn stage_added(now: Board, before: Board, start: Board, at: Size, name: Text) {
  require at <= before.stages.size and identical(now.aside, before.aside)
  require identical(now.stages, before.stages[..at] + [Stage { name }] + before.stages[at..])
  require not has_stage_named(start, name)
  claim is_arranged_as(now, start) == is_arranged_as(before, start)

  flat_map_join(before.stages[..at], before.stages[at..], stage => own_stage(stage, start))
}

pub proof fn scene_inserted(now: Board, before: Board, start: Board, place: Place, scene: Scene) {
  require before.has_gap(place) and now.differs_only_in(before, place.stage)
  require identical(
    now.column(place.stage),
    with_scene(before.column(place.stage), place.row, scene),
  )
  require not has_id(start, scene.id)
  claim is_arranged_as(now, start) == is_arranged_as(before, start)

  same_own_ids(now, before, start)
}

pub proof fn scene_rewritten(now: Board, before: Board, start: Board, place: Place, scene: Scene) {
  require before.has_scene_at(place) and now.differs_only_in(before, place.stage)
  require identical(
    now.column(place.stage),
    before.column(place.stage).with_item_at(place.row, scene),
  )
  require scene.id == before.at(place).id
  claim is_arranged_as(now, start) == is_arranged_as(before, start)

  same_own_ids(now, before, start)
}
