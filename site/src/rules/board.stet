// Where every scene is: in a stage's column, or set aside.
import ./lemmas {
  all_but, are_unlinked, column_is_on_board, needs_any, outlasts_unlinking, read_unlinked,
  row_added, same_ids, scene_added, stage_set_aside, stages_swapped, with_scene,
}
import ./scene { Scene, SceneId, differ_only_in_links }
import ./stage { Stage, as_read, reading_order }

part board_deleting, board_stages

// A row of a stage's column, or of the scenes that are set aside if `stage` is none.
pub data Place { stage: Size?, row: Size }

pub type Board { pub readonly stages: List<Stage> = [], pub readonly aside: List<Scene> = [] }
  // No scene is in two places.
  claim (as_read(@stages) + @aside).all_distinct(scene => scene.id)
  // Only editing or deleting a scene can cost the author one, or any of its notes. This covers
  // methods that are added later. The private two are steps of the others.
  claim every method except [rewrite, change_scene, delete, empty_aside, take_out, unlink] {
    every scene in old @contents() { @contents().has(scene) }
  }

// A board as it's saved, which may have been changed by hand since.
pub data Layout { stages: List<Stage>, aside: List<Scene> }

pub Board is StandIn {
  rejection = "must not have a scene twice"
  fn stand_in(self) -> Layout { Layout { stages: @stages, aside: @aside } }
  fn from_stand_in(take layout: Layout) -> Board? { Board.of(layout.stages, layout.aside) }
}

fn ids_differ(scenes: [Scene]) -> Bool {
  claim result == scenes.all_distinct(scene => scene.id)

  for at, scene in scenes {
    if scenes[..at].any(earlier => earlier.id == scene.id) { return false }
  }

  true
}

// Returns none if two scenes have the same id.
pub fn Board.of(take stages: List<Stage>, take aside: List<Scene>) -> Board? {
  claim match result {
    some(board) => identical(board.stages, stages) and identical(board.aside, aside)
    none => not (as_read(stages) + aside).all_distinct(scene => scene.id)
  }

  if ids_differ(reading_order(stages) + aside) { Board { stages, aside } } else { none }
}

pub spec fn Board.contents(self) -> List<Scene> { as_read(@stages) + @aside }

pub fn Board.all_scenes(self) -> List<Scene> { reading_order(@stages) + @aside }

pub fn Board.column(self, stage: Size?) -> [Scene] {
  claim identical(result, if stage is some(at) { @stages[at].scenes } else { @aside })

  if stage is some(at) { @stages[at].scenes } else { @aside }
}

pub fn Board.has_column(self, stage: Size?) -> Bool { stage is not some(at) or at < @stages.size }

// The same stages, with the same names and in the same order, whatever scenes they hold.
pub spec fn Board.has_stages_of(self, other: Board) -> Bool {
  @stages.size == other.stages.size
    and every at, stage in @stages { stage.name == other.stages[at].name }
}

// The two boards differ only in the scenes of one column.
pub spec fn Board.differs_only_in(self, other: Board, changed: Size?) -> Bool {
  @has_stages_of(other) and every column: Size? {
    if @has_column(column) and column != changed {
      identical(@column(column), other.column(column))
    }
  }
}

// Whether a scene could be put here, which may be below a column's last.
pub fn Board.has_gap(self, place: Place) -> Bool {
  @has_column(place.stage) and place.row <= @column(place.stage).size
}

pub fn Board.has_scene_at(self, place: Place) -> Bool {
  @has_column(place.stage) and place.row < @column(place.stage).size
}

pub fn Board.at(self, place: Place) -> read Scene { @column(place.stage)[place.row] }

pub fn Board.find(self, id: SceneId) -> Place? {
  claim match result {
    some(place) => @has_scene_at(place) and @at(place).id == id
    none => every scene in @contents() { scene.id != id }
  }

  for at, stage in @stages {
    if stage.scenes.find_where(scene => scene.id == id) is some(row) {
      return Place { stage: at, row }
    }
  }

  Place { stage: none, row: try @aside.find_where(scene => scene.id == id) }
}

pub fn Board.scene(self, id: SceneId) -> Scene? {
  claim match result {
    some(scene) => scene.id == id and @contents().has(scene)
    none => every scene in @contents() { scene.id != id }
  }

  @at(try @find(id))
}

fn Board.take_out(edit self, place: Place) -> Scene {
  proved require @has_scene_at(place)
  claim identical(result, old @at(place))
  claim is_permutation(old @contents(), @contents() + [result])
  claim identical(all_but(old @contents(), result.id), all_but(@contents(), result.id))
  claim every other in @contents() { other.id != result.id }
  claim @differs_only_in(old self, place.stage) and @has_gap(place)
  claim identical(@column(place.stage), (old @column(place.stage)).without(place.row))
  claim every column: Size? {
    if @has_column(column) {
      identical(@column(column), all_but(old @column(column), result.id))
    }
  }

  scene = if place.stage is some(at) {
    @stages[at].scenes.remove(place.row)
  } else {
    @aside.remove(place.row)
  }

  spec rest = as_read(@stages) + @aside
  spec index = as_read(@stages[..place.stage else @stages.size]).size + place.row
  prove index <= rest.size and identical(old @contents(), with_scene(rest, index, scene)) by {
    if place.stage is some(at) {
      row_added(@stages, old @stages, @aside, at, place.row, scene)
    }
  }

  proof scene_added(rest, index, scene)
  prove every column: Size? {
    if @has_column(column) {
      identical(@column(column), all_but(old @column(column), scene.id))
    }
  } by {
    column_is_on_board(self, column)
    filter_all(@column(column), it => it.id != scene.id)
    if column == place.stage { scene_added(@column(column), place.row, scene) }
  }

  scene
}

fn Board.put(edit self, scene: Scene, place: Place) {
  proved require @has_gap(place)
  proved require every other in @contents() { other.id != scene.id }
  claim @differs_only_in(old self, place.stage) and @has_column(place.stage)
  claim identical(@column(place.stage), with_scene(old @column(place.stage), place.row, scene))
  claim is_permutation(@contents(), old @contents() + [scene])
  claim identical(all_but(@contents(), scene.id), all_but(old @contents(), scene.id))

  spec rest = as_read(@stages) + @aside
  spec index = as_read(@stages[..place.stage else @stages.size]).size + place.row
  if place.stage is some(at) {
    @stages[at].scenes.insert(place.row, scene)
  } else {
    @aside.insert(place.row, scene)
  }

  prove index <= rest.size
      and identical(as_read(@stages) + @aside, with_scene(rest, index, scene)) by {
    if place.stage is some(at) {
      row_added(old @stages, @stages, @aside, at, place.row, scene)
    }
  }

  proof scene_added(rest, index, scene)
}

// `to.row` counts the rows that are left once the scene is lifted. Nothing happens if there's no
// such scene or column.
pub fn Board.move(edit self, id: SceneId, to: Place) {
  // No scene is lost, repeated or changed, so each keeps its notes wherever it goes.
  claim is_permutation(@contents(), old @contents())
  claim if old @find(id) is not none and old @has_column(to.stage) {
    @column(to.stage)[min(to.row, @column(to.stage).size - 1)].id == id
  }

  // The other scenes stay in the order that they had.
  claim identical(all_but(@contents(), id), all_but(old @contents(), id))

  // It has just `to.row` others above it, and no other scene changes its column.
  claim if old @scene(id) is some(scene) and old @has_column(to.stage) {
    @has_stages_of(old self) and every column: Size? {
      if @has_column(column) {
        others = all_but(old @column(column), id)
        identical(
          @column(column),
          if column == to.stage {
            with_scene(others, min(to.row, others.size), scene)
          } else {
            others
          },
        )
      }
    }
  } else {
    identical(self, old self)
  }

  from = @find(id) else return
  if not @has_column(to.stage) { return }
  scene = @take_out(from)
  @put(scene, Place { ..to, row: min(to.row, @column(to.stage).size) })
}

// Adds a scene with `place.row` others above it. Nothing happens if the board has its id already.
pub fn Board.insert(edit self, scene: Scene, place: Place) {
  claim if old @find(scene.id) is none and old @has_gap(place) {
    is_permutation(@contents(), old @contents() + [scene])
      and @differs_only_in(old self, place.stage)
      and identical(@column(place.stage), with_scene(old @column(place.stage), place.row, scene))
  } else {
    identical(self, old self)
  }

  if @find(scene.id) is none and @has_gap(place) { @put(scene, place) }
}

// Inserts a scene at the foot of a column.
pub fn Board.add(edit self, scene: Scene, stage: Size?) {
  claim if old @find(scene.id) is none and old @has_column(stage) {
    is_permutation(@contents(), old @contents() + [scene])
      and identical(@column(stage), old @column(stage) + [scene])
      and @differs_only_in(old self, stage)
  } else {
    identical(self, old self)
  }

  if @has_column(stage) { @insert(scene, Place { stage, row: @column(stage).size }) }
}

// A saved book may have a link to a scene that has gone. A new scene mustn't inherit it.
pub fn Board.unused_id(self, above: SceneId = 0) -> SceneId {
  claim every scene in @contents() { scene.id != result and not scene.setups.has(result) }
  claim result > above

  scenes = @all_scenes()
  var id = max(scenes.size, above) + 1
  while scenes.any(scene => scene.id == id or scene.setups.has(id)) { id += 1 }
  id
}

// Puts a new draft of a scene in the place of the one that has its id.
pub fn Board.rewrite(edit self, scene: Scene) {
  claim identical(all_but(@contents(), scene.id), all_but(old @contents(), scene.id))
  claim match old @find(scene.id) {
    some(place) => @differs_only_in(old self, place.stage)
      and identical(@column(place.stage), (old @column(place.stage)).with_item_at(place.row, scene))
    none => identical(self, old self)
  }

  place = @find(scene.id) else return
  _ = @take_out(place)
  @put(scene, place)
}

fn changed(take scene: Scene, make_change: pure fn(edit Scene)) -> Scene {
  make_change(edit scene)
  scene
}

// The scene keeps its id, or the change would land on another.
pub fn Board.change_scene(edit self, id: SceneId, make_change: pure fn(edit Scene)) {
  claim identical(all_but(@contents(), id), all_but(old @contents(), id))
  claim match old @find(id) {
    some(place) => @has_scene_at(place)
      and identical(@at(place), Scene { ..changed(old @at(place), make_change), id })
      and @differs_only_in(old self, place.stage)
      and identical(
        @column(place.stage),
        (old @column(place.stage)).with_item_at(place.row, @at(place)),
      )
    none => identical(self, old self)
  }

  scene = @scene(id) else return
  @rewrite(Scene { ..changed(scene, make_change), id })
}
