// Where every scene is: in a stage's column, or set aside.
import ./lemmas {
  all_but, row_added, same_ids, scene_added, stage_set_aside, stages_swapped, with_scene,
}
import ./scene { Scene, SceneId, differ_only_in_links }
import ./stage { Stage, as_read, reading_order }

// A row of a stage's column, or of the scenes that are set aside if `stage` is none.
pub data Place { stage: Size?, row: Size }

pub type Board { pub readonly stages: List<Stage> = [], pub readonly aside: List<Scene> = [] }
  // No scene is in two places.
  claim (as_read(@stages) + @aside).all_distinct(scene => scene.id)
  // Only editing or deleting a scene can cost the author one, or any of its notes. This covers
  // methods that are added later. The private two are steps of the others.
  claim every method except [rewrite, change_scene, delete, empty_aside, take_out, unlink] {
    every scene in old @contents() { @contents().has(scene) }
  }

// A board as it's saved, which may have been changed by hand since.
pub data Layout { stages: List<Stage>, aside: List<Scene> }

pub Board is StandIn {
  rejection = "must not have a scene twice"
  fn stand_in(self) -> Layout { Layout { stages: @stages, aside: @aside } }
  fn from_stand_in(take layout: Layout) -> Board? { Board.of(layout.stages, layout.aside) }
}

fn ids_differ(scenes: [Scene]) -> Bool {
  claim result == scenes.all_distinct(scene => scene.id)

  for at, scene in scenes {
    if scenes[..at].any(earlier => earlier.id == scene.id) { return false }
  }

  true
}

// Returns none if two scenes have the same id.
pub fn Board.of(take stages: List<Stage>, take aside: List<Scene>) -> Board? {
  claim match result {
    some(board) => identical(board.stages, stages) and identical(board.aside, aside)
    none => not (as_read(stages) + aside).all_distinct(scene => scene.id)
  }

  if ids_differ(reading_order(stages) + aside) { Board { stages, aside } } else { none }
}

pub spec fn Board.contents(self) -> List<Scene> { as_read(@stages) + @aside }

pub fn Board.all_scenes(self) -> List<Scene> { reading_order(@stages) + @aside }

pub fn Board.column(self, stage: Size?) -> [Scene] {
  claim identical(result, if stage is some(at) { @stages[at].scenes } else { @aside })

  if stage is some(at) { @stages[at].scenes } else { @aside }
}

pub fn Board.has_column(self, stage: Size?) -> Bool { stage is not some(at) or at < @stages.size }

// The same stages, with the same names and in the same order, whatever scenes they hold.
pub spec fn Board.has_stages_of(self, other: Board) -> Bool {
  @stages.size == other.stages.size
    and every at, stage in @stages { stage.name == other.stages[at].name }
}

// The two boards differ only in the scenes of one column.
pub spec fn Board.differs_only_in(self, other: Board, changed: Size?) -> Bool {
  @has_stages_of(other) and every column: Size? {
    if @has_column(column) and column != changed {
      identical(@column(column), other.column(column))
    }
  }
}

// Whether a scene could be put here, which may be below a column's last.
pub fn Board.has_gap(self, place: Place) -> Bool {
  @has_column(place.stage) and place.row <= @column(place.stage).size
}

pub fn Board.has_scene_at(self, place: Place) -> Bool {
  @has_column(place.stage) and place.row < @column(place.stage).size
}

pub fn Board.at(self, place: Place) -> read Scene { @column(place.stage)[place.row] }

pub fn Board.find(self, id: SceneId) -> Place? {
  claim match result {
    some(place) => @has_scene_at(place) and @at(place).id == id
    none => every scene in @contents() { scene.id != id }
  }

  for at, stage in @stages {
    if stage.scenes.find_where(scene => scene.id == id) is some(row) {
      return Place { stage: at, row }
    }
  }

  Place { stage: none, row: try @aside.find_where(scene => scene.id == id) }
}

pub fn Board.scene(self, id: SceneId) -> Scene? {
  claim match result {
    some(scene) => scene.id == id and @contents().has(scene)
    none => every scene in @contents() { scene.id != id }
  }

  @at(try @find(id))
}

// Each of a column's scenes is one of the board's.
pub proof fn column_is_on_board(board: Board, column: Size?) {
  require board.has_column(column)
  claim every scene in board.column(column) { board.contents().has(scene) }
}

fn Board.take_out(edit self, place: Place) -> Scene {
  proved require @has_scene_at(place)
  claim identical(result, old @at(place))
  claim is_permutation(old @contents(), @contents() + [result])
  claim identical(all_but(old @contents(), result.id), all_but(@contents(), result.id))
  claim every other in @contents() { other.id != result.id }
  claim @differs_only_in(old self, place.stage) and @has_gap(place)
  claim identical(@column(place.stage), (old @column(place.stage)).without(place.row))
  claim every column: Size? {
    if @has_column(column) {
      identical(@column(column), all_but(old @column(column), result.id))
    }
  }

  scene = if place.stage is some(at) {
    @stages[at].scenes.remove(place.row)
  } else {
    @aside.remove(place.row)
  }

  spec rest = as_read(@stages) + @aside
  spec index = as_read(@stages[..place.stage else @stages.size]).size + place.row
  prove index <= rest.size and identical(old @contents(), with_scene(rest, index, scene)) by {
    if place.stage is some(at) {
      row_added(@stages, old @stages, @aside, at, place.row, scene)
    }
  }

  proof scene_added(rest, index, scene)
  prove every column: Size? {
    if @has_column(column) {
      identical(@column(column), all_but(old @column(column), scene.id))
    }
  } by {
    column_is_on_board(self, column)
    filter_all(@column(column), it => it.id != scene.id)
    if column == place.stage { scene_added(@column(column), place.row, scene) }
  }

  scene
}

fn Board.put(edit self, scene: Scene, place: Place) {
  proved require @has_gap(place)
  proved require every other in @contents() { other.id != scene.id }
  claim @differs_only_in(old self, place.stage) and @has_column(place.stage)
  claim identical(@column(place.stage), with_scene(old @column(place.stage), place.row, scene))
  claim is_permutation(@contents(), old @contents() + [scene])
  claim identical(all_but(@contents(), scene.id), all_but(old @contents(), scene.id))

  spec rest = as_read(@stages) + @aside
  spec index = as_read(@stages[..place.stage else @stages.size]).size + place.row
  if place.stage is some(at) {
    @stages[at].scenes.insert(place.row, scene)
  } else {
    @aside.insert(place.row, scene)
  }

  prove index <= rest.size
      and identical(as_read(@stages) + @aside, with_scene(rest, index, scene)) by {
    if place.stage is some(at) {
      row_added(old @stages, @stages, @aside, at, place.row, scene)
    }
  }

  proof scene_added(rest, index, scene)
}

// `to.row` counts the rows that are left once the scene is lifted. Nothing happens if there's no
// such scene or column.
pub fn Board.move(edit self, id: SceneId, to: Place) {
  // No scene is lost, repeated or changed, so each keeps its notes wherever it goes.
  claim is_permutation(@contents(), old @contents())
  claim if old @find(id) is not none and old @has_column(to.stage) {
    @column(to.stage)[min(to.row, @column(to.stage).size - 1)].id == id
  }

  // The other scenes stay in the order that they had.
  claim identical(all_but(@contents(), id), all_but(old @contents(), id))

  // It has just `to.row` others above it, and no other scene changes its column.
  claim if old @scene(id) is some(scene) and old @has_column(to.stage) {
    @has_stages_of(old self) and every column: Size? {
      if @has_column(column) {
        others = all_but(old @column(column), id)
        identical(
          @column(column),
          if column == to.stage {
            with_scene(others, min(to.row, others.size), scene)
          } else {
            others
          },
        )
      }
    }
  } else {
    identical(self, old self)
  }

  from = @find(id) else return
  if not @has_column(to.stage) { return }
  scene = @take_out(from)
  @put(scene, Place { ..to, row: min(to.row, @column(to.stage).size) })
}

// Adds a scene at the foot of a column. Nothing happens if the board has its id already.
pub fn Board.add(edit self, scene: Scene, stage: Size?) {
  claim if old @find(scene.id) is none and old @has_column(stage) {
    is_permutation(@contents(), old @contents() + [scene])
      and identical(@column(stage), old @column(stage) + [scene])
      and @differs_only_in(old self, stage)
  } else {
    identical(self, old self)
  }

  if @find(scene.id) is none and @has_column(stage) {
    @put(scene, Place { stage, row: @column(stage).size })
  }
}

// Adds a scene with `place.row` others above it.
pub fn Board.insert(edit self, scene: Scene, place: Place) {
  claim if old @find(scene.id) is none and old @has_gap(place) {
    is_permutation(@contents(), old @contents() + [scene])
      and @differs_only_in(old self, place.stage)
      and identical(@column(place.stage), with_scene(old @column(place.stage), place.row, scene))
  } else {
    identical(self, old self)
  }

  if @find(scene.id) is none and @has_gap(place) { @put(scene, place) }
}

// A saved book may have a link to a scene that has gone. A new scene mustn't inherit it.
pub fn Board.unused_id(self, above: SceneId = 0) -> SceneId {
  claim every scene in @contents() { scene.id != result and not scene.setups.has(result) }
  claim result > above

  scenes = @all_scenes()
  var id = max(scenes.size, above) + 1
  while scenes.any(scene => scene.id == id or scene.setups.has(id)) { id += 1 }
  id
}

// Puts a new draft of a scene in the place of the one that has its id.
pub fn Board.rewrite(edit self, scene: Scene) {
  claim identical(all_but(@contents(), scene.id), all_but(old @contents(), scene.id))
  claim match old @find(scene.id) {
    some(place) => @differs_only_in(old self, place.stage)
      and identical(@column(place.stage), (old @column(place.stage)).with_item_at(place.row, scene))
    none => identical(self, old self)
  }

  place = @find(scene.id) else return
  _ = @take_out(place)
  @put(scene, place)
}

fn changed(take scene: Scene, make_change: pure fn(edit Scene)) -> Scene {
  make_change(edit scene)
  scene
}

// The scene keeps its id, or the change would land on another.
pub fn Board.change_scene(edit self, id: SceneId, make_change: pure fn(edit Scene)) {
  claim identical(all_but(@contents(), id), all_but(old @contents(), id))
  claim match old @find(id) {
    some(place) => @has_scene_at(place)
      and identical(@at(place), Scene { ..changed(old @at(place), make_change), id })
      and @differs_only_in(old self, place.stage)
      and identical(
        @column(place.stage),
        (old @column(place.stage)).with_item_at(place.row, @at(place)),
      )
    none => identical(self, old self)
  }

  scene = @scene(id) else return
  @rewrite(Scene { ..changed(scene, make_change), id })
}

// The other scenes that pay this one off: in reading order, and then those that are set aside.
pub fn Board.payoffs_of(self, id: SceneId) -> List<Scene> {
  claim identical(result, @contents().filter(it => it.id != id and it.setups.has(id)))

  @all_scenes().filter(it => it.id != id and it.setups.has(id))
}

// Deletes a scene for good. Its payoffs forget it, or a later scene that got its id would become
// their setup. Nothing happens unless they're all `named`, which is for those that the author has
// agreed to.
pub fn Board.delete(edit self, id: SceneId, named: [SceneId] = []) {
  // A scene that wasn't named loses nothing, and so never loses a setup.
  claim every scene in old @contents() {
    scene.id == id or named.has(scene.id) or @contents().has(scene)
  }

  // Every other scene stays in its column, in order, and loses nothing but that link.
  spec has_unnamed_payoff = any scene in old @contents() {
    scene.id != id and scene.setups.has(id) and not named.has(scene.id)
  }

  claim if old @find(id) is none or has_unnamed_payoff {
    identical(self, old self)
  } else {
    @has_stages_of(old self) and every column: Size? {
      if @has_column(column) {
        are_unlinked(@column(column), all_but(old @column(column), id), [id])
      }
    }
  }

  if @payoffs_of(id).any(payoff => not named.has(payoff.id)) { return }
  _ = @take_out(@find(id) else return)
  spec rest = self
  @unlink([id])
  prove every scene in rest.contents() { scene.setups.has(id) or @contents().has(scene) } by {
    if not scene.setups.has(id) { outlasts_unlinking(self, rest, id, scene) }
  }
}

proof fn outlasts_unlinking(now: Board, before: Board, setup: SceneId, scene: Scene) {
  require before.contents().has(scene) and not scene.setups.has(setup)
  require now.has_stages_of(before) and every column: Size? {
    if now.has_column(column) {
      are_unlinked(now.column(column), before.column(column), [setup])
    }
  }

  claim now.contents().has(scene)

  prove every column: Size? {
    if before.has_column(column) and before.column(column).has(scene) { now.contents().has(scene) }
  }

  prove before.column(none).has(scene)
    or any at in 0..before.stages.size { before.column(at).has(scene) }
}

spec fn needs_any(payoff: Scene, scenes: [Scene]) -> Bool {
  any setup in scenes { payoff.setups.has(setup.id) }
}

// The scenes in the book that pay off one that's set aside, in reading order.
pub fn Board.payoffs_of_aside(self) -> List<Scene> {
  claim identical(result, as_read(@stages).filter(it => needs_any(it, @aside)))

  reading_order(@stages).filter(payoff => @aside.any(setup => payoff.pays_off(setup)))
}

// Deletes every scene that's set aside, and the links to them. As with one scene, nothing happens
// unless the payoffs that will be left are all `named`.
pub fn Board.empty_aside(edit self, named: [SceneId] = []) {
  // A scene in the book that wasn't named loses nothing, and so never loses a setup.
  claim every scene in as_read(old @stages) { named.has(scene.id) or as_read(@stages).has(scene) }
  claim differ_only_in_links(as_read(@stages), as_read(old @stages))

  // Every scene in the book stays in its column, in order, and loses nothing but those links.
  spec has_unnamed_payoff = any scene in as_read(old @stages) {
    needs_any(scene, old @aside) and not named.has(scene.id)
  }

  claim if has_unnamed_payoff {
    identical(self, old self)
  } else {
    @aside.is_empty() and @has_stages_of(old self) and every at, stage in @stages {
      are_unlinked(stage.scenes, old @stages[at].scenes, (old @aside).map(it => it.id))
    }
  }

  if @payoffs_of_aside().any(payoff => not named.has(payoff.id)) { return }
  gone = @aside.map(scene => scene.id)
  @aside.clear()
  spec rest = self
  @unlink(gone)
  prove every at, stage in @stages { are_unlinked(stage.scenes, old @stages[at].scenes, gone) } by {
    prove are_unlinked(@column(at), rest.column(at), gone)
  }

  proof read_unlinked(@stages, old @stages, gone)
  prove every at, scene in as_read(old @stages) {
    needs_any(scene, old @aside) or identical(as_read(@stages)[at], scene)
  }
}

// What's true of each column is true of the whole reading order.
proof fn read_unlinked(now: [Stage], before: [Stage], gone: [SceneId]) {
  require now.size == before.size
  require every at, stage in now { are_unlinked(stage.scenes, before[at].scenes, gone) }
  claim are_unlinked(as_read(now), as_read(before), gone)

  if now.size > 0 {
    read_unlinked(now[..now.size - 1], before[..now.size - 1], gone)
  }
}

// `now` is `before` with the links to some setups taken out, and no other change.
spec fn are_unlinked(now: [Scene], before: [Scene], gone: [SceneId]) -> Bool {
  now.size == before.size and every row, scene in now {
    identical(scene, Scene { ..before[row], setups: scene.setups })
      and scene.setups == before[row].setups.filter(it => not gone.has(it))
  }
}

fn Board.unlink(edit self, gone: [SceneId]) {
  claim @has_stages_of(old self) and every column: Size? {
    if @has_column(column) { are_unlinked(@column(column), old @column(column), gone) }
  }

  for edit stage in @stages { unlink_all(edit stage.scenes, gone) }
  unlink_all(edit @aside, gone)
  proof same_ids(@stages, old @stages, @aside, old @aside)
}

fn unlink_all(edit scenes: List<Scene>, gone: [SceneId]) {
  claim are_unlinked(scenes, old scenes, gone)

  for edit scene in scenes { scene.setups.retain(it => not gone.has(it)) }
}

// Adds a stage that has no name or scenes yet, with `at` others before it.
pub fn Board.add_stage(edit self, at: Size) {
  claim identical(as_read(@stages), as_read(old @stages))
  claim identical(@aside, old @aside)
  claim if at <= old @stages.size {
    identical(@stages, old @stages[..at] + [Stage { name: "" }] + old @stages[at..])
  }

  if at > @stages.size { return }
  @stages.insert(at, Stage { name: "" })
}

pub fn Board.rename_stage(edit self, at: Size, name: Str) {
  claim identical(as_read(@stages), as_read(old @stages))
  claim identical(@aside, old @aside)
  claim if at < old @stages.size {
    identical(@stages, (old @stages).with_item_at(at, Stage { ..old @stages[at], name }))
  }

  if at >= @stages.size { return }
  @stages[at].name = name
}

// Swaps a stage with the one to its right. Their scenes go with them.
pub fn Board.swap_stages(edit self, left: Size) {
  claim is_permutation(@contents(), old @contents())
  claim identical(@aside, old @aside)
  claim identical(
    @stages,
    if left + 1 < old @stages.size { (old @stages).swapped(left, left + 1) } else { old @stages },
  )

  if left + 1 >= @stages.size { return }
  @stages.swap(left, left + 1)
  proof stages_swapped(old @stages, @aside, left)
}

// The stage's scenes are set aside, and so none is lost.
pub fn Board.remove_stage(edit self, at: Size) {
  claim is_permutation(@contents(), old @contents())
  claim if at < old @stages.size {
    identical(@stages, (old @stages).without(at))
      and identical(@aside, old @aside + old @stages[at].scenes)
  } else {
    identical(self, old self)
  }

  if at >= @stages.size { return }
  proof stage_set_aside(@stages, @aside, at)
  @aside.append(@stages.remove(at).scenes)
}
