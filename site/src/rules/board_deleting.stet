// The board's methods that delete scenes, and find the payoffs to ask about first.
part of board

// The other scenes that pay this one off: in reading order, and then those that are set aside.
pub fn Board.payoffs_of(self, id: SceneId) -> List<Scene> {
  claim identical(result, @contents().filter(it => it.id != id and it.setups.has(id)))

  @all_scenes().filter(it => it.id != id and it.setups.has(id))
}

// Deletes a scene for good. Its payoffs forget it, or a later scene that got its id would become
// their setup. Nothing happens unless they're all `named`, which is for those that the author has
// agreed to.
pub fn Board.delete(edit self, id: SceneId, named: [SceneId] = []) {
  // A scene that wasn't named loses nothing, and so never loses a setup.
  claim every scene in old @contents() {
    scene.id == id or named.has(scene.id) or @contents().has(scene)
  }

  // Every other scene stays in its column, in order, and loses nothing but that link.
  spec has_unnamed_payoff = any scene in old @contents() {
    scene.id != id and scene.setups.has(id) and not named.has(scene.id)
  }

  claim if old @find(id) is none or has_unnamed_payoff {
    identical(self, old self)
  } else {
    @has_stages_of(old self) and every column: Size? {
      if @has_column(column) {
        are_unlinked(@column(column), all_but(old @column(column), id), [id])
      }
    }
  }

  if @payoffs_of(id).any(payoff => not named.has(payoff.id)) { return }
  _ = @take_out(@find(id) else return)
  spec rest = self
  @unlink([id])
  prove every scene in rest.contents() { scene.setups.has(id) or @contents().has(scene) } by {
    if not scene.setups.has(id) { outlasts_unlinking(self, rest, id, scene) }
  }
}

// The scenes in the book that pay off one that's set aside, in reading order.
pub fn Board.payoffs_of_aside(self) -> List<Scene> {
  claim identical(result, as_read(@stages).filter(it => needs_any(it, @aside)))

  reading_order(@stages).filter(payoff => @aside.any(setup => payoff.pays_off(setup)))
}

// Deletes every scene that's set aside, and the links to them. As with one scene, nothing happens
// unless the payoffs that will be left are all `named`.
pub fn Board.empty_aside(edit self, named: [SceneId] = []) {
  // A scene in the book that wasn't named loses nothing, and so never loses a setup.
  claim every scene in as_read(old @stages) { named.has(scene.id) or as_read(@stages).has(scene) }
  claim differ_only_in_links(as_read(@stages), as_read(old @stages))

  // Every scene in the book stays in its column, in order, and loses nothing but those links.
  spec has_unnamed_payoff = any scene in as_read(old @stages) {
    needs_any(scene, old @aside) and not named.has(scene.id)
  }

  claim if has_unnamed_payoff {
    identical(self, old self)
  } else {
    @aside.is_empty() and @has_stages_of(old self) and every at, stage in @stages {
      are_unlinked(stage.scenes, old @stages[at].scenes, (old @aside).map(it => it.id))
    }
  }

  if @payoffs_of_aside().any(payoff => not named.has(payoff.id)) { return }
  gone = @aside.map(scene => scene.id)
  @aside.clear()
  spec rest = self
  @unlink(gone)
  prove every at, stage in @stages { are_unlinked(stage.scenes, old @stages[at].scenes, gone) } by {
    prove are_unlinked(@column(at), rest.column(at), gone)
  }

  proof read_unlinked(@stages, old @stages, gone)
  prove every at, scene in as_read(old @stages) {
    needs_any(scene, old @aside) or identical(as_read(@stages)[at], scene)
  }
}

fn Board.unlink(edit self, gone: [SceneId]) {
  claim @has_stages_of(old self) and every column: Size? {
    if @has_column(column) { are_unlinked(@column(column), old @column(column), gone) }
  }

  for edit stage in @stages { unlink_all(edit stage.scenes, gone) }
  unlink_all(edit @aside, gone)
  proof same_ids(@stages, old @stages, @aside, old @aside)
}

fn unlink_all(edit scenes: List<Scene>, gone: [SceneId]) {
  claim are_unlinked(scenes, old scenes, gone)

  for edit scene in scenes { scene.setups.retain(it => not gone.has(it)) }
}
