// Which scenes the text that's typed under "Pays off" could mean.
import ./board { Board }
import ./names { key_of }
import ./scene { Scene, SceneId }

// The other scenes that have this whole title. Titles match as they do in a pasted list.
pub fn others_titled(board: Board, payoff: SceneId, typed: Str) -> List<Scene> {
  claim every scene: Scene {
    result.has(scene)
      == (board.contents().has(scene)
        and scene.id != payoff
        and key_of(scene.title) == key_of(typed))
  }

  // So a title that only one has is never taken for several.
  claim result.all_distinct(scene => scene.id)

  key = key_of(typed)
  board.all_scenes().filter(scene => scene.id != payoff and key_of(scene.title) == key)
}
