// What the rules' tests share. A small board is written as its scenes' ids.
import ./board { Board }
import ./book { Book }
import ./preview { Preview }
import ./scene { Scene, SceneId }
import ./scene_list { SceneList }
import ./stage { Stage }

pub fn scenes_of(ids: [SceneId]) -> List<Scene> {
  ids.map(id => Scene { id, title: "Scene {id}", notes: "Notes on {id}" })
}

pub fn board_of(columns: [List<SceneId>], aside: [SceneId] = []) -> Board {
  stages =
    List.filled_by(columns.size, at => Stage { name: "Stage {at}", scenes: scenes_of(columns[at]) })
  Board.of(stages, scenes_of(aside)) else panic("the test repeats an id")
}

pub fn ids(scenes: [Scene]) -> List<SceneId> { scenes.map(scene => scene.id) }

pub fn link(edit board: Board, payoff: SceneId, setup: SceneId) {
  board.change_scene(payoff, scene => scene.setups.push(setup))
}

// A scene list, in whose lines | stands for a tab.
pub fn tabbed(lines: [Str]) -> Text { lines.join("\n").replace("|", "\t") }

pub fn preview_of(text: Str, book: Book) -> Preview { Preview.of(SceneList.read(text, book), book) }
