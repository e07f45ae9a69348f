import ./helpers { board_of, ids }

fn row(id: SceneId, destination: Destination = :as_above) -> Listed {
  Listed { id, title: "New {id}", destination }
}

// Each column's name and its scenes' ids, and then those set aside.
fn layout(board: Board) -> Text {
  columns = board.stages.map(stage => "{stage.name}: {ids(stage.scenes)}")
  (columns + ["{ids(board.aside)}"]).join(" ")
}

fn after(rows: [Listed]) -> Text { layout(merged(board_of([[1, 2], [3]], [4, 5]), rows)) }

test "a new scene follows the row above's in its column, and otherwise goes at the foot" {
  expect after([row(1), row(7), row(8, :stage("STAGE  0")), row(9, :stage("Stage 1"))])
    == "Stage 0: [1, 7, 8, 2] Stage 1: [3, 9] [4, 5]"
  expect after([row(4), row(7), row(8, :aside), row(3), row(9, :aside)])
    == "Stage 0: [1, 2] Stage 1: [3] [4, 7, 8, 5, 9]"
}

test "a first row with no stage goes in the leftmost column, which may be Set aside" {
  expect after([row(7)]) == "Stage 0: [1, 2, 7] Stage 1: [3] [4, 5]"
  expect layout(merged(board_of([], [4]), [row(7)])) == "[4, 7]"
}

test "a new stage goes just right of the row above's scene, or else last, and is made once" {
  expect after([row(1), row(7, :stage("Spark")), row(3), row(8, :stage("spark"))])
    == "Stage 0: [1, 2] Spark: [7, 8] Stage 1: [3] [4, 5]"
  expect after([row(7, :stage("End")), row(4), row(8, :stage("Coda"))])
    == "Stage 0: [1, 2] Stage 1: [3] End: [7] Coda: [8] [4, 5]"
}

test "a scene that's on the board stays where it is, and keeps its title" {
  board = board_of([[1, 2], [3]], [4])
  expect merged(board, [row(3, :aside), row(2, :stage("End")), row(4, :stage("Stage 0"))]) == board
}

test "a new scene starts with no words, both leads, no shifts and someone else's viewpoint" {
  scene = merged(board_of([[]]), [row(7)]).stages[0].scenes[0]
  expect scene.words == 0 and scene.viewpoint is none and scene.has(:first) and scene.has(:second)
  expect scene.first.shift == 0 and scene.second.shift == 0
}
