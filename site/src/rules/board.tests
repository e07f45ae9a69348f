import ./helpers { board_of, ids, link, scenes_of }

test "scenes are read down each column and then to the right" {
  board = board_of([[4, 1], [], [5, 2, 3]], aside: [9])
  expect ids(reading_order(board.stages)) == [4, 1, 5, 2, 3]
}

test "a scene moves within its column, and to another" {
  var board = board_of([[1, 2, 3], [4]])
  board.move(1, Place { stage: 0, row: 2 })
  expect ids(board.column(0)) == [2, 3, 1]
  board.move(3, Place { stage: 1, row: 0 })
  expect ids(board.column(0)) == [2, 1] and ids(board.column(1)) == [3, 4]
}

test "a scene that's set aside leaves the reading order, and comes back with its notes" {
  var board = board_of([[1, 2]])
  board.move(1, Place { stage: none, row: 0 })
  expect ids(reading_order(board.stages)) == [2]
  board.move(1, Place { stage: 0, row: 99 })
  expect board.column(0) == scenes_of([2, 1])
}

test "a move of a scene that has gone, or to a stage that has, changes nothing" {
  var board = board_of([[1, 2]])
  board.move(7, Place { stage: 0, row: 0 })
  board.move(1, Place { stage: 1, row: 0 })
  expect board == board_of([[1, 2]])
}

test "a board can't have a scene twice" {
  expect Board.of([Stage { name: "Meeting", scenes: scenes_of([1]) }], scenes_of([1])) is none
}

test "a new scene goes at the foot of its column, with an id that no other has" {
  var board = board_of([[1], [2]], aside: [4])
  board.add(Scene { id: board.unused_id() }, 0)
  expect ids(board.all_scenes()) == [1, 5, 2, 4]
}

test "a rewritten scene stays where it was" {
  var board = board_of([[1, 2, 3]], aside: [4])
  board.rewrite(Scene { id: 2, title: "The storm" })
  board.rewrite(Scene { id: 4, title: "The dream" })
  expect board.all_scenes().map(it => it.title) == ["Scene 1", "The storm", "Scene 3", "The dream"]
}

test "a deleted scene stops being a setup, even of a scene that's set aside" {
  var board = board_of([[1, 2, 4]], aside: [3])
  board.rewrite(Scene { id: 2, setups: [1, 4] })
  board.rewrite(Scene { id: 3, setups: [4] })
  board.delete(4, named: [2, 3])
  expect board.all_scenes() == scenes_of([1]) + [Scene { id: 2, setups: [1] }, Scene { id: 3 }]
}

test "a deletion leaves all else about the other scenes as it was" {
  var board = board_of([[1, 2], [3]], aside: [4, 5])
  for payoff in [1, 3, 4] { link(edit board, payoff, 2) }
  board.delete(2, named: [1, 3, 4])
  expect board == board_of([[1], [3]], aside: [4, 5])
}

test "a scene's payoffs are listed once each, in reading order, and it isn't one of them" {
  var board = board_of([[5, 2], [3, 1]], aside: [6, 4])
  for payoff in [4, 1, 1, 2, 5] { link(edit board, payoff, 2) }
  expect ids(board.payoffs_of(2)) == [5, 1, 4] and board.payoffs_of(3).is_empty()
}

test "a scene isn't deleted while one of its payoffs hasn't been named" {
  var board = board_of([[1, 2]], aside: [3])
  for payoff in [1, 3] { link(edit board, payoff, 2) }
  before = copy board
  board.delete(2, named: [each(1, 3)])
  expect board == before
}

test "emptying Set aside needs no names if the only payoffs are set aside too" {
  var board = board_of([[1, 2], [3]], aside: [4, 5])
  for setup in [1, 4] { link(edit board, 5, setup) }
  expect board.payoffs_of_aside().is_empty()
  board.empty_aside()
  expect board == board_of([[1, 2], [3]])
}

test "emptying Set aside waits for each payoff to be named, and takes just the links to it" {
  var board = board_of([[3, 2], [1]], aside: [4, 5])
  for (payoff, setup) in [(1, 4), (1, 2), (1, 5), (3, 5)] { link(edit board, payoff, setup) }
  expect ids(board.payoffs_of_aside()) == [3, 1]
  before = copy board
  board.empty_aside(named: [each(1, 3)])
  expect board == before
  board.empty_aside(named: [1, 3])
  var expected = board_of([[3, 2], [1]])
  link(edit expected, 1, 2)
  expect board == expected
}

test "a change to one scene can't land on another, or bring back one that has gone" {
  var board = board_of([[1, 2]], aside: [3])
  board.change_scene(1, scene => scene.id = 3)
  board.change_scene(7, scene => scene.title = "Gone")
  board.rewrite(Scene { id: 7 })
  board.delete(7)
  expect board == board_of([[1, 2]], aside: [3])
}

test "stages are added, renamed and swapped" {
  var board = board_of([[1, 2], [3]])
  board.add_stage(2)
  board.rename_stage(2, "Epilogue")
  board.rename_stage(0, "Meeting")
  board.swap_stages(0)
  board.swap_stages(2)
  expect board.stages.map(stage => stage.name) == ["Stage 1", "Meeting", "Epilogue"]
  expect ids(reading_order(board.stages)) == [3, 1, 2]
}

test "removing a stage sets its scenes aside" {
  var board = board_of([[1], [2, 3], [4]], aside: [5])
  board.remove_stage(1)
  expect ids(reading_order(board.stages)) == [1, 4]
  expect board.aside == scenes_of([5, 2, 3])
}
