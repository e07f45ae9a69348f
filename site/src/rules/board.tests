import ./helpers { board_of, ids, scenes_of }

test "scenes are read down each column and then to the right" {
  board = board_of([[4, 1], [], [5, 2, 3]], aside: [9])
  expect ids(reading_order(board.stages)) == [4, 1, 5, 2, 3]
}

test "a scene moves within its column, and to another" {
  var board = board_of([[1, 2, 3], [4]])
  board.move(1, Place { stage: 0, row: 2 })
  expect ids(board.column(0)) == [2, 3, 1]
  board.move(3, Place { stage: 1, row: 0 })
  expect ids(board.column(0)) == [2, 1] and ids(board.column(1)) == [3, 4]
}

test "a scene that's set aside leaves the reading order, and comes back with its notes" {
  var board = board_of([[1, 2]])
  board.move(1, Place { stage: none, row: 0 })
  expect ids(reading_order(board.stages)) == [2]
  board.move(1, Place { stage: 0, row: 99 })
  expect board.column(0) == scenes_of([2, 1])
}

test "a move of a scene that has gone, or to a stage that has, changes nothing" {
  var board = board_of([[1, 2]])
  board.move(7, Place { stage: 0, row: 0 })
  board.move(1, Place { stage: 1, row: 0 })
  expect board == board_of([[1, 2]])
}

test "a board can't have a scene twice" {
  expect Board.of([Stage { name: "Meeting", scenes: scenes_of([1]) }], scenes_of([1])) is none
}
