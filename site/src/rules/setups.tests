import ./helpers { board_of, link }
import ./stage { reading_order }

test "a payoff is flagged above its setup, or in a column to its left" {
  var board = board_of([[1, 2, 3], [4, 5]])
  link(edit board, 1, 2)
  link(edit board, 3, 4)
  link(edit board, 4, 3)
  link(edit board, 5, 1)
  expect early_payoffs(reading_order(board.stages))
    == [Flag { payoff: 1, setup: 2 }, Flag { payoff: 3, setup: 4 }]
}

test "a setup that's set aside strands its payoff, and a payoff that's set aside needs nothing" {
  var board = board_of([[1, 2]], aside: [3, 4])
  link(edit board, 1, 3)
  link(edit board, 4, 2)
  link(edit board, 4, 3)
  expect early_payoffs(reading_order(board.stages)).is_empty()
  expect stranded_payoffs(board) == [Flag { payoff: 1, setup: 3 }]
}
