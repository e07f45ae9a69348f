import ./helpers { board_of, link }
import ./setups { early_payoffs }

type SmallId = Int where 1 <= it <= 6

test "a scene fits between its last setup and its first payoff" {
  var board = board_of([[1, 2, 3], [4, 5, 6]])
  for (payoff, setup) in [(3, 1), (3, 2), (5, 3), (6, 3)] { link(edit board, payoff, setup) }
  lifted = lift(board, 3) else panic("no scene")
  expect List.filled_by(3, row => lifted.fit_at(0, row)) == [:too_early, :too_early, :fits]
  expect List.filled_by(4, row => lifted.fit_at(1, row)) == [:fits, :fits, :too_late, :too_late]
  expect lifted.last_setup()?.id == 2 and lifted.first_payoff()?.id == 5
}

test "two scenes that set each other up fit nowhere" {
  var board = board_of([[1, 2]])
  link(edit board, 1, 2)
  link(edit board, 2, 1)
  lifted = lift(board, 1) else panic("no scene")
  expect lifted.fit_at(0, 0) == :too_early and lifted.fit_at(0, 1) == :too_late
  expect not lifted.fits_somewhere()
}

test "what each gap promises is what a move there does" (
  links: List<(SmallId, SmallId)>,
  id: SmallId,
) {
  var board = board_of([[1, 2], [], [3, 4, 5]], aside: [6])
  for (payoff, setup) in links.first_items(8) { link(edit board, payoff, setup) }
  lifted = lift(board, id) else panic("no scene")
  for at, stage in lifted.stages {
    for row in 0..=stage.scenes.size {
      var moved = copy board
      moved.move(id, Place { stage: at, row })
      flags = early_payoffs(reading_order(moved.stages))
      expect (lifted.fit_at(at, row) is :too_early | :torn) == flags.any(flag => flag.payoff == id)
      expect (lifted.fit_at(at, row) is :too_late | :torn) == flags.any(flag => flag.setup == id)
    }
  }
}
