// A payoff has to be read after each of its setups.
import ./scene { Scene, SceneId }
import ./stage { Stage, read_earlier, reading_order }

// A payoff that the reader would reach without having read this setup.
pub data Flag { payoff: SceneId, setup: SceneId }

// Each payoff that's read before its setup.
pub fn early_payoffs(order: [Scene]) -> List<Flag> {
  claim every early in 0..order.size {
    every late in early + 1..order.size {
      if order[early].setups.has(order[late].id) {
        result.has(Flag { payoff: order[early].id, setup: order[late].id })
      }
    }
  }

  claim every flag in result { is_early(order, flag) }

  var flags = List<Flag>()
  for at, payoff in order {
    for setup in order[at + 1..] {
      if payoff.pays_off(setup) { flags.push(Flag { payoff: payoff.id, setup: setup.id }) }
    }
  }

  flags
}

spec fn is_early(order: [Scene], flag: Flag) -> Bool {
  any early in 0..order.size {
    any late in early + 1..order.size {
      order[early].id == flag.payoff
        and order[late].id == flag.setup
        and order[early].setups.has(flag.setup)
    }
  }
}

// The same rule as the author sees it: a payoff is flagged if its setup is lower in its column, or
// anywhere in a column to its right.
pub proof fn flagged_on_the_board(
  stages: [Stage],
  column: Size,
  row: Size,
  setup_column: Size,
  setup_row: Size,
) {
  require column < stages.size and row < stages[column].scenes.size
  require setup_column < stages.size and setup_row < stages[setup_column].scenes.size
  require column < setup_column or (column == setup_column and row < setup_row)

  spec payoff = stages[column].scenes[row]
  spec setup = stages[setup_column].scenes[setup_row]
  claim if payoff.setups.has(setup.id)
      and reading_order(stages) returns order
      and early_payoffs(order) returns flags {
    flags.has(Flag { payoff: payoff.id, setup: setup.id })
  }

  read_earlier(stages, column, row, setup_column, setup_row)
}

// Each payoff in the book whose setup has been set aside, and so is never read at all.
pub fn stranded_payoffs(order: [Scene], aside: [Scene]) -> List<Flag> {
  claim every payoff in order {
    every setup in aside {
      if payoff.setups.has(setup.id) { result.has(Flag { payoff: payoff.id, setup: setup.id }) }
    }
  }

  var flags = List<Flag>()
  for payoff in order {
    for setup in aside {
      if payoff.pays_off(setup) { flags.push(Flag { payoff: payoff.id, setup: setup.id }) }
    }
  }

  flags
}
