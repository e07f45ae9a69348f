// A payoff has to be read after each of its setups.
import ./board { Board }
import ./scene { Scene, SceneId }
import ./stage { as_read, reading_order }

// A payoff that the reader would reach without having read this setup.
pub data Flag { payoff: SceneId, setup: SceneId }

// Each payoff that's read before its setup, and nothing else.
pub spec fn are_the_early_payoffs(flags: [Flag], order: [Scene]) -> Bool {
  (every flag in flags { is_early(order, flag) }) and every early in 0..order.size {
    every late in early + 1..order.size {
      if order[early].setups.has(order[late].id) {
        flags.has(Flag { payoff: order[early].id, setup: order[late].id })
      }
    }
  }
}

pub fn early_payoffs(order: [Scene]) -> List<Flag> {
  claim are_the_early_payoffs(result, order)

  var flags = List<Flag>()
  for at, payoff in order {
    for setup in order[at + 1..] {
      if payoff.pays_off(setup) { flags.push(Flag { payoff: payoff.id, setup: setup.id }) }
    }
  }

  flags
}

spec fn is_early(order: [Scene], flag: Flag) -> Bool {
  any early in 0..order.size {
    any late in early + 1..order.size {
      order[early].id == flag.payoff
        and order[late].id == flag.setup
        and order[early].setups.has(flag.setup)
    }
  }
}

// Each payoff in the book whose setup has been set aside, and so is never read at all.
pub fn stranded_payoffs(board: Board) -> List<Flag> {
  spec order = as_read(board.stages)
  claim every payoff in order {
    every setup in board.aside {
      if payoff.setups.has(setup.id) { result.has(Flag { payoff: payoff.id, setup: setup.id }) }
    }
  }

  claim every flag in result {
    (any payoff in order { payoff.id == flag.payoff and payoff.setups.has(flag.setup) })
      and any setup in board.aside { setup.id == flag.setup }
  }

  var flags = List<Flag>()
  for payoff in reading_order(board.stages) {
    for setup in board.aside {
      if payoff.pays_off(setup) { flags.push(Flag { payoff: payoff.id, setup: setup.id }) }
    }
  }

  flags
}
