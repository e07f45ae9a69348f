// The columns of the board, and the order in which their scenes are read.
import ./scene { Scene }

pub data Stage { name: Text, scenes: List<Scene> = [] }

// Down each column, and then to the right.
pub spec fn as_read(stages: [Stage]) -> List<Scene> { stages.flat_map(stage => stage.scenes) }

pub fn reading_order(stages: [Stage]) -> List<Scene> {
  claim identical(result, as_read(stages))

  var order = List<Scene>()
  for stage in stages { order.extend(stage.scenes) }
  order
}

// How many scenes are read before this row of this stage.
pub fn position(stages: [Stage], stage: Size, row: Size) -> Int {
  require stage < stages.size
  claim result == as_read(stages[..stage]).size + row
  claim if row < stages[stage].scenes.size {
    as_read(stages).get(result) == stages[stage].scenes[row]
  }

  proof splits_at(stages, stage)
  stages[..stage].sum(earlier => earlier.scenes.size) + row
}

// A column is read whole, after those to its left and before those to its right.
pub proof fn splits_at(stages: [Stage], at: Size) {
  require at < stages.size
  claim identical(
    as_read(stages),
    as_read(stages[..at]) + stages[at].scenes + as_read(stages[at + 1..]),
  )
}
