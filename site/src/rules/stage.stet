// The columns of the board, and the order in which their scenes are read.
import ./names { one_line }
import ./scene { Scene, SceneId }

pub data Stage { name: Text, scenes: List<Scene> = [] }

pub fn Stage.heading(self) -> Text { one_line(@name, "Untitled stage") }

// Down each column, and then to the right.
pub spec fn as_read(stages: [Stage]) -> List<Scene> { stages.flat_map(stage => stage.scenes) }

pub fn reading_order(stages: [Stage]) -> List<Scene> {
  claim identical(result, as_read(stages))

  var order = List<Scene>()
  for stage in stages { order.extend(stage.scenes) }
  order
}

// Scenes are numbered from 1, and one that's set aside has no number.
pub fn number_in(order: [Scene], id: SceneId) -> Int? {
  claim match result {
    some(number) => 1 <= number <= order.size and order[number - 1].id == id
    none => every scene in order { scene.id != id }
  }

  (try order.find_where(scene => scene.id == id)) + 1
}

// How many scenes are read before this row of this stage.
pub fn position(stages: [Stage], stage: Size, row: Size) -> Int {
  require stage < stages.size
  claim result == as_read(stages[..stage]).size + row
  claim if row < stages[stage].scenes.size {
    as_read(stages).get(result) == stages[stage].scenes[row]
  }

  stages[..stage].sum(earlier => earlier.scenes.size) + row
}

// A column is read whole, after those to its left and before those to its right.
pub proof fn splits_at(stages: [Stage], at: Size) {
  require at < stages.size
  claim identical(
    as_read(stages),
    as_read(stages[..at]) + stages[at].scenes + as_read(stages[at + 1..]),
  )
}

// A scene is read before those below it, and before all those in the columns to its right.
pub proof fn read_earlier(
  stages: [Stage],
  column: Size,
  row: Size,
  later_column: Size,
  later_row: Size,
) {
  require column < stages.size and row < stages[column].scenes.size
  require later_column < stages.size and later_row < stages[later_column].scenes.size
  require column < later_column or (column == later_column and row < later_row)

  spec early = as_read(stages[..column]).size + row
  spec late = as_read(stages[..later_column]).size + later_row
  claim early < late < as_read(stages).size
  claim identical(as_read(stages)[early], stages[column].scenes[row])
  claim identical(as_read(stages)[late], stages[later_column].scenes[later_row])
}
