// The board's methods that add, rename, move and remove stages.
part of board

// Adds a stage that has no name or scenes yet, with `at` others before it.
pub fn Board.add_stage(edit self, at: Size) {
  claim identical(as_read(@stages), as_read(old @stages))
  claim identical(@aside, old @aside)
  claim if at <= old @stages.size {
    identical(@stages, old @stages[..at] + [Stage { name: "" }] + old @stages[at..])
  }

  if at > @stages.size { return }
  @stages.insert(at, Stage { name: "" })
}

pub fn Board.rename_stage(edit self, at: Size, name: Str) {
  claim identical(as_read(@stages), as_read(old @stages))
  claim identical(@aside, old @aside)
  claim if at < old @stages.size {
    identical(@stages, (old @stages).with_item_at(at, Stage { ..old @stages[at], name }))
  }

  if at >= @stages.size { return }
  @stages[at].name = name
}

// Swaps a stage with the one to its right. Their scenes go with them.
pub fn Board.swap_stages(edit self, left: Size) {
  claim is_permutation(@contents(), old @contents())
  claim identical(@aside, old @aside)
  claim identical(
    @stages,
    if left + 1 < old @stages.size { (old @stages).swapped(left, left + 1) } else { old @stages },
  )

  if left + 1 >= @stages.size { return }
  @stages.swap(left, left + 1)
  proof stages_swapped(old @stages, @aside, left)
}

// The stage's scenes are set aside, and so none is lost.
pub fn Board.remove_stage(edit self, at: Size) {
  claim is_permutation(@contents(), old @contents())
  claim if at < old @stages.size {
    identical(@stages, (old @stages).without(at))
      and identical(@aside, old @aside + old @stages[at].scenes)
  } else {
    identical(self, old self)
  }

  if at >= @stages.size { return }
  proof stage_set_aside(@stages, @aside, at)
  @aside.append(@stages.remove(at).scenes)
}
