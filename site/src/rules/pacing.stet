// How the story moves against its word count: the two arcs, and the stretches that drag.
import ./scene { Lead, Scene, differ_only_in_links }

pub fn word_count(scenes: [Scene]) -> Int { scenes.sum(scene => Int(scene.words)) }

// A lead's trust once this many words have been read.
pub data Point { words: Int, trust: Int }

spec fn shift_in(scene: Scene, lead: Lead) -> Int {
  if lead == :first { scene.first.shift } else { scene.second.shift }
}

// The point before the first scene, and then one for the end of each.
pub spec fn is_arc(points: [Point], order: [Scene], lead: Lead, opening_trust: Int) -> Bool {
  points.size == order.size + 1 and every read in 0..=order.size {
    points[read].words == order[..read].sum(scene => Int(scene.words))
      and points[read].trust == opening_trust + order[..read].sum(scene => shift_in(scene, lead))
  }
}

pub fn arc(order: [Scene], lead: Lead, opening_trust: Int) -> List<Point> {
  claim is_arc(result, order, lead, opening_trust)

  var point = Point { words: 0, trust: opening_trust }
  var points: List<Point> = [point]
  for scene in order {
    point = Point { words: point.words + scene.words, trust: point.trust + scene.part(lead).shift }
    points.push(point)
  }

  points
}

pub type Lull =
  | apart  // The couple don't share a scene.
  | still  // Neither lead's trust shifts.

pub fn Lull.label(self) -> Text {
  match self {
    :apart => "Apart"
    :still => "Nothing shifts"
  }
}

pub fn Lull.covers(self, scene: Scene) -> Bool {
  spec has_first = scene.first.appears or scene.viewpoint == Lead.first
  spec has_second = scene.second.appears or scene.viewpoint == Lead.second
  claim if self == :apart { result == (not has_first or not has_second) }
  claim if self == :still {
    result == (scene.first.shift.abs() + scene.second.shift.abs() == 0)
  }

  match self {
    :apart => not (scene.has(:first) and scene.has(:second))
    :still => scene.first.shift == 0 and scene.second.shift == 0
  }
}

// The scenes at `from..to` in the reading order.
pub data Stretch { lull: Lull, from: Size, to: Size, words: Int }

// The lull covers all of these scenes, and neither of their neighbors.
spec fn is_whole_run(order: [Scene], lull: Lull, from: Int, to: Int) -> Bool {
  0 <= from < to <= order.size
    and (every at in from..to { lull.covers(order[at]) })
    and (from == 0 or not lull.covers(order[from - 1]))
    and (to == order.size or not lull.covers(order[to]))
}

spec fn is_long_run(order: [Scene], lull: Lull, least_words: Int, from: Int, to: Int) -> Bool {
  is_whole_run(order, lull, from, to)
    and order[from..to].sum(scene => Int(scene.words)) >= least_words
}

// All of these are long runs of the lull, and have their words counted correctly.
spec fn are_real(found: [Stretch], order: [Scene], lull: Lull, least_words: Int) -> Bool {
  every it in found {
    it.lull == lull
      and is_long_run(order, lull, least_words, it.from, it.to)
      and it.words == order[it.from..it.to].sum(scene => Int(scene.words))
  }
}

// Each one ends before the next begins, so none is there twice.
spec fn are_in_order(found: [Stretch]) -> Bool {
  every at in 1..found.size { found[at - 1].to <= found[at].from }
}

// Each unbroken run of the lull that has at least `least_words`, once and in reading order.
pub spec fn are_the_stretches(
  found: [Stretch],
  order: [Scene],
  lull: Lull,
  least_words: Int,
) -> Bool {
  are_real(found, order, lull, least_words)
    and are_in_order(found)
    and every from in 0..order.size {
      every to in 0..=order.size {
        if is_long_run(order, lull, least_words, from, to) {
          any it in found { it.from == from and it.to == to }
        }
      }
    }
}

pub fn stretches(order: [Scene], lull: Lull, least_words: Int) -> List<Stretch> {
  claim are_the_stretches(result, order, lull, least_words)

  var found = List<Stretch>()
  var start = 0
  for at, scene in order {
    invariant 0 <= start <= at and every inside in start..at { lull.covers(order[inside]) }
    invariant start == 0 or not lull.covers(order[start - 1])

    // What has been found is real, and no run that has ended by here was missed.
    invariant are_real(found, order, lull, least_words) and are_in_order(found)
    invariant every it in found { it.to <= at }
    invariant every from in 0..order.size {
      every to in 0..=at {
        if is_long_run(order, lull, least_words, from, to) {
          any it in found { it.from == from and it.to == to }
        }
      }
    }

    if not lull.covers(scene) {
      start = at + 1
    } else if at + 1 == order.size or not lull.covers(order[at + 1]) {
      words = word_count(order[start..at + 1])
      if words >= least_words { found.push(Stretch { lull, from: start, to: at + 1, words }) }
    }
  }

  found
}

// What the scenes pay off makes no difference to an arc.
pub proof fn same_arc(
  ours: [Point],
  theirs: [Point],
  order: [Scene],
  other: [Scene],
  lead: Lead,
  opening_trust: Int,
) {
  require differ_only_in_links(order, other)
  require is_arc(ours, order, lead, opening_trust) and is_arc(theirs, other, lead, opening_trust)
  claim ours == theirs
}

// Nor does it to the stretches.
pub proof fn same_stretches(
  ours: [Stretch],
  theirs: [Stretch],
  order: [Scene],
  other: [Scene],
  lull: Lull,
  least_words: Int,
) {
  require differ_only_in_links(order, other)
  require are_the_stretches(ours, order, lull, least_words)
  require are_the_stretches(theirs, other, lull, least_words)
  claim ours == theirs

  prove every it in ours { theirs.has(it) } by {
    prove is_long_run(other, lull, least_words, it.from, it.to)
  }

  prove every it in theirs { ours.has(it) } by {
    prove is_long_run(order, lull, least_words, it.from, it.to)
  }

  one_way_to_list(ours, theirs)
}

// Two lists of the same stretches, each in reading order, are the same list.
proof fn one_way_to_list(ours: [Stretch], theirs: [Stretch]) {
  require are_in_order(ours) and every it in ours { it.from < it.to and theirs.has(it) }
  require are_in_order(theirs) and every it in theirs { it.from < it.to and ours.has(it) }
  claim ours == theirs

  if ours.size > 0 and theirs.size > 0 {
    // Each list has the other's first stretch, so they begin with the same one.
    first_is_earliest(ours)
    first_is_earliest(theirs)
    one_way_to_list(ours[1..], theirs[1..])
  }
}

proof fn first_is_earliest(found: [Stretch]) {
  require are_in_order(found) and every it in found { it.from < it.to }
  claim every at in 1..found.size { found[0].from < found[at].from }

  if found.size > 1 { first_is_earliest(found[1..]) }
}
