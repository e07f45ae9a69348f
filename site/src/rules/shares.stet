// Who gets the pages.
import ./scene { Lead, Scene, differ_only_in_links }

// Words by whose eyes they're seen through.
pub data Viewpoints { first: Int = 0, second: Int = 0, others: Int = 0 }

// Each lead has the words of their own scenes, and every word is counted once.
pub spec fn are_the_viewpoints(words: Viewpoints, scenes: [Scene]) -> Bool {
  words.first == scenes.filter(it => it.viewpoint == Lead.first).sum(it => Int(it.words))
    and words.second == scenes.filter(it => it.viewpoint == Lead.second).sum(it => Int(it.words))
    and words.first + words.second + words.others == scenes.sum(it => Int(it.words))
}

pub fn viewpoints(scenes: [Scene]) -> Viewpoints {
  claim are_the_viewpoints(result, scenes)

  var words = Viewpoints {}
  for scene in scenes {
    match scene.viewpoint {
      some(:first) => words.first += scene.words
      some(:second) => words.second += scene.words
      none => words.others += scene.words
    }
  }

  words
}

pub fn Viewpoints.of(self, viewpoint: Lead?) -> Int {
  match viewpoint {
    some(:first) => @first
    some(:second) => @second
    none => @others
  }
}

spec fn has_all(scene: Scene, leads: [Lead]) -> Bool {
  (if leads.has(:first) { scene.first.appears or scene.viewpoint == Lead.first })
    and (if leads.has(:second) { scene.second.appears or scene.viewpoint == Lead.second })
}

// The words of the scenes that all of these leads are in.
pub fn words_with(scenes: [Scene], leads: [Lead]) -> Int {
  claim result == scenes.filter(it => has_all(it, leads)).sum(it => Int(it.words))

  scenes.sum(scene => if leads.all(lead => scene.has(lead)) { Int(scene.words) } else { 0 })
}

// What the scenes pay off makes no difference to anyone's share.
pub proof fn same_shares(
  ours: Viewpoints,
  theirs: Viewpoints,
  order: [Scene],
  other: [Scene],
  leads: [Lead],
) {
  require differ_only_in_links(order, other)
  require are_the_viewpoints(ours, order) and are_the_viewpoints(theirs, other)
  claim ours == theirs and words_with(order, leads) == words_with(other, leads)
}

// To the nearest whole number, and 0 of a book that has no words.
pub fn percent(part: Int, whole: Int) -> Int {
  require 0 <= part <= whole
  claim 0 <= result <= 100 and if whole == 0 { result == 0 }
  claim (2 * result - 1) * whole <= 200 * part <= (2 * result + 1) * whole

  if whole == 0 { 0 } else { (200 * part + whole) / (2 * whole) }
}
