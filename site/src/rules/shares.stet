// Who gets the pages.
import ./scene { Lead, Scene }

// Words by whose eyes they're seen through.
pub data Viewpoints { first: Int = 0, second: Int = 0, others: Int = 0 }

pub fn viewpoints(scenes: [Scene]) -> Viewpoints {
  claim result.first == scenes.filter(it => it.viewpoint == Lead.first).sum(it => Int(it.words))
  claim result.second == scenes.filter(it => it.viewpoint == Lead.second).sum(it => Int(it.words))

  // Every word is counted once.
  claim result.first + result.second + result.others == scenes.sum(it => Int(it.words))

  var words = Viewpoints {}
  for scene in scenes {
    match scene.viewpoint {
      some(:first) => words.first += scene.words
      some(:second) => words.second += scene.words
      none => words.others += scene.words
    }
  }

  words
}

pub fn Viewpoints.of(self, viewpoint: Lead?) -> Int {
  match viewpoint {
    some(:first) => @first
    some(:second) => @second
    none => @others
  }
}

// The words of the scenes that all of these leads are in.
pub fn words_with(scenes: [Scene], leads: [Lead]) -> Int {
  scenes.sum(scene => if leads.all(lead => scene.has(lead)) { Int(scene.words) } else { 0 })
}

// To the nearest whole number, and 0 of a book that has no words.
pub fn percent(part: Int, whole: Int) -> Int {
  require 0 <= part <= whole
  claim 0 <= result <= 100
  claim (2 * result - 1) * whole <= 200 * part <= (2 * result + 1) * whole

  if whole == 0 { 0 } else { (200 * part + whole) / (2 * whole) }
}
