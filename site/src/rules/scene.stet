// One scene card, and what it says about the two leads.
import json { Json }
import ./names { one_line }

pub type SceneId = Int
pub type Words = Int where 0 <= it <= 1_000_000, "must be from 0 to 1,000,000"

// How far one scene moves a lead's trust in the other.
pub type Shift = Int where -5 <= it <= 5, "must be from -5 to 5"

pub type Lead = first | second

// A lead's part in a scene. Trust can shift in a lead's absence, as when a letter arrives.
pub data Part { appears: Bool = true, shift: Shift = 0 }

pub data Scene {
  key id: SceneId,
  title: Text = "",
  words: Words = 2000,
  viewpoint: Lead? = none,  // It's none if someone else tells the scene.
  first: Part = Part {},
  second: Part = Part {},
  others: List<Text> = [],
  setups: List<SceneId> = [],  // The scenes that this one pays off.
  notes: Text = "",
}

pub Scene is Json

pub fn Scene.part(self, lead: Lead) -> edit Part {
  match lead {
    :first => @first
    :second => @second
  }
}

// A lead is in any scene that's seen through their eyes.
pub fn Scene.has(self, lead: Lead) -> Bool { @viewpoint == lead or @part(lead).appears }

pub fn Scene.pays_off(self, setup: Scene) -> Bool { @setups.has(setup.id) }

// The same scenes in the same order, whatever each of them pays off.
pub spec fn differ_only_in_links(scenes: [Scene], others: [Scene]) -> Bool {
  scenes.size == others.size and every at, scene in scenes {
    identical(scene, Scene { ..others[at], setups: scene.setups })
  }
}

// What to call the scene, on one line, even before it has a title.
pub fn Scene.name(self) -> Text { one_line(@title, "Untitled scene") }
