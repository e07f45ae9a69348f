// What one row of a pasted list does to its scene.
import ./scene { Lead, Part, Scene, SceneId, Shift, Words }

pub type Teller = lead(Lead) | someone_else

pub data Cast { leads: List<Lead>, others: List<Text> }

// Each field's default is for a blank cell, and changes nothing.
pub data Update {
  words: Words? = none,
  teller: Teller? = none,
  cast: Cast? = none,
  first_shift: Shift? = none,
  second_shift: Shift? = none,
  setups: List<SceneId> = [],
  notes: Text = "",
}

// It's the same scene, with its title as it was spelled, and all of its links and notes.
pub spec fn keeps_all_of(now: Scene, was: Scene) -> Bool {
  now.id == was.id
    and now.title == was.title
    and now.notes.starts_with(was.notes)
    and every setup in was.setups { now.setups.has(setup) }
}

// The scene agrees with every cell that isn't blank.
pub spec fn agrees_with(scene: Scene, update: Update) -> Bool {
  (if update.words is some(words) { scene.words == words })
    and (if update.teller is some(:lead(lead)) { scene.viewpoint == lead })
    and (if update.teller is some(:someone_else) { scene.viewpoint is none })
    and (if update.cast is some(cast) {
      scene.others == cast.others and every lead: Lead {
        scene.has(lead) == (cast.leads.has(lead) or scene.viewpoint == lead)
      }
    })
    and (if update.first_shift is some(shift) { scene.first.shift == shift })
    and (if update.second_shift is some(shift) { scene.second.shift == shift })
    and scene.notes.contains(update.notes)
    and every setup in update.setups { scene.setups.has(setup) }
}

pub fn updated(take scene: Scene, update: Update) -> Scene {
  claim keeps_all_of(result, scene)
  claim agrees_with(result, update)
  claim if agrees_with(scene, update) { identical(result, scene) }

  viewpoint: Lead? = match update.teller {
    some(:lead(lead)) => lead
    some(:someone_else) => none
    none => scene.viewpoint
  }

  Scene {
    ..scene,
    words: update.words else scene.words,
    viewpoint,
    first: Part {
      appears: appears(scene, :first, viewpoint, update.cast),
      shift: update.first_shift else scene.first.shift,
    },
    second: Part {
      appears: appears(scene, :second, viewpoint, update.cast),
      shift: update.second_shift else scene.second.shift,
    },
    others: if update.cast is some(cast) { cast.others } else { scene.others },
    setups: with_links(scene.setups, update.setups),
    notes: with_notes(scene.notes, update.notes),
  }
}

// A lead who keeps the viewpoint is present either way. Changing what's saved about that would be
// a change that no preview could show.
fn appears(scene: Scene, lead: Lead, viewpoint: Lead?, cast: Cast?) -> Bool {
  listed = cast else return scene.part(lead).appears
  if viewpoint != lead { return listed.leads.has(lead) }
  scene.viewpoint != lead or scene.part(lead).appears
}

fn with_links(own: [SceneId], listed: [SceneId]) -> List<SceneId> {
  claim every setup: SceneId { result.has(setup) == (own.has(setup) or listed.has(setup)) }
  claim if every setup in listed { own.has(setup) } { identical(result, own) }

  var setups: List<SceneId> = own
  for setup in listed {
    if not setups.has(setup) { setups.push(setup) }
  }

  setups
}

fn with_notes(own: Str, listed: Str) -> Text {
  claim result.starts_with(own) and result.contains(listed)
  claim if own.contains(listed) { result == own }

  if own.contains(listed) { return own }
  gap = if own.is_blank() or own.ends_with("\n\n") {
    ""
  } else if own.ends_with("\n") {
    "\n"
  } else {
    "\n\n"
  }

  "{own}{gap}{listed}"
}
