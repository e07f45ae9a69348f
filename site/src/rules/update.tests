test "blank cells change nothing" (scene: Scene) { expect updated(scene, Update {}) == scene }

test "a zero is a change, and so is someone else's viewpoint" {
  scene = Scene {
    id: 1,
    viewpoint: Lead.first,
    first: Part { shift: 2 },
    second: Part { shift: 3 },
  }

  expect updated(scene, Update { words: 0, teller: Teller.someone_else, second_shift: 0 })
    == Scene { id: 1, words: 0, first: Part { shift: 2 } }
}

test "the cast replaces who appears, but for the lead who has the viewpoint" {
  scene = Scene { id: 1, first: Part { appears: false }, others: ["Vi"] }
  cast = Cast { leads: [], others: ["Mags"] }
  told = updated(scene, Update { teller: Teller.lead(:first), cast })
  expect told.has(:first) and not told.has(:second) and told.others == ["Mags"]

  // She's still there when a later list gives the viewpoint away.
  expect updated(told, Update { teller: Teller.someone_else }).has(:first)
}

test "naming the lead who keeps the viewpoint changes nothing, and nor does leaving them out" {
  scene = Scene { id: 1, viewpoint: Lead.first, first: Part { appears: each(false, true) } }
  leads: List<Lead> = if each(false, true) { [:first, :second] } else { [:second] }
  expect updated(scene, Update { cast: Cast { leads, others: [] } }) == scene
}

test "links are only added, and once each" {
  expect updated(Scene { id: 1, setups: [4, 2] }, Update { setups: [3, 4, 3] }).setups == [4, 2, 3]
}

test "notes go below the scene's own, after one blank line, unless they're there" {
  expect with_notes("", "Rain.") == "Rain."
  expect with_notes(each("Gulls.", "Gulls.\n", "Gulls.\n\n"), "Rain.") == "Gulls.\n\nRain."
  expect with_notes("Gulls. Rain. Fog.", "Rain.") == "Gulls. Rain. Fog."
  expect with_notes("Rain.", "Rain. Fog.") == "Rain.\n\nRain. Fog."
}
