import ./scene { Part, Shift, Words }

fn shifting(words: Words, first: Shift, second: Shift) -> Scene {
  Scene { id: 0, words, first: Part { shift: first }, second: Part { shift: second } }
}

fn alone(words: Words) -> Scene { Scene { id: 0, words, second: Part { appears: false } } }

test "each arc adds up its own lead's shifts" {
  order = [shifting(1000, 2, -1), shifting(500, -5, 3)]
  expect arc(order, :first, 1).map(it => (it.words, it.trust)) == [(0, 1), (1000, 3), (1500, -2)]
  expect arc(order, :second, 0).map(it => it.trust) == [0, -1, 2]
  expect arc([], :first, 4) == [Point { words: 0, trust: 4 }]
}

test "a stretch is long from exactly the limit, at either end of the book" {
  together = shifting(100, 0, 0)
  order = [alone(600), alone(400), together, alone(999), together, alone(1000)]
  expect stretches(order, :apart, 1000) == [
    Stretch { lull: :apart, from: 0, to: 2, words: 1000 },
    Stretch { lull: :apart, from: 5, to: 6, words: 1000 },
  ]
}

test "a shift in either lead ends a still stretch, even if the two cancel out" {
  still = shifting(700, 0, 0)
  order = [still, shifting(700, 1, -1), still, still, shifting(700, 0, 1), still]
  expect stretches(order, :still, 1000) == [Stretch { lull: :still, from: 2, to: 4, words: 1400 }]
}

test "the lead who tells a scene is in it" {
  expect Lull.apart.covers(alone(1))
  expect not Lull.apart.covers(Scene { ..alone(1), viewpoint: Lead.second })
}
