import ./scene { Part }

test "words are shared out by viewpoint, and by who is on the page" {
  absent = Part { appears: false }
  scenes = [
    Scene { id: 1, words: 1000, viewpoint: Lead.first },
    Scene { id: 2, words: 200, viewpoint: Lead.second, first: absent },
    Scene { id: 3, words: 30, second: absent },
    Scene { id: 4, words: 4, first: absent, second: absent },
  ]
  expect viewpoints(scenes) == Viewpoints { first: 1000, second: 200, others: 34 }
  expect words_with(scenes, [Lead.first]) == 1030 and words_with(scenes, [Lead.second]) == 1200
  expect words_with(scenes, Lead.all) == 1000
}

expect percent(1, 3) == 33 and percent(2, 3) == 67 and percent(0, 0) == 0
