import ../tests/page_helpers { small_book, tabbed, tangled_book }

fn preview_of(lines: [Str], book: Book = small_book()) -> Preview {
  Preview.of(SceneList.read(tabbed(lines), book), book)
}

fn titles(scenes: [Scene]) -> List<Text> { scenes.map(scene => scene.title) }

test "a preview has what's new, what changes and what has no row, in reading order" {
  preview = preview_of([
    "Title|Stage|Words|Bo trust|Pays off",
    "Gale|Set aside",
    "Vows||2500|-3|Voyage",
    "Ball||5",
    "Picnic|Spark",
  ])

  expect preview.new_stages() == [1] and titles(preview.new_scenes()) == ["Picnic", "Gale"]
  expect preview.changes().map(it => "{it.after.title} {it.heading.name}")
    == ["Ball words", "Vows second_trust", "Vows pays_off"]
  expect titles(preview.unmentioned()) == ["Letter", "Voyage", "Kiss", "Dream"]
}

test "a lead who arrives with the viewpoint is a change in who appears" {
  expect preview_of(["Title|Viewpoint", "Letter|Bo"]).changes().map(it => it.heading)
    == [Heading.viewpoint, Heading.appears]
}

test "only flags that the book didn't have are new" {
  preview = preview_of(["Title|Pays off", "Voyage|Vows; Dream; Kiss; Gale; Letter"], tangled_book())
  expect preview.new_early_payoffs() == [Flag { payoff: 3, setup: 4 }]
  expect preview.new_stranded_payoffs() == [Flag { payoff: 3, setup: 7 }]
}

test "a preview is only applied to the book that it was made for" {
  preview = preview_of(["Title|Words", "Ball|1200"])
  var ours = small_book(), theirs = tangled_book()
  preview.apply(edit ours)
  preview.apply(edit theirs)
  expect ours.board.scene(1)?.words == 1200 and theirs == tangled_book()
}

test "headings alone change nothing" {
  expect preview_of(["Title|Words"]).changes_nothing()
  expect not preview_of(["Title", "Storm"]).changes_nothing()
}
