import ./example_books { small_book, tangled_book }
import ./helpers { preview_of, tabbed }

fn titles(scenes: [Scene]) -> List<Text> { scenes.map(scene => scene.title) }

test "a preview has what's new, what changes and what has no row, in reading order" {
  list = tabbed([
    "Title|Stage|Words|Bo trust|Pays off",
    "Gale|Set aside",
    "Vows||2500|-3|Voyage",
    "Ball||5",
    "Picnic|Spark",
  ])

  preview = preview_of(list, small_book())
  expect preview.new_stages() == [1] and titles(preview.new_scenes()) == ["Picnic", "Gale"]
  expect preview.changes().map(it => "{it.after.title} {it.heading.name}")
    == ["Ball words", "Vows second_trust", "Vows pays_off"]
  expect titles(preview.unmentioned()) == ["Letter", "Voyage", "Kiss", "Dream"]
}

test "a lead who arrives with the viewpoint is a change in who appears" {
  preview = preview_of(tabbed(["Title|Viewpoint", "Letter|Bo"]), small_book())
  expect preview.changes().map(it => it.heading) == [Heading.viewpoint, Heading.appears]
}

test "only flags that the book didn't have are new" {
  list = tabbed(["Title|Pays off", "Voyage|Vows; Dream; Kiss; Gale; Letter"])
  preview = preview_of(list, tangled_book())
  expect preview.new_early_payoffs() == [Flag { payoff: 3, setup: 4 }]
  expect preview.new_stranded_payoffs() == [Flag { payoff: 3, setup: 7 }]
}

test "a preview is only applied to the book that it was made for" {
  preview = preview_of(tabbed(["Title|Words", "Ball|1200"]), small_book())
  var ours = small_book(), theirs = tangled_book()
  preview.apply(edit ours)
  preview.apply(edit theirs)
  expect ours.board.scene(1)?.words == 1200 and theirs == tangled_book()
}

test "headings alone change nothing" {
  expect preview_of(tabbed(["Title|Words"]), small_book()).changes_nothing()
  expect not preview_of(tabbed(["Title", "Storm"]), small_book()).changes_nothing()
}
