import ./book { Person }

fn book_of(first: Str, second: Str) -> Book {
  Book { ..Book.blank(), first: Person { name: first }, second: Person { name: second } }
}

test "headings match in any order, case and spacing, and unknown ones are ignored" {
  headings =
    Headings.of(["pays  OFF", "Status", "", "TITLE", "bo trust", "Status"], book_of("Ann", "Bo"))
  expect headings.known == [(0, Heading.pays_off), (3, Heading.title), (4, Heading.second_trust)]
  expect headings.ignored == ["Status", "Status"] and headings.mistakes.is_empty()
}

test "a lead who has no name yet goes by the one that the page shows" {
  expect Headings.of(["Lead B trust"], Book.blank()).column_of(:second_trust) == 0
}

test "no Title, a known heading twice and a name that both leads have are all mistakes" {
  expect Headings.of(["Words", "Sam trust", "words"], book_of("Sam", "sam ")).mistakes == [
    "The heading “Sam trust” matches both leads.",
    "The heading “Words” is there twice.",
    "There’s no Title heading.",
  ]
}
