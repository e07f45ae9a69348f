import ./helpers { board_of }

test "a book reads back from its JSON" {
  book = Book { title: "Salt", board: board_of([[2, 1], []], aside: [3]) }
  expect json.try_decode<Book>(json.encode(book)) == book
}

test "any book reads back from its JSON, whatever is typed in it" (
  book: Book,
  scenes: List<Scene>,
) {
  var fuller = copy book
  for at, scene in scenes {
    fuller.board.add(scene, if at < book.board.stages.size { at } else { none })
  }

  expect json.try_decode<Book>(json.encode(fuller)) == fuller
}

test "a file that has a scene twice isn't a book" {
  text = json.encode(Book { board: board_of([[1]], aside: [3]) })
  expect json.try_decode<Book>(text.replace(`"id":3`, `"id":1`)) is none
}
