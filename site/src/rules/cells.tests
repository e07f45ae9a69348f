// Each row as its number and its cells. In `text`, | stands for a tab and ¶ for a line break.
fn read(text: Str) -> List<Text> {
  rows_of(text.replace("|", "\t").replace("¶", "\n")).map(row => {
    cells = row.cells.map(cell => "[{cell.replace("\t", "|").replace("\n", "¶")}]")
    "{row.number} {cells.join("")}"
  })
}

test "cells are trimmed, and blank rows are skipped but counted" {
  expect read("¶ a |\u{a0}b¶ | ¶¶|c|¶") == ["2 [a][b]", "5 [][c][]"]
  expect read("\u{feff}a\r\nb\r\rc") == ["1 [a]", "2 [b]", "4 [c]"]
  expect read("").is_empty() and read(`""|" "`).is_empty()
}

test "a cell that's wholly in quotes may hold tabs, line breaks and doubled quotes" {
  expect read(`"a|b"|"c¶¶""d"""¶e`) == [`1 [a|b][c¶¶"d"]`, "2 [e]"]
  expect read(` " a|b " |""""`) == [`1 [a|b]["]`]
}

test "any other quote is plain text" {
  expect read(`"No," she said|5" heels`) == [`1 ["No," she said][5" heels]`]
  expect read(`"Yes" and "no"|a ""b""`) == [`1 ["Yes" and "no"][a ""b""]`]
  expect read(`"Open|1¶Next|"a|b"`) == [`1 ["Open][1]`, "2 [Next][a|b]"]
  expect read(`"Never ""closed""|1¶2`) == [`1 ["Never ""closed""][1]`, "2 [2]"]
}

type Piece = letter | accent | space | quote | tab | line_break

table spelled(piece: Piece) -> Str {
  :letter     => "a"
  :accent     => "é"
  :space      => " "
  :quote      => "\""
  :tab        => "\t"
  :line_break => "\n"
}

fn text_of(pieces: [Piece]) -> Text { pieces.map(piece => spelled(piece)).join("") }

test "whatever a spreadsheet quotes reads back" (sheet: List<List<List<Piece>>>) {
  var lines = List<Text>(), expected = List<Row>()
  for at, row in sheet {
    cells = row.map(pieces => text_of(pieces))
    lines.push(cells.map(cell => "\"{cell.replace("\"", "\"\"")}\"").join("\t"))
    if cells.any(cell => not cell.is_blank()) {
      expected.push(Row { number: at + 1, cells: cells.map(cell => copy cell.trim()) })
    }
  }

  expect rows_of(lines.join("\r\n")) == expected
}

test "no letter is lost or repeated, however the quotes fall" (pieces: List<Piece>) {
  kept = rows_of(text_of(pieces)).flat_map(row => row.cells).join("")
  expect kept.bytes.count(byte => byte == 'a') == pieces.count(piece => piece == :letter)
}
