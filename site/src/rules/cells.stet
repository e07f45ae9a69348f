// Text that was copied from a spreadsheet, as rows of cells. Stet's csv refuses some quotes that
// are plain text here, such as one that's never closed.
import unicode

// Rows are numbered as in the spreadsheet, so a blank one counts, and a cell's line break doesn't.
pub data Row { number: Int, cells: List<Text> }

// A cell's text, and the position of the tab, the line break or the end that follows it.
data Cell { text: Text, end: Size }

const cell_ends = ascii_set("\t\n")

// The rows that aren't blank, with their cells trimmed.
pub fn rows_of(pasted: Str) -> List<Row> {
  text = pasted.replace("\r\n", "\n").replace("\r", "\n")
  var rows = List<Row>(), row = Row { number: 1, cells: [] }, at = 0
  while at <= text.size {
    rest = text[at..]
    cell = quoted_cell(rest) else plain_cell(rest)
    row.cells.push(unicode.trim(cell.text))
    if not rest[cell.end..].starts_with("\t") {
      if row.cells.any(it => it != "") { rows.push(row) }
      row = Row { number: row.number + 1, cells: [] }
    }

    at += cell.end + 1
  }

  rows
}

fn plain_cell(text: Str) -> Cell {
  end = text.bytes.find_in(cell_ends) else text.size
  Cell { text: text[..end], end }
}

// Returns none unless the first cell is wholly in quotes, apart from spaces around them.
fn quoted_cell(text: Str) -> Cell? {
  if not unicode.trim(plain_cell(text).text).starts_with("\"") { return none }
  start = (try text.find('"')) + 1
  var close = start + (try text[start..].find('"'))
  while text[close..].starts_with("\"\"") { close += 2 + (try text[close + 2..].find('"')) }

  after = plain_cell(text[close + 1..])
  if unicode.trim(after.text) != "" { return none }
  Cell { text: text[start..close].replace("\"\"", "\""), end: close + 1 + after.end }
}

// A blank if the row stops short of this column.
pub fn Row.cell(self, column: Size) -> Str {
  if column < @cells.size { @cells[column] } else { "" }
}
