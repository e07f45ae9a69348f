// The first row of a pasted list, which says what each column holds.
import ./book { Book }
import ./names { key_of }

pub type Heading =
  | title
  | stage
  | words
  | viewpoint
  | appears
  | first_trust
  | second_trust
  | pays_off
  | notes

pub fn Heading.label(self, book: Book) -> Text {
  match self {
    :title => "Title"
    :stage => "Stage"
    :words => "Words"
    :viewpoint => "Viewpoint"
    :appears => "Appears"
    :first_trust => "{book.lead_name(:first)} trust"
    :second_trust => "{book.lead_name(:second)} trust"
    :pays_off => "Pays off"
    :notes => "Notes"
  }
}

pub data Headings {
  known: List<(Size, Heading)> = [],  // Each with its column.
  ignored: List<Text> = [],
  mistakes: List<Text> = [],
}

pub fn Headings.of(cells: [Text], book: Book) -> Headings {
  var headings = Headings {}
  for column, cell in cells {
    if cell == "" { continue }
    matches = Heading.all.filter(it => key_of(it.label(book)) == key_of(cell))
    heading = matches.first() else {
      headings.ignored.push(cell)
      continue
    }

    if matches.size > 1 {
      headings.mistakes.push("The heading “{cell}” matches both leads.")
    } else if headings.column_of(heading) is not none {
      headings.mistakes.push("The heading “{heading.label(book)}” is there twice.")
    }

    headings.known.push((column, heading))
  }

  if headings.column_of(:title) is none { headings.mistakes.push("There’s no Title heading.") }
  headings
}

pub fn Headings.column_of(self, heading: Heading) -> Size? {
  @known.first_where(it => it.1 == heading)?.0
}
