// Reads a pasted list against a book, and finds all of its mistakes.
import ./book { Book }
import ./cells { Row, rows_of }
import ./headings { Heading, Headings }
import ./merge { Destination, Listed }
import ./names { key_of, single_spaced }
import ./numerals { read_shift, read_words }
import ./scene { Lead, Scene, SceneId, Shift }
import ./update { Cast, Teller, Update }

pub data SceneList {
  rows: List<Listed>,
  ignored_headings: List<Text>,
  other_viewpoints: List<Text>,  // The names that aren't a lead's.
  other_people: List<Text>,      // The same for Appears.
}

pub data Mistake { row: Int, reason: Text }
pub data Mistakes { all: List<Mistake> }

// The maps are by `key_of` a title or a name.
type Reader {
  book: Book,
  headings: Headings,
  scenes: Map<Text, List<Scene>> = Map(),
  new_ids: Map<Text, SceneId> = Map(),
  first_rows: Map<Text, Int> = Map(),
  spellings: Map<Text, Text> = Map(),
  other_viewpoints: Map<Text, Text> = Map(),
  other_people: Map<Text, Text> = Map(),
  row: Int,  // The one that's being read.
  mistakes: List<Mistake> = [],
}

pub fn SceneList.read(text: Str, book: Book) -> SceneList {
  var rows = rows_of(text)
  top = if rows.is_empty() { Row { number: 1, cells: [] } } else { rows.remove(0) }
  var reader = Reader { book, headings: Headings.of(top.cells, book), row: top.number }
  for reason in copy reader.headings.mistakes { reader.refuse(reason) }
  reader.learn_names(rows)
  var listed = List<Listed>()
  for row in rows {
    if reader.read_row(row) is some(found) { listed.push(found) }
  }

  if not reader.mistakes.is_empty() { fail Mistakes { all: reader.mistakes } }
  SceneList {
    rows: listed,
    ignored_headings: Set.of(reader.headings.ignored).keys(),
    other_viewpoints: reader.other_viewpoints.values(),
    other_people: reader.other_people.values(),
  }
}

fn Reader.refuse(edit self, reason: Str) { @mistakes.push(Mistake { row: @row, reason }) }

fn Reader.title_of(self, row: Row) -> Text? {
  single_spaced(row.cell(try @headings.column_of(:title)))
}

// A row can pay off a later one, so the new scenes get their ids before any row is read.
fn Reader.learn_names(edit self, rows: [Row]) {
  for scene in @book.board.all_scenes() {
    @scenes.get_or_insert(key_of(scene.title), []).push(scene)
    for name in scene.others { _ = @spellings.get_or_insert(key_of(name), name) }
  }

  var id = 0
  for row in rows {
    key = key_of(@title_of(row) else return)
    _ = @first_rows.get_or_insert(key, row.number)
    if @scenes.has(key) or @new_ids.has(key) { continue }
    id = @book.board.unused_id(above: id)
    @new_ids[key] = id
  }
}

// Returns none if the row has no scene of its own, which is a mistake. Its cells are still checked.
fn Reader.read_row(edit self, row: Row) -> Listed? {
  @row = row.number
  title = @title_of(row)
  id = if title is some(given) { @scene_for_row(given) } else { none }
  key = key_of(title else "")
  var destination = Destination.as_above, update = Update {}
  for (column, heading) in copy @headings.known {
    cell = row.cell(column)
    if cell == "" { continue }
    match heading {
      :title => {}
      :stage => if id is not none and @new_ids.has(key) { destination = @destination(cell) }
      :words => {
        update.words = read_words(cell)
        if update.words is none {
          @refuse("Words must be a whole number from 0 to 1,000,000, and not “{cell}”.")
        }
      }
      :viewpoint => update.teller = @teller(cell)
      :appears => update.cast = @cast(cell, own: @scenes.get(key)?.first()?.others else [])
      :first_trust => update.first_shift = @shift(cell, heading)
      :second_trust => update.second_shift = @shift(cell, heading)
      // Without titles, there's no telling which setups the list has.
      :pays_off => if title is not none { update.setups = @setups(cell, key) }
      :notes => update.notes = cell
    }
  }

  Listed { id: try id, title: try title, destination, update }
}

fn Reader.scene_for_row(edit self, title: Str) -> SceneId? {
  first_row = @first_rows[key_of(title)]
  if title == "" {
    @refuse("The title is blank.")
  } else if first_row != @row {
    @refuse("The title “{title}” is in row {first_row} too.")
  } else {
    return @scene_titled(title, "title")
  }

  none
}

fn Reader.scene_titled(edit self, title: Str, role: Str) -> SceneId? {
  key = key_of(title)
  if @new_ids.get(key) is some(id) { return id }
  ids = (@scenes.get(key) else []).map(scene => scene.id)
  if ids is [id] { return id }
  @refuse(
    if ids.is_empty() {
      "The {role} “{title}” isn’t on the board or in the list."
    } else {
      "The {role} “{title}” matches {ids.size} scenes."
    }
  )

  none
}

fn Reader.setups(edit self, cell: Str, own_key: Str) -> List<SceneId> {
  var setups = List<SceneId>()
  for key, title in names_in(cell, ';') {
    if key == own_key {
      @refuse("“{title}” can’t pay itself off.")
    } else if @scene_titled(title, "setup") is some(id) {
      setups.push(id)
    }
  }

  setups
}

// A paste only makes a stage whose name matches none, so it can't make a name ambiguous.
fn Reader.destination(edit self, name: Str) -> Destination {
  is_aside = key_of(name) == key_of("Set aside")
  stages = @book.board.stages.count(stage => key_of(stage.name) == key_of(name))
  columns = if is_aside { stages + 1 } else { stages }
  if columns > 1 { @refuse("The stage “{name}” matches {columns} columns.") }
  if is_aside { :aside } else { :stage(single_spaced(name)) }
}

fn Reader.shift(edit self, cell: Str, heading: Heading) -> Shift? {
  shift = read_shift(cell)
  if shift is none {
    @refuse("{heading.label(@book)} must be a whole number from −5 to +5, and not “{cell}”.")
  }

  shift
}

fn Reader.lead_named(edit self, name: Str, heading: Heading) -> Lead? {
  leads = Lead.all.filter(lead => key_of(@book.lead_name(lead)) == key_of(name))
  if leads.size > 1 {
    @refuse("“{name}”, under {heading.label(@book)}, matches both leads.")
  }

  leads.first()
}

fn Reader.teller(edit self, name: Str) -> Teller {
  if @lead_named(name, :viewpoint) is some(lead) { return :lead(lead) }
  _ = @other_viewpoints.get_or_insert(key_of(name), name)
  :someone_else
}

// Someone whom the book already has keeps their spelling, and the same people keep their order.
fn Reader.cast(edit self, cell: Str, take own: List<Text>) -> Cast {
  var leads = List<Lead>(), others = List<Text>()
  for key, name in names_in(cell, ',') {
    if @lead_named(name, :appears) is some(lead) {
      leads.push(lead)
    } else {
      _ = @other_people.get_or_insert(key, name)
      others.push(own.first_where(it => key_of(it) == key) else @spellings.get_or_insert(key, name))
    }
  }

  is_same = others.all(it => own.has(it)) and own.all(it => others.has(it))
  Cast { leads, others: if is_same { own } else { others } }
}

// Each name in a cell once, by its key.
fn names_in(cell: Str, separator: Ascii) -> Map<Text, Text> {
  var names = Map<Text, Text>()
  for part in cell.split(separator) {
    name = single_spaced(part)
    if name != "" { _ = names.get_or_insert(key_of(name), name) }
  }

  names
}
