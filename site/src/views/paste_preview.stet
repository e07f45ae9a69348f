// All that a pasted list would do to the book.
import fields
import extra/data_table
import ../rules/book { Book }
import ../rules/headings { Heading }
import ../rules/preview { Change, Preview }
import ../rules/scene { Lead, Scene }
import ../rules/stage { reading_order }
import ../rules/wording { numbered, signed, tally }

const scene_fields: List<Heading> = [
  :words, :viewpoint, :appears, :first_trust, :second_trust, :pays_off, :notes,
]

pub view PreviewDetails(preview: Preview) {
  live book = preview.after
  live order = reading_order(@book.board.stages)

  <dl class="totals">
    <div><dt>"Before "</dt><dd>{tally(reading_order(preview.before.board.stages))}</dd></div>
    <div><dt>"After "</dt><dd>{tally(@order)}</dd></div>
  </dl>
  <Lines class="new-flags" title="New flags" lines={flag_lines(preview)}/>
  <Lines class="remarks" title="Worth checking" lines={remarks(preview)}/>
  <Lines
    class="new-stages"
    title="New stages"
    lines={preview.new_stages().map(at => stage_line(@book, at))}
  />
  <Grid
    class="new-scenes"
    title="New scenes"
    headings={["Scene", "Where it goes"] + scene_fields.map(it => it.label(@book))}
    rows={preview.new_scenes().map(scene => new_scene_row(@book, @order, scene))}
  />
  <Grid
    class="changes"
    title="Changes"
    headings={["Scene", "Field", "Old", "New"]}
    rows={preview.changes().map(change => change_row(preview, @order, change))}
  />
  <Lines
    class="unmentioned"
    title="Not mentioned, and left as they are"
    lines={preview.unmentioned().map(scene => numbered(scene, @order))}
  />
}

view Lines(title: Str, lines: List<Text>, ...section) {
  if lines.is_empty() { return }

  <section ...>
    <h4>"{title} " <span class="badge">"{lines.size}"</span></h4>
    <ul>
      for at, line in lines key at { <li>{line}</li> }
    </ul>
  </section>
}

data GridRow { id: Text, cells: List<Text> }

GridRow is fields.Fields

// Every row is on one page, so that nothing which "Apply" does is behind a button.
view Grid(title: Str, headings: List<Text>, rows: List<GridRow>, ...section) {
  live columns = List.filled_by(
    headings.size,
    at => data_table.column("{at}", headings[at], cell_class: "wrap", has_data: false),
  )
  live query = data_table.Query { page_size: max(1, rows.size) }
  live table = data_table.table(rows, row => row.id, @columns, @query)

  if rows.is_empty() { return }

  <section ...>
    <h4>"{title} " <span class="badge">"{rows.size}"</span></h4>
    <data_table.Table table={@table} label={title}>
      view cell(row, field) {
        <span class="text">{row.cells[field.to_int() else panic("a field is a position")]}</span>
      }
    </data_table.Table>
  </section>
}

fn flag_lines(preview: Preview) -> List<Text> {
  book = preview.after
  early = preview.new_early_payoffs().map(flag => {
    (payoff, setup) = (book.scene_name(flag.payoff), book.scene_name(flag.setup))
    "“{payoff}” will come before its setup, “{setup}”."
  })

  early + preview.new_stranded_payoffs().map(flag => {
    (payoff, setup) = (book.scene_name(flag.payoff), book.scene_name(flag.setup))
    "“{payoff}” will pay off “{setup}”, which is set aside."
  })
}

fn remarks(preview: Preview) -> List<Text> {
  preview.list.ignored_headings.map(heading => "The heading “{heading}” is ignored.")
    + preview.list.other_viewpoints.map(
      name => "“{name}” isn’t a lead, so that viewpoint is someone else’s."
    )
    + preview.list.other_people.map(
      name => "“{name}” isn’t a lead, so under Appears that’s someone else."
    )
}

fn stage_line(book: Book, at: Size) -> Text {
  stages = book.board.stages
  neighbor = if at == 0 { "" } else { ", just right of “{stages[at - 1].heading()}”" }
  "“{stages[at].heading()}” will be stage {at + 1}{neighbor}."
}

fn new_scene_row(book: Book, order: [Scene], scene: Scene) -> GridRow {
  cells = [numbered(scene, order), field_text(book, scene, :stage)]
  GridRow { id: "{scene.id}", cells: cells + scene_fields.map(it => field_text(book, scene, it)) }
}

fn change_row(preview: Preview, order: [Scene], change: Change) -> GridRow {
  GridRow {
    id: "{change.after.id} {change.heading.name}",
    cells: [
      numbered(change.after, order),
      change.heading.label(preview.after),
      field_text(preview.before, change.before, change.heading),
      field_text(preview.after, change.after, change.heading),
    ],
  }
}

fn field_text(book: Book, scene: Scene, heading: Heading) -> Text {
  text: Text = match heading {
    :title => scene.name()
    :stage => whereabouts(book, scene)
    :words => scene.words.with_commas()
    :viewpoint => if scene.viewpoint is some(lead) { book.lead_name(lead) } else { "Someone else" }
    :appears => cast_text(book, scene)
    :first_trust => signed(scene.first.shift)
    :second_trust => signed(scene.second.shift)
    :pays_off => scene.setups.filter_map(id => book.board.scene(id)?.name()).join("; ")
    :notes => scene.notes
  }

  if text.is_blank() { "—" } else { text }
}

// Other people's names can read just like a lead's, so an absence is said outright.
fn cast_text(book: Book, scene: Scene) -> Text {
  present = book.cast_of(scene)
  absent = Lead.all.filter(lead => not scene.has(lead)).map(lead => book.lead_name(lead))
  names = if present.is_empty() { "Nobody" } else { present.join(", ") }
  if absent.is_empty() { return names }
  "{names} ({absent.join(" and ")} {if absent.size == 1 { "is" } else { "are" }} absent)"
}

fn whereabouts(book: Book, scene: Scene) -> Text {
  place = book.board.find(scene.id) else panic("the scene is from this book")
  column = if place.stage is some(at) { book.board.stages[at].heading() } else { "Set aside" }
  if place.row == 0 { return "{column}, at the top" }
  "{column}, after “{book.board.column(place.stage)[place.row - 1].name()}”"
}
