// What a pasted list would do. That's found by comparing the book with the very one that "Apply"
// will put in its place.
import ./arrangement { is_arranged_as }
import ./board { Board }
import ./book { Book }
import ./headings { Heading }
import ./merge { keeps_scenes_of, merged }
import ./scene { Scene }
import ./scene_list { SceneList }
import ./setups { Flag, early_payoffs, stranded_payoffs }
import ./stage { reading_order }
import ./update { Update, updated }

// One field of a scene that the book already has.
pub data Change { heading: Heading, before: Scene, after: Scene }

pub type Preview {
  pub readonly list: SceneList,
  pub readonly before: Book,
  pub readonly after: Book,
}

pub fn Preview.of(list: SceneList, book: Book) -> Preview {
  claim identical(result.before, book) and identical(result.list, list)
  claim identical(result.after, Book { ..book, board: result.after.board })
  claim is_arranged_as(result.after.board, book.board)
  claim keeps_scenes_of(result.after.board, book.board)

  Preview { list, before: book, after: Book { ..book, board: merged(book.board, list.rows) } }
}

// Nothing happens to any book but the one that was previewed.
pub fn Preview.apply(self, edit book: Book) {
  claim identical(book, if old book == @before { @after } else { old book })

  if book == @before { book = @after }
}

pub fn Preview.changes_nothing(self) -> Bool { @after == @before }

// Their positions on the new board. A stage is only made under a name that none had.
pub fn Preview.new_stages(self) -> List<Size> {
  var positions = List<Size>()
  for at, stage in @after.board.stages {
    if not @before.board.stages.any(it => it.name == stage.name) { positions.push(at) }
  }

  positions
}

pub fn Preview.new_scenes(self) -> List<Scene> {
  claim every scene: Scene {
    result.has(scene)
      == (@after.board.contents().has(scene)
        and every own in @before.board.contents() { own.id != scene.id })
  }

  @after.board.all_scenes().filter(scene => @before.board.find(scene.id) is none)
}

pub fn Preview.changes(self) -> List<Change> {
  claim every change: Change {
    result.has(change)
      == (@before.board.contents().has(change.before)
        and @after.board.contents().has(change.after)
        and change.before.id == change.after.id
        and differs(change.before, change.after, change.heading))
  }

  @after.board.all_scenes().flat_map(scene => changes_to(scene, @before.board))
}

fn changes_to(after: Scene, board: Board) -> List<Change> {
  claim every change: Change {
    result.has(change)
      == (board.contents().has(change.before)
        and change.after == after
        and change.before.id == after.id
        and differs(change.before, after, change.heading))
  }

  before = board.scene(after.id) else return []
  Heading.all
    .filter(it => differs(before, after, it))
    .map(heading => Change { heading, before, after })
}

fn differs(before: Scene, after: Scene, heading: Heading) -> Bool {
  match heading {
    :title | :stage => false
    :words => before.words != after.words
    :viewpoint => before.viewpoint != after.viewpoint
    :appears => before.has(:first) != after.has(:first)
      or before.has(:second) != after.has(:second)
      or before.others != after.others
    :first_trust => before.first.shift != after.first.shift
    :second_trust => before.second.shift != after.second.shift
    :pays_off => before.setups != after.setups
    :notes => before.notes != after.notes
  }
}

// A row can't change a scene without changing a field that the preview compares.
pub proof fn no_change_is_hidden(scene: Scene, update: Update) {
  claim if updated(scene, update) returns after {
    identical(after, scene) or any heading: Heading { differs(scene, after, heading) }
  }
}

// The scenes that have no row of their own.
pub fn Preview.unmentioned(self) -> List<Scene> {
  @before.board.all_scenes().filter(scene => not @list.rows.any(row => row.id == scene.id))
}

pub fn Preview.new_early_payoffs(self) -> List<Flag> {
  known = early_payoffs(reading_order(@before.board.stages))
  early_payoffs(reading_order(@after.board.stages)).filter(flag => not known.has(flag))
}

pub fn Preview.new_stranded_payoffs(self) -> List<Flag> {
  known = stranded_payoffs(@before.board)
  stranded_payoffs(@after.board).filter(flag => not known.has(flag))
}
