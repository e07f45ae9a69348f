// The book that's being worked on. Every change to it comes through here, and is saved at once.
import storage
import extra/undo
import ./rules/book { Book }
import ./rules/scene { SceneId }
import ./rules/setups { stranded_payoffs }
import ./rules/survey { Survey }
import ./sample

var history = undo.History<Book>.new(max_steps: 200)

// Once another tab has changed the book, an Undo here would erase that tab's work.
live saved = storage.slot("book", sample.book(), area: :unsent, on.outside_change: @history.clear())

pub live book = @saved.value
pub live survey = Survey.of(@book)
pub live stranded = stranded_payoffs(@survey.order, @book.board.aside)

pub live can_undo = @history.can_undo()
pub live can_redo = @history.can_redo()

// Makes a change as one step of Undo.
pub fn change(make_change: pure fn(edit Book)) {
  before = @saved.change(it => {
    was = copy it
    make_change(edit it)
    was
  })

  if before != @book { @history.record(before) }
}

pub fn step_back() {
  var earlier = copy @book
  if @history.undo(edit earlier) { @saved.set(earlier) }
}

pub fn step_forward() {
  var later = copy @book
  if @history.redo(edit later) { @saved.set(later) }
}

pub fn name_of(id: SceneId) -> Text { @book.board.scene(id)?.name() else "" }
