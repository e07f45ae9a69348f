// The book that's being worked on. Every change to it comes through here, and is saved at once.
import browser
import router
import storage
import extra/undo
import widgets/toasts
import ./rules/book { Book }
import ./rules/scene { Scene, SceneId }
import ./rules/setups { stranded_payoffs }
import ./rules/survey { Survey }
import ./sample

const storage_key = "book"

var history = undo.History<Book>.new(max_steps: 200)

// The field that the latest step was typed in, while more typing there would join that step.
var last_field: Text? = none

// How many times this tab has found that another has changed the book.
pub var outside_changes = 0

live saved =
  storage.slot(storage_key, sample.book(), area: :unsent, on.outside_change: start_afresh())

pub live book = @saved.value
pub live survey = Survey.of(@book)
pub live stranded = stranded_payoffs(@book.board)

pub live is_unreadable = @saved.is_unreadable
pub live is_first_visit = @saved.found is none and not @is_unreadable
pub live can_undo = @history.can_undo()
pub live can_redo = @history.can_redo()

task guard_unsaved_work {
  run while @saved.has_failed

  await router.ask_before_leaving("Your latest changes couldn’t be saved. Leave without them?")
}

// Makes a change as one step of Undo. A run of changes from the same `field` is one step too.
//
// A change is worked out from what's on the screen, such as a stage's position or a field's whole
// text. So if that's out of date, this shows the saved book instead, and returns false.
pub fn change(make_change: pure fn(edit Book), field: Text? = none) -> ignorable Bool {
  if not check_up_to_date() { return false }

  before = @saved.change(it => {
    was = copy it
    make_change(edit it)
    was
  })

  if before == @book { return true }
  if field is none or field != @last_field { @history.record(before) }
  end_step()
  @last_field = field
  true
}

// If the screen was out of date, this catches up, tells the author to try again and returns false.
pub fn check_up_to_date() -> Bool {
  if not catch_up() { return true }
  toasts.show("The book had changed in another tab. It’s up to date now, so try that again.")
  false
}

pub fn change_scene(
  id: SceneId,
  make_change: pure fn(edit Scene),
  field: Text? = none,
) -> ignorable Bool {
  change(it => it.board.change_scene(id, make_change), field: field.map(name => "{name} of {id}"))
}

pub fn end_typing() { @last_field = none }

pub fn step_back() {
  catch_up()
  var earlier = copy @book
  if @history.undo(edit earlier) { @saved.set(earlier) }
  end_step()
}

pub fn step_forward() {
  catch_up()
  var later = copy @book
  if @history.redo(edit later) { @saved.set(later) }
  end_step()
}

// A tab that was asleep may not have heard what another has saved. Returns true if it hadn't.
pub fn catch_up() -> ignorable Bool {
  known = copy @book
  @saved.read_again()
  if known == @book { return false }
  start_afresh()
  true
}

task catch_up_on_return {
  loop {
    await Window.wait_for(["visibilitychange", "pageshow", "focus"])
    catch_up()
  }
}

// Once another tab has changed the book, an Undo here would erase that tab's work.
fn start_afresh() {
  @outside_changes += 1
  @history.clear()
  end_step()
}

// An offer to undo goes as soon as anything else happens, since it would then undo the wrong thing.
fn end_step() {
  end_typing()
  offer_undo.stop()
}

// Says what the latest change did, with a button that takes it back.
pub action offer_undo(news: Text) {
  restart if running

  if await toasts.show_with_button(news, "Take it back") { step_back() }
}

// Each saved text that couldn't be read. The slot keeps a copy of any that it saves over.
pub fn unreadable_texts() -> List<Text> {
  var keys = Storage.keys(:unsent).filter(key => key.starts_with("{storage_key}.unread")).sorted()
  if @is_unreadable { keys.push(storage_key) }
  keys.filter_map(key => Storage.get(:unsent, key))
}

pub fn download_unreadable() {
  for text in unreadable_texts() { Files.download(File([text], "unreadable book.json")) }
}
