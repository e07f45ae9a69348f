// Which scene is open in the editor or under the pointer, and what the editor's buttons do.
import widgets/dialog
import widgets/toasts
import ./desk
import ./lifting
import ./rules/board { Place }
import ./rules/scene { Lead, Scene, SceneId }
import ./rules/stage_list { with_choice }

// Where the open scene was before the first choice in its Stage list. That holds until another tab
// changes the book.
data Home { place: Place, outside_changes: Int }

var open_id: SceneId? = none
var pointed_id: SceneId? = none
var home: Home? = none

// The scene to pick out on the chart.
pub live current_id: SceneId? = if lifting.lifted is some(lifted) {
  lifted.scene.id
} else if @open_id is some(id) {
  id
} else {
  @pointed_id
}

pub live scene: Scene? = if @open_id is some(id) { desk.book.board.scene(id) } else { none }

// If another tab deletes the open scene, a later one that gets its id mustn't open by itself.
task close_when_gone {
  run while @open_id is not none and @scene is none

  delete.stop()
  close()
}

// While a scene is lifted, a click on a card says where to put it.
pub fn open(id: SceneId) {
  if lifting.lifted is not none { return }
  @open_id = id
  @home = none
}

pub fn point_at(id: SceneId?) { @pointed_id = id }

pub fn close() {
  @open_id = none
  desk.end_typing()
}

pub fn add_scene(stage: Size?) {
  id = desk.book.board.unused_id()
  if not desk.change(it => it.board.add(Scene { id, viewpoint: Lead.first }, stage)) { return }
  open(id)
  Window.focus("scene-title")
}

pub fn choose_stage(id: SceneId, stage: Size?) {
  place = match @home {
    some(known) if known.outside_changes == desk.outside_changes => copy known.place
    else => desk.book.board.find(id) else return
  }

  @home = Home { place, outside_changes: desk.outside_changes }
  desk.change(it => it.board = with_choice(it.board, id, stage, place), field: "stage of {id}")
}

pub action delete(id: SceneId) {
  skip if running

  if not desk.check_up_to_date() { return }
  named = (await agreed_payoffs(id)) else return
  name = desk.name_of(id)
  if not desk.change(it => it.board.delete(id, named)) or @scene is not none { return }
  close()
  desk.offer_undo("Deleted “{name}”.")
}

// Asks about the open scene's payoffs, until it has none or the author says yes to the book as it
// stands. Returns none if the scene is to stay, or has gone.
fn agreed_payoffs(id: SceneId) -> List<SceneId>? {
  var payoffs = desk.book.board.payoffs_of(id), is_repeat = false
  while not payoffs.is_empty() {
    asked_about = copy desk.book
    setup = try asked_about.board.scene(id)
    if not await is_sure(setup, payoffs, is_repeat) { return none }
    desk.catch_up()
    if desk.book == asked_about { break }

    payoffs = desk.book.board.payoffs_of(id)
    is_repeat = true
    if @scene is not some(found) or (payoffs.is_empty() and not is_draft_of(found, setup)) {
      close()
      toasts.show("Another tab has removed or replaced “{setup.name()}”, so nothing was deleted.")
      return none
    }
  }

  payoffs.map(payoff => payoff.id)
}

// An id can pass to another scene, after a deletion or with another book.
fn is_draft_of(scene: Scene, earlier: Scene) -> Bool {
  scene.title == earlier.title or Scene { ..scene, title: earlier.title } == earlier
}

fn is_sure(setup: Scene, payoffs: [Scene], is_repeat: Bool) -> Bool {
  news = if is_repeat { "The book has changed since you were asked.\n" } else { "" }
  warning = if payoffs.size == 1 {
    "Its payoff will lose its setup:"
  } else {
    "Its payoffs will lose their setup:"
  }

  lines = payoffs.map(payoff => match desk.survey.number_of(payoff.id) {
    some(number) => "Scene {number}, “{payoff.name()}”"
    none => "“{payoff.name()}” (set aside)"
  })

  await dialog.confirm(
    "Delete “{setup.name()}”?",
    detail: "{news}{warning}\n{lines.join("\n")}",
    accept: "Delete it",
    is_destructive: true,
  )
}
