// What "Delete scene" and "Empty Set aside" do. Each asks first if a payoff would lose a setup.
import widgets/dialog
import widgets/toasts
import ./desk
import ./editing
import ./rules/board { Board }
import ./rules/scene { Scene, SceneId }

type Deletion = open_scene(SceneId) | all_aside

// `losses` has a line for each payoff.
data Question { title: Text, warning: Text, losses: List<Text>, accept: Text }

pub action delete_scene(id: SceneId) {
  skip if running

  named = (await agreed_payoffs(:open_scene(id))) else return
  name = desk.book.scene_name(id)
  if not desk.change(it => it.board.delete(id, named)) or editing.scene is not none { return }
  editing.close()
  desk.offer_undo("Deleted “{name}”.")
}

pub fn withdraw_question_about_scene() { delete_scene.stop() }

pub action empty_aside() {
  skip if running

  named = (await agreed_payoffs(:all_aside)) else return
  news = "Deleted {scenes_aside()}."
  if desk.change(it => it.board.empty_aside(named)) { desk.offer_undo(news) }
}

// Asks about the payoffs that would lose a setup, until there are none or the author says yes to
// the book as it stands. Returns none if nothing is to be deleted.
fn agreed_payoffs(deletion: Deletion) -> List<SceneId>? {
  if not desk.check_up_to_date() { return none }
  var payoffs = payoffs_at_risk(deletion), is_repeat = false
  while not payoffs.is_empty() {
    asked_about = copy desk.book
    if not await is_sure(try question_about(deletion, payoffs), is_repeat) { return none }
    desk.catch_up()
    if desk.book == asked_about { break }

    payoffs = payoffs_at_risk(deletion)
    is_repeat = true
    if call_off_if_stale(deletion, asked_about.board, will_ask_again: not payoffs.is_empty()) {
      return none
    }
  }

  payoffs.map(payoff => payoff.id)
}

fn payoffs_at_risk(deletion: Deletion) -> List<Scene> {
  match deletion {
    :open_scene(id) => desk.book.board.payoffs_of(id)
    :all_aside => desk.book.board.payoffs_of_aside()
  }
}

// The book has changed under the question. If what would go may not be what the author agreed to,
// and no new question will show her that, this tells her and returns true.
fn call_off_if_stale(deletion: Deletion, asked_about: Board, will_ask_again: Bool) -> Bool {
  match deletion {
    :open_scene(id) => {
      setup = asked_about.scene(id) else panic("the question named this scene")
      if editing.scene is some(found) and (will_ask_again or is_draft_of(found, setup)) {
        return false
      }

      editing.close()
      toasts.show("Another tab has removed or replaced “{setup.name()}”, so nothing was deleted.")
    }
    :all_aside => {
      if will_ask_again or desk.book.board.aside == asked_about.aside { return false }
      toasts.show("Set aside has changed since you were asked, so nothing was deleted.")
    }
  }

  true
}

// An id can pass to another scene, after a deletion or with another book.
fn is_draft_of(scene: Scene, earlier: Scene) -> Bool {
  scene.title == earlier.title or Scene { ..scene, title: earlier.title } == earlier
}

fn is_sure(question: Question, is_repeat: Bool) -> Bool {
  news = if is_repeat { "The book has changed since you were asked.\n" } else { "" }
  await dialog.confirm(
    question.title,
    detail: "{news}{question.warning}\n{question.losses.join("\n")}",
    accept: question.accept,
    is_destructive: true,
  )
}

// Returns none if the scene has gone.
fn question_about(deletion: Deletion, payoffs: [Scene]) -> Question? {
  match deletion {
    :open_scene(id) => Question {
      title: "Delete “{(try desk.book.board.scene(id)).name()}”?",
      warning: if payoffs.size == 1 {
        "Its payoff will lose its setup:"
      } else {
        "Its payoffs will lose their setup:"
      },
      losses: payoffs.map(payoff => mention_of(payoff)),
      accept: "Delete it",
    }
    :all_aside => Question {
      title: "Delete {scenes_aside()}?",
      warning: "{payoffs.size.with_noun("payoff", "payoffs")} in the book will lose a setup:",
      losses: payoffs.map(payoff => "{mention_of(payoff)}, pays off {setups_aside(payoff)}"),
      accept: "Empty it",
    }
  }
}

fn mention_of(payoff: Scene) -> Text {
  match desk.survey.number_of(payoff.id) {
    some(number) => "Scene {number}, “{payoff.name()}”"
    none => "“{payoff.name()}” (set aside)"
  }
}

fn scenes_aside() -> Text {
  "{desk.book.board.aside.size.with_noun("scene", "scenes")} from Set aside"
}

fn setups_aside(payoff: Scene) -> Text {
  desk.book.board.aside.filter(it => payoff.pays_off(it)).map(it => "“{it.name()}”").join(" and ")
}
