// What "Empty Set aside" does.
import widgets/dialog
import widgets/toasts
import ./desk
import ./rules/scene { Scene, SceneId }

pub action empty_aside() {
  skip if running

  if not desk.check_up_to_date() { return }
  named = (await agreed_payoffs()) else return
  news = "Deleted {what_goes()}."
  if desk.change(it => it.board.empty_aside(named)) { desk.offer_undo(news) }
}

fn what_goes() -> Text {
  "{desk.book.board.aside.size.with_noun("scene", "scenes")} from Set aside"
}

// Asks about the scenes in the book that would lose a setup, until there are none or the author
// says yes to the book as it stands. Returns none if nothing is to be deleted.
fn agreed_payoffs() -> List<SceneId>? {
  var payoffs = desk.book.board.payoffs_of_aside(), is_repeat = false
  while not payoffs.is_empty() {
    asked_about = copy desk.book
    if not await is_sure(payoffs, is_repeat) { return none }
    desk.catch_up()
    if desk.book == asked_about { break }

    payoffs = desk.book.board.payoffs_of_aside()
    is_repeat = true
    if payoffs.is_empty() and desk.book.board.aside != asked_about.board.aside {
      toasts.show("Set aside has changed since you were asked, so nothing was deleted.")
      return none
    }
  }

  payoffs.map(payoff => payoff.id)
}

fn is_sure(payoffs: [Scene], is_repeat: Bool) -> Bool {
  news = if is_repeat { "The book has changed since you were asked.\n" } else { "" }
  warning = "{payoffs.size.with_noun("payoff", "payoffs")} in the book will lose a setup:"
  await dialog.confirm(
    "Delete {what_goes()}?",
    detail: "{news}{warning}\n{payoffs.map(payoff => loss_of(payoff)).join("\n")}",
    accept: "Empty it",
    is_destructive: true,
  )
}

fn loss_of(payoff: Scene) -> Text {
  number = desk.survey.number_of(payoff.id) else panic("the payoff is in the book")
  setups = desk.book.board.aside.filter(it => payoff.pays_off(it)).map(it => "“{it.name()}”")
  "Scene {number}, “{payoff.name()}”, pays off {setups.join(" and ")}"
}
