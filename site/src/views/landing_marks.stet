// While a scene is lifted, these show where it could go.
import icons { Icon }
import ../desk
import ../lifting
import ../rules/landing { Fit, Lifted }
import ../rules/scene { Scene }

table label(fit: Fit) -> Str {
  :fits      => "Fits here"
  :too_early => "Before its setup"
  :too_late  => "After its payoff"
  :torn      => "Too early and too late"
}

// The mark for the gap that has `row` other scenes above it.
view Gap(lifted: Lifted, stage: Size, row: Size) {
  live fit = lifted.fit_at(stage, row)

  <div class="gap" data-fit={@fit.name} role="img" aria-label={label(@fit)}></div>
}

// What goes on a card: the mark for the gap above it, and a tag if it limits the lifted scene.
pub view CardMarks(scene: Scene, stage: Size?) {
  lifted = lifting.lifted else return

  if scene.id == lifted.scene.id {
    <Verdict lifted={lifted}/>
  } else if stage is some(at) {
    row = lifted.stages.get(at)?.scenes.find_where(it => it.id == scene.id) else return
    <Gap lifted={lifted} stage={at} row={row}/>
    if row + 1 == lifted.stages[at].scenes.size {
      <div class="below"><Gap lifted={lifted} stage={at} row={row + 1}/></div>
    }
    if lifted.scene.pays_off(scene) {
      <span class="tag limit">"Its setup"</span>
    } else if scene.pays_off(lifted.scene) {
      <span class="tag limit">"Its payoff"</span>
    }
  }
}

// A stage with no other cards still has one gap.
pub view EmptyStageMark(stage: Size) {
  lifted = lifting.lifted else return

  if lifted.stages[stage].scenes.is_empty() {
    <div class="alone"><Gap lifted={lifted} stage={stage} row={0}/></div>
  }
}

view Verdict(lifted: Lifted) {
  place = lifting.target else return

  if place.stage is some(stage) {
    fit = lifted.fit_at(stage, place.row)
    <span class="tag verdict" data-fit={fit.name}>{label(fit)}</span>
  } else {
    <span class="tag verdict">"Won’t count"</span>
  }
}

// The same advice in a sentence, since a setup may be scrolled out of sight.
pub view Advice() {
  <p class="advice" role="status">
    if lifting.lifted is some(lifted) { <span><Icon name={icons.move}/>{advice(lifted)}</span> }
  </p>
}

fn advice(lifted: Lifted) -> Text {
  name = "“{lifted.scene.name()}”"
  range = match (lifted.last_setup(), lifted.first_payoff()) {
    (none, none) => "{name} can go anywhere."
    (some(setup), none) => "{name} can go anywhere after “{setup.name()}”."
    (none, some(payoff)) => "{name} can go anywhere before “{payoff.name()}”."
    (some(setup), some(payoff)) if lifted.fits_somewhere() =>
      "{name} can go between “{setup.name()}” and “{payoff.name()}”."
    (some(setup), some(payoff)) =>
      "{name} fits nowhere: it has to follow “{setup.name()}” but precede “{payoff.name()}”."
  }

  is_stranded = desk.book.board.aside.any(setup => lifted.scene.pays_off(setup))
  if is_stranded { "{range} One of its setups is set aside." } else { range }
}
