// While a scene is lifted, these show where it could go.
import icons { Icon }
import ../desk
import ../lifting
import ../rules/board { Place }
import ../rules/landing { Lifted }
import ../rules/scene { Scene }
import ./gaps { Gap }

// The gap that has `row` other scenes above it. Only a stage's gaps have a fit.
view JudgedGap(lifted: Lifted, stage: Size?, row: Size) {
  <Gap place={Place { stage, row }} fit={stage.map(at => lifted.fit_at(at, row))}/>
}

// What goes on a card: the gap above it, and a tag if it limits the lifted scene.
pub view CardMarks(scene: Scene, stage: Size?) {
  lifted = lifting.lifted else return

  if scene.id == lifted.scene.id {
    place = lifting.target else return
    <Gap place={place}/>
    <Verdict lifted={lifted} place={place}/>
  } else {
    others = match stage {
      some(at) => lifted.stages.get(at)?.scenes else return
      none => lifting.others_aside
    }

    row = others.find_where(it => it.id == scene.id) else return
    <JudgedGap lifted={lifted} stage={stage} row={row}/>
    if row + 1 == others.size {
      <div class="below"><JudgedGap lifted={lifted} stage={stage} row={row + 1}/></div>
    }
    if stage is none { return }
    if lifted.scene.pays_off(scene) {
      <span class="tag limit">"Its setup"</span>
    } else if scene.pays_off(lifted.scene) {
      <span class="tag limit">"Its payoff"</span>
    }
  }
}

// A stage with no other cards still has one gap.
pub view EmptyStageMark(stage: Size) {
  lifted = lifting.lifted else return

  if lifted.stages[stage].scenes.is_empty() {
    <div class="alone"><JudgedGap lifted={lifted} stage={stage} row={0}/></div>
  }
}

view Verdict(lifted: Lifted, place: Place) {
  if place.stage is some(stage) {
    fit = lifted.fit_at(stage, place.row)
    <span class="tag verdict" data-fit={fit.name}>{fit.label()}</span>
  } else {
    <span class="tag verdict">"Won’t count"</span>
  }
}

// The same advice in a sentence, since a setup may be scrolled out of sight.
pub view Advice() {
  <p class="advice" role="status">
    if lifting.lifted is some(lifted) { <span><Icon name={icons.move}/>{advice(lifted)}</span> }
  </p>
}

fn advice(lifted: Lifted) -> Text {
  name = "“{lifted.scene.name()}”"
  range = match (lifted.last_setup(), lifted.first_payoff()) {
    (none, none) => "{name} can go anywhere."
    (some(setup), none) => "{name} can go anywhere after “{setup.name()}”."
    (none, some(payoff)) => "{name} can go anywhere before “{payoff.name()}”."
    (some(setup), some(payoff)) if lifted.fits_somewhere() =>
      "{name} can go between “{setup.name()}” and “{payoff.name()}”."
    (some(setup), some(payoff)) =>
      "{name} fits nowhere: it has to follow “{setup.name()}” but precede “{payoff.name()}”."
  }

  is_stranded = desk.book.board.aside.any(setup => lifted.scene.pays_off(setup))
  if is_stranded { "{range} One of its setups is set aside." } else { range }
}
