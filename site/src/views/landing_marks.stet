// While a scene is lifted, these show where it could go.
import browser
import icons { Icon }
import ../desk
import ../lifting
import ../rules/board { Place }
import ../rules/landing { Fit, Lifted }
import ../rules/scene { Scene }

table label(fit: Fit) -> Str {
  :fits      => "Fits here"
  :too_early => "Before its setup"
  :too_late  => "After its payoff"
  :torn      => "Too early and too late"
}

// The space above or below a card, where a press puts the scene down. A browser gives a tap to the
// nearest control, so this has to be one, though the keyboard has the arrows instead.
view Space(place: Place, name: Str = "Put it here", ...button) {
  <button
    class="plain space"
    tabindex="-1"
    aria-label={name}
    data-stage={place.stage}
    data-row={place.row}
    ...
  ></button>
}

// extra/sortable hears a click before any handler does, and would take it for a press on the card
// that the space is drawn on. So this listens at the window, which is earlier still.
pub fn listen_to_spaces() {
  window.on_click(event => land_if_on_space(event), capture: true)
}

fn land_if_on_space(click: Event) {
  space = click.target_element?.closest(".space") else return
  row = size_in(space, "data-row") else panic("a space has a row")
  click.stop_immediate_propagation()
  lifting.land_at(Place { stage: size_in(space, "data-stage"), row })
}

fn size_in(element: Element, attribute: Str) -> Size? {
  Size.of(try element.get_attribute(attribute)?.to_int())
}

// The space that has `row` other scenes above it. In a stage, it has a line that says how it fits.
view Gap(lifted: Lifted, stage: Size?, row: Size) {
  place = Place { stage, row }

  if stage is some(at) {
    fit = lifted.fit_at(at, row)
    <Space place={place} class="gap" data-fit={fit.name} name={label(fit)}/>
  } else {
    <Space place={place}/>
  }
}

// What goes on a card: the gap above it, and a tag if it limits the lifted scene.
pub view CardMarks(scene: Scene, stage: Size?) {
  lifted = lifting.lifted else return

  if scene.id == lifted.scene.id {
    place = lifting.target else return
    <Space place={place}/>
    <Verdict lifted={lifted} place={place}/>
  } else {
    others = match stage {
      some(at) => lifted.stages.get(at)?.scenes else return
      none => lifting.others_aside
    }

    row = others.find_where(it => it.id == scene.id) else return
    <Gap lifted={lifted} stage={stage} row={row}/>
    if row + 1 == others.size {
      <div class="below"><Gap lifted={lifted} stage={stage} row={row + 1}/></div>
    }
    if stage is none { return }
    if lifted.scene.pays_off(scene) {
      <span class="tag limit">"Its setup"</span>
    } else if scene.pays_off(lifted.scene) {
      <span class="tag limit">"Its payoff"</span>
    }
  }
}

// A stage with no other cards still has one gap.
pub view EmptyStageMark(stage: Size) {
  lifted = lifting.lifted else return

  if lifted.stages[stage].scenes.is_empty() {
    <div class="alone"><Gap lifted={lifted} stage={stage} row={0}/></div>
  }
}

view Verdict(lifted: Lifted, place: Place) {
  if place.stage is some(stage) {
    fit = lifted.fit_at(stage, place.row)
    <span class="tag verdict" data-fit={fit.name}>{label(fit)}</span>
  } else {
    <span class="tag verdict">"Won’t count"</span>
  }
}

// The same advice in a sentence, since a setup may be scrolled out of sight.
pub view Advice() {
  <p class="advice" role="status">
    if lifting.lifted is some(lifted) { <span><Icon name={icons.move}/>{advice(lifted)}</span> }
  </p>
}

fn advice(lifted: Lifted) -> Text {
  name = "“{lifted.scene.name()}”"
  range = match (lifted.last_setup(), lifted.first_payoff()) {
    (none, none) => "{name} can go anywhere."
    (some(setup), none) => "{name} can go anywhere after “{setup.name()}”."
    (none, some(payoff)) => "{name} can go anywhere before “{payoff.name()}”."
    (some(setup), some(payoff)) if lifted.fits_somewhere() =>
      "{name} can go between “{setup.name()}” and “{payoff.name()}”."
    (some(setup), some(payoff)) =>
      "{name} fits nowhere: it has to follow “{setup.name()}” but precede “{payoff.name()}”."
  }

  is_stranded = desk.book.board.aside.any(setup => lifted.scene.pays_off(setup))
  if is_stranded { "{range} One of its setups is set aside." } else { range }
}
