// A scene's card on the board.
import icons { Icon }
import ../desk
import ../editing
import ../lifting
import ../pointing
import ../rules/scene { Lead, Scene, SceneId }
import ../rules/wording { signed, words_text }

// Scrolls to a scene's card, and gives it the focus.
pub fn show_card(id: SceneId) {
  Window.focus("scene-{id}")
  Window.scroll_into_view("scene-{id}")
}

pub view Card(scene: Scene) {
  live teller = if scene.viewpoint is some(lead) {
    "{desk.book.lead_name(lead)}’s view"
  } else {
    "Other view"
  }

  <article
    class="scene tone-{scene.viewpoint?.name else "other"}"
    data-scene={scene.id}
    on.click={editing.open(scene.id)}
    on.pointerenter={pointing.point_at(scene.id)}
    on.pointerleave={pointing.point_at(none)}
  >
    <h3>
      if lifting.survey.number_of(scene.id) is some(number) {
        <span class="ordinal">"{number} "</span>
      }
      <button class="plain title" id="scene-{scene.id}">{scene.name()}</button>
    </h3>
    <p class="facts">"{words_text(scene.words)} · " <span class="teller">{@teller}</span></p>
    <p class="parts">
      for lead in Lead.all { <PartChip scene={scene} lead={lead}/> }
      <Marks scene={scene}/>
    </p>
    if not scene.others.is_empty() { <p class="cast">"With {scene.others.join(", ")}"</p> }
    <Flags scene={scene}/>
    <LullMarks scene={scene}/>
  </article>
}

// Small signs that a scene has setups or notes, which show when they're pointed at.
view Marks(scene: Scene) {
  live setups =
    scene.setups.filter_map(id => desk.book.board.scene(id)).map(it => "“{it.name()}”").join(", ")

  <span class="marks">
    if not @setups.is_empty() {
      <span class="mark" role="img" aria-label="Pays off {@setups}" data-tip="Pays off {@setups}">
        <Icon name={icons.link}/>
      </span>
    }
    if not scene.notes.is_blank() {
      <span class="mark" role="img" aria-label="Has notes" data-tip={excerpt(scene.notes)}>
        <Icon name={icons.sticky_note}/>
      </span>
    }
  </span>
}

fn excerpt(notes: Str) -> Text {
  start = notes.first_bytes(240)
  if start == notes { notes } else { "{start}…" }
}

// Whether a lead is in the scene, and how their trust shifts.
view PartChip(scene: Scene, lead: Lead) {
  live shift = scene.part(lead).shift

  <span class="part tone-{lead.name}" class.absent={not scene.has(lead)}>
    <span class="who">{desk.book.lead_name(lead)}</span>
    if not scene.has(lead) { <span class="sr-only">" (absent)"</span> }
    if @shift != 0 { <b>" {signed(@shift)}"</b> }
  </span>
}

// These follow the saved book, since a card that grew or shrank would move the gap that's aimed at.
pub view Flags(scene: Scene) {
  for flag in desk.survey.early_payoffs.filter(it => it.payoff == scene.id) key flag.setup {
    <p class="flag">
      <Icon name={icons.flag}/>"Before its setup, “{desk.book.scene_name(flag.setup)}”"
    </p>
  }
  for flag in desk.stranded.filter(it => it.payoff == scene.id) key flag.setup {
    <p class="flag">
      <Icon name={icons.flag}/>"Its setup, “{desk.book.scene_name(flag.setup)}”, is set aside"
    </p>
  }
}

// A strip down the card's edge for each long stretch that it's in, shaded as on the chart.
view LullMarks(scene: Scene) {
  number = lifting.survey.number_of(scene.id) else return

  for stretch in lifting.survey.stretches().filter(it => it.from < number <= it.to)
      key stretch.lull {
    <span
      class="lull lull-{stretch.lull.name}"
      role="img"
      aria-label="In a long stretch: {stretch.lull.label()}"
    ></span>
  }
}
