// What needs the author's attention: payoffs that aren't set up, and stretches that drag.
import icons { Icon }
import ../desk
import ../lifting
import ../rules/pacing { Stretch }
import ../rules/scene { SceneId }
import ../rules/wording { words_text }
import ./card { show_card }

live survey = lifting.survey
live count = @survey.early_payoffs.size + lifting.stranded.size + @survey.stretches().size

pub view Findings() {
  <section class="findings panel" aria-label="Worth a look">
    <h2>
      "Worth a look " if @count > 0 { <span class="badge">"{@count}"</span> }
    </h2>
    if @count == 0 {
      <p class="all-clear">
        <Icon name={icons.heart}/>
        "No payoff comes before its setup, and no lull lasts {words_text(desk.book.long_stretch)}."
      </p>
    }
    <ul>
      for flag in @survey.early_payoffs key (flag.payoff, flag.setup) {
        <Finding class="unready" scene={flag.payoff} headline="Payoff before its setup">
          "“{desk.book.scene_name(flag.payoff)}” needs “{desk.book.scene_name(flag.setup)}” first."
        </Finding>
      }
      for flag in lifting.stranded key (flag.payoff, flag.setup) {
        <Finding class="unready" scene={flag.payoff} headline="Setup is set aside">
          "“{desk.book.scene_name(flag.payoff)}” needs “{desk.book.scene_name(flag.setup)}”."
        </Finding>
      }
      for stretch in @survey.stretches() key (stretch.lull, stretch.from) {
        <Finding
          class="lull-{stretch.lull.name}"
          scene={@survey.order[stretch.from].id}
          headline="{stretch.lull.label()} for {words_text(stretch.words)}"
        >
          "{extent(stretch)} “{@survey.order[stretch.from].name()}”."
        </Finding>
      }
    </ul>
  </section>
}

fn extent(stretch: Stretch) -> Text {
  first = stretch.from + 1
  if first == stretch.to { "Scene {first}," } else { "Scenes {first} to {stretch.to}, from" }
}

// Pressing one goes to the card where the trouble starts.
view Finding(scene: SceneId, headline: Str, children: view(), ...li) {
  <li ...>
    <button class="plain" on.click={show_card(scene)}>
      <strong>"{headline} "</strong>
      <span>children()</span>
    </button>
  </li>
}
