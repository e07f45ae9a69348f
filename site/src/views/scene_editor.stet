// The sheet in which a scene is written. Each change is saved as it's made, so there's no draft to
// lose, and the arcs move behind the sheet.
import icons { Icon }
import widgets/dialog
import ../desk
import ../editing
import ../rules/scene { Lead, Scene, Words }
import ../rules/wording { signed }
import ./chart { trust_after }
import ./editor_exits { Footer, heading_id }
import ./scene_links { CastField, SetupsField }
import ./slider { Slider }
import ./stage_field { StageField }

pub view SceneEditor() {
  scene = editing.scene else return

  <dialog.Sheet side={:right} class="side-sheet" aria-label="Scene" on.close={editor_exits.leave()}>
    <Heading scene={scene}/>
    <form key={scene.id} on.submit={editor_exits.leave()}>
      <label>
        "Title"
        <input
          id="scene-title"
          placeholder="What happens?"
          value={scene.title}
          on.input={desk.change_scene(scene.id, it => it.title = copy value, field: "title")}
        />
      </label>
      <div class="pair"><StageField scene={scene}/><WordsField scene={scene}/></div>
      <ViewpointField scene={scene}/>
      <div class="pair">
        for lead in Lead.all { <PartFields scene={scene} lead={lead}/> }
      </div>
      if desk.survey.number_of(scene.id) is some(number) {
        <p class="standing">"This scene leaves {trust_after(number)}."</p>
      }
      <CastField scene={scene}/>
      <SetupsField scene={scene}/>
      <label>
        "Notes"
        <textarea
          value={scene.notes}
          on.input={desk.change_scene(scene.id, it => it.notes = copy value, field: "notes")}
        ></textarea>
      </label>
      <Footer id={scene.id}/>
    </form>
  </dialog.Sheet>
}

view Heading(scene: Scene) {
  live order = desk.survey.order
  live place = desk.survey.number_of(scene.id)

  <header>
    <h2 id={heading_id} tabindex="-1" autofocus>
      if @place is some(number) { "Scene {number} of {@order.size}" } else { "A scene set aside" }
    </h2>
    if @place is some(number) {
      <button
        class="ghost icon"
        aria-label="Previous scene"
        disabled={number == 1}
        on.click={editing.open(@order[number - 2].id)}
      >
        <Icon name={icons.chevron_left}/>
      </button>
      <button
        class="ghost icon"
        aria-label="Next scene"
        disabled={number == @order.size}
        on.click={editing.open(@order[number].id)}
      >
        <Icon name={icons.chevron_right}/>
      </button>
    }
  </header>
}

// The field has a var of its own, which goes back to the old count while the text isn't a number.
view WordsField(scene: Scene) {
  var words: Words = scene.words

  task follow_the_book {
    restart on scene.words

    @words = scene.words
  }

  fn save() {
    count = @words
    if not desk.change_scene(scene.id, it => it.words = count, field: "words") {
      @words = scene.words
    }
  }

  <label>"Words" <input inputmode="numeric" value={edit @words} on.input={save()}/></label>
}

view ViewpointField(scene: Scene) {
  live choices: List<Lead?> = [Lead.first, Lead.second, none]

  <div class="field">
    <span id="viewpoint-label">"Viewpoint"</span>
    <div class="segmented" role="group" aria-labelledby="viewpoint-label">
      for at, choice in @choices key at {
        <button
          type="button"
          aria-pressed={scene.viewpoint == choice}
          on.click={desk.change_scene(scene.id, it => it.viewpoint = choice)}
        >
          if choice is some(lead) { {desk.book.lead_name(lead)} } else { "Someone else" }
        </button>
      }
    </div>
  </div>
}

view PartFields(scene: Scene, lead: Lead) {
  live name = desk.book.lead_name(lead)

  <div class="lead-fields tone-{lead.name}">
    <label>
      <input
        type="checkbox"
        checked={scene.has(lead)}
        disabled={scene.viewpoint == lead}
        on.change={desk.change_scene(scene.id, it => it.part(lead).appears = checked)}
      />
      "{@name} appears"
    </label>
    <Slider
      aria-label="Change in {@name}’s trust"
      min="-5"
      max="5"
      current={scene.part(lead).shift}
      on.set={desk.change_scene(
        scene.id,
        it => it.part(lead).shift = value,
        field: "{lead.name} shift",
      )}
    >
      view caption(shift) {
        <span>{describe_shift(shift)}</span><b>{signed(shift)}</b>
      }
    </Slider>
  </div>
}

table describe_shift(shift: Int) -> Str {
  -5..=-4 => "Trust shatters"
  -3..=-2 => "Trust falls"
  -1      => "Trust wavers"
  0       => "Trust holds"
  1       => "Trust warms"
  2..=3   => "Trust grows"
  else    => "Trust leaps"
}
