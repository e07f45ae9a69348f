// The box that a scene list is pasted in, with its mistakes or its preview below.
import widgets/dialog
import ../desk
import ../pasting { Outcome, outcome_of }
import ../rules/headings { Heading }
import ../rules/preview { Preview }
import ../rules/scene_list { Mistake }
import ./paste_preview { PreviewDetails }

pub view PasteDialog(on.close) {
  var text = ""
  var checked_text: Text? = none

  live outcome: Outcome? = @checked_text.map(checked => outcome_of(checked, desk.book))

  // Mistakes stay in sight while they're corrected, but a preview goes once the text is changed.
  live preview: Preview? = match @outcome {
    some(:preview(found)) if @checked_text == @text => found
    else => none
  }

  live obstacle: Text? = if @preview is some(found) {
    if found.changes_nothing() { "Nothing would change." } else { none }
  } else if @checked_text == @text {
    "Correct the mistakes first."
  } else {
    "Preview the list first."
  }

  fn check() {
    desk.catch_up()
    @checked_text = @text
    Window.focus("paste-outcome")
  }

  // A stray click outside mustn't throw her text away, so this isn't a plain Dialog.
  <dialog.AlertDialog
    class="paste"
    role="dialog"
    aria-label="Paste a scene list"
    on.close={on.close()}
  >
    <h2>"Paste a scene list"</h2>
    <div class="scroller">
      <div class="entry">
        <div class="box">
          <label for="scene-list">"Your list"</label>
          <textarea
            id="scene-list"
            placeholder="Copy the rows from your spreadsheet, with their headings, and paste them here."
            wrap="off"
            spellcheck="false"
            autofocus
            value={edit @text}
          ></textarea>
          <button disabled={@text.is_blank()} on.click={check()}>"Preview"</button>
        </div>
        <Guide/>
      </div>
      if @outcome is some(:mistakes(mistakes)) { <Mistakes mistakes={mistakes}/> }
      if @preview is some(shown) {
        <h3 id="paste-outcome" tabindex="-1">"What would change"</h3>
        <PreviewDetails preview={shown}/>
      }
    </div>
    <footer>
      <p id="paste-obstacle" role="status">{@obstacle else ""}</p>
      <button on.click={on.close()}>"Cancel"</button>
      if @preview is some(shown) and @obstacle is none {
        <button class="primary" on.click={pasting.apply(shown)}>"Apply"</button>
      } else {
        <button class="primary" disabled aria-describedby="paste-obstacle">"Apply"</button>
      }
    </footer>
  </dialog.AlertDialog>
}

view Mistakes(mistakes: List<Mistake>) {
  <h3 id="paste-outcome" tabindex="-1">
    "{mistakes.size.with_noun("mistake", "mistakes")} to correct"
  </h3>
  <ul class="mistakes">
    for at, mistake in mistakes key at { <li><b>"Row {mistake.row}: "</b>{mistake.reason}</li> }
  </ul>
}

view Guide() {
  <aside class="guide">
    <p>"The first row has headings, in any order. Only Title is needed."</p>
    <dl>
      for heading in Heading.all {
        <dt>{heading.label(desk.book)}</dt>
        <dd>{hint(heading)}</dd>
      }
    </dl>
    <p>"A blank cell changes nothing. For example:"</p>
    <pre>
      "Title\tStage\tWords\tViewpoint\n"
      "The ball\tMeeting\t1,200\t{desk.book.name_of(:first)}\n"
      "A letter\t\t800\t{desk.book.name_of(:second)}"
    </pre>
  </aside>
}

table hint(heading: Heading) -> Str {
  :title                        => "Updates that scene, or adds one"
  :stage                        => "For a new scene, or “Set aside”"
  :words                        => "A whole number"
  :viewpoint                    => "A lead’s name, or anyone else’s"
  :appears                      => "Names, between commas"
  :first_trust or :second_trust => "A shift, from −5 to +5"
  :pays_off                     => "Titles, between semicolons"
  :notes                        => "Added below the scene’s own"
}
