// The box that a scene list is pasted in, with its mistakes or its preview below.
import widgets/dialog
import ../desk
import ../pasting { Outcome, outcome_of }
import ../rules/headings { Heading }
import ../rules/preview { Preview }
import ../rules/scene_list { Mistake }
import ./paste_preview { PreviewDetails }

pub view PasteDialog(on.close) {
  var text = ""
  var checked_text: Text? = none
  var noticed_book = desk.book
  var is_afresh = false

  live is_too_soon = @noticed_book != desk.book
  live outcome: Outcome? = @checked_text.map(checked => outcome_of(checked, desk.book))

  // Mistakes stay in sight while they're corrected, but a preview goes once the text is changed.
  live preview: Preview? = match @outcome {
    some(:preview(found)) if @checked_text == @text => found
    else => none
  }

  live can_apply = @preview is some(found) and not found.changes_nothing() and not @is_too_soon

  live status: Text = if @preview is some(found) {
    news = if @is_afresh { "The book has changed, so this preview is a fresh one. " } else { "" }
    if found.changes_nothing() { "{news}Nothing would change." } else { news }
  } else if @checked_text == @text {
    "Correct the mistakes first."
  } else {
    "Preview the list first."
  }

  // The preview follows the book. A click that was aimed at the old one mustn't apply the new one.
  task give_time_to_notice {
    run while @is_too_soon
    restart on desk.book

    @is_afresh = true
    await sleep(1s)
    @noticed_book = desk.book
  }

  fn check() {
    desk.catch_up()
    @checked_text = @text
    @noticed_book = desk.book
    @is_afresh = false
    show_outcome()
  }

  fn apply(shown: Preview?) {
    if shown is some(found) and not pasting.apply(found) { show_outcome() }
  }

  shown = @preview

  // A stray click outside mustn't throw her text away, so this isn't a plain Dialog.
  <dialog.AlertDialog
    class="paste"
    role="dialog"
    aria-label="Paste a scene list"
    on.close={on.close()}
  >
    <h2>"Paste a scene list"</h2>
    <div class="scroller">
      <div class="entry">
        <div class="box">
          <label for="scene-list">"Your list"</label>
          <textarea
            id="scene-list"
            placeholder="Copy the rows from your spreadsheet, with their headings, and paste them here."
            wrap="off"
            spellcheck="false"
            autofocus
            value={edit @text}
          ></textarea>
          <button disabled={@text.is_blank()} on.click={check()}>"Preview"</button>
        </div>
        <Guide/>
      </div>
      if @outcome is some(:mistakes(mistakes)) { <Mistakes mistakes={mistakes}/> }
      if shown is some(found) {
        <h3 id="paste-outcome" tabindex="-1">"What would change"</h3>
        <PreviewDetails preview={found}/>
      }
    </div>
    <footer>
      <p id="paste-status" role="status">{@status}</p>
      <button on.click={on.close()}>"Cancel"</button>
      <button
        class="primary"
        disabled={not @can_apply}
        aria-describedby="paste-status"
        on.click={apply(shown)}
      >
        "Apply"
      </button>
    </footer>
  </dialog.AlertDialog>
}

// The focus alone doesn't scroll to a heading that's only just in sight.
fn show_outcome() {
  Window.focus("paste-outcome")
  Window.scroll_into_view("paste-outcome")
}

view Mistakes(mistakes: List<Mistake>) {
  <h3 id="paste-outcome" tabindex="-1">
    "{mistakes.size.with_noun("mistake", "mistakes")} to correct"
  </h3>
  <ul class="mistakes">
    for at, mistake in mistakes key at { <li><b>"Row {mistake.row}: "</b>{mistake.reason}</li> }
  </ul>
}

view Guide() {
  <aside class="guide">
    <p>"The first row has headings, in any order. Only Title is needed."</p>
    <dl>
      for heading in Heading.all {
        <dt>{heading.label(desk.book)}</dt>
        <dd>{hint(heading)}</dd>
      }
    </dl>
    <p>"A blank cell changes nothing. For example:"</p>
    <pre>
      "Title\tStage\tWords\tViewpoint\n"
      "The ball\tMeeting\t1,200\t{desk.book.lead_name(:first)}\n"
      "A letter\t\t800\t{desk.book.lead_name(:second)}"
    </pre>
  </aside>
}

table hint(heading: Heading) -> Str {
  :title                        => "Updates that scene, or adds one"
  :stage                        => "For a new scene, or “Set aside”"
  :words                        => "A whole number"
  :viewpoint                    => "A lead’s name, or anyone else’s"
  :appears                      => "Names, between commas"
  :first_trust or :second_trust => "A shift, from −5 to +5"
  :pays_off                     => "Titles, between semicolons"
  :notes                        => "Added below the scene’s own"
}
