// The book's title, its leads and its backups.
import icons { Icon }
import uploads
import widgets/dialog
import ../backups
import ../commands
import ../desk
import ../sample
import ../rules/book { Book }
import ../rules/scene { Lead }
import ../rules/wording { signed, words_text }
import ./slider { Slider }

pub view BookSheet(on.close) {
  <dialog.Sheet side={:right} class="side-sheet" aria-label="Your book" on.close={on.close()}>
    <header><h2>"Your book"</h2></header>
    <form on.submit={on.close()}>
      <label>
        "Title"
        <input
          id="book-title"
          value={desk.book.title}
          on.input={desk.change(it => it.title = copy value, field: "book title")}
        />
      </label>
      <div class="pair">
        for lead in Lead.all { <LeadFields lead={lead}/> }
      </div>
      <div class="limit">
        <Slider
          aria-label="Length of a long stretch"
          min="500"
          max="30000"
          step="500"
          current={desk.book.long_stretch}
          on.set={desk.change(it => it.long_stretch = value, field: "long stretch")}
        >
          view caption(words) {
            "Point out any lull that lasts " <b>{words_text(words)}</b>
          }
        </Slider>
      </div>
      <button type="button" on.click={commands.run(:show(:paste))}>
        <Icon name={icons.clipboard_paste}/>"Paste a scene list"
      </button>
      <Backups/>
      <footer><button class="primary">"Done"</button></footer>
    </form>
  </dialog.Sheet>
}

view LeadFields(lead: Lead) {
  live person = desk.book.person(lead)

  <div class="lead-fields tone-{lead.name}">
    <label>
      if lead == :first { "Lead A" } else { "Lead B" }
      <input
        placeholder="Name"
        value={@person.name}
        on.input={desk.change(it => it.person(lead).name = copy value, field: "{lead.name} name")}
      />
    </label>
    <Slider
      aria-label="{desk.book.lead_name(lead)}’s opening trust"
      min="-10"
      max="10"
      current={@person.opening_trust}
      on.set={desk.change(it => it.person(lead).opening_trust = value, field: "{lead.name} trust")}
    >
      view caption(trust) { <span>"Trust on page one"</span><b>{signed(trust)}</b> }
    </Slider>
  </div>
}

view Backups() {
  var has_unreadable = not desk.unreadable_texts().is_empty()

  <section class="backups">
    <h3>"Keeping it safe"</h3>
    <p>
      "Your book is saved as you work, in this browser only. A backup has everything, including the scenes that are set aside."
    </p>
    <div class="pair">
      <button type="button" on.click={backups.download()}>
        <Icon name={icons.download}/>"Download a backup"
      </button>
      <uploads.FileButton
        accept=".json,application/json"
        multiple={false}
        on.files={for file in value { backups.open(file) }}
      >
        <Icon name={icons.folder_open}/>"Open a backup"
      </uploads.FileButton>
      <button
        type="button"
        on.click={if await backups.replace_with(Book.blank()) { Window.focus("book-title") }}
      >
        <Icon name={icons.feather}/>"Start a new book"
      </button>
      <button type="button" on.click={_ = await backups.replace_with(sample.book())}>
        <Icon name={icons.ship}/>"Open the sample"
      </button>
    </div>
    if @has_unreadable {
      <button type="button" on.click={desk.download_unreadable()}>
        <Icon name={icons.download}/>"Download the book that couldn’t be read"
      </button>
    }
  </section>
}
