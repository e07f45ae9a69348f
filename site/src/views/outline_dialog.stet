// The outline, to read, print, copy or download.
import browser
import icons { Icon }
import widgets/dialog
import widgets/toasts
import ../desk
import ../rules/outline { Entry }
import ../rules/wording { file_name }

action copy_outline() {
  skip if running

  desk.catch_up()
  if await Clipboard.write(outline.markdown(desk.book)) {
    toasts.show("The outline is copied.", kind: :success)
  } else {
    toasts.show("This browser wouldn’t copy it. Try downloading it.", kind: :error)
  }
}

fn download_outline() {
  desk.catch_up()
  Files.download(File([outline.markdown(desk.book)], file_name(desk.book.name(), "md")))
}

pub view OutlineDialog(on.close) {
  <dialog.Dialog class="outline" aria-label="Outline" on.close={on.close()}>
    <div class="buttons">
      <button class="primary" on.click={download_outline()}>
        <Icon name={icons.download}/>"Download"
      </button>
      <button on.click={copy_outline()}><Icon name={icons.clipboard_copy}/>"Copy"</button>
      <button on.click={Window.print()}><Icon name={icons.printer}/>"Print"</button>
      <button class="ghost icon end" aria-label="Close" on.click={on.close()}>
        <Icon name={icons.x}/>
      </button>
    </div>
    <article tabindex="0" aria-label="The outline’s text">
      <h2>{desk.book.name()}</h2>
      <p class="byline">{outline.summary(desk.book)}</p>
      for at, section in outline.sections(desk.book.board.stages) key at {
        <h3>{section.heading}</h3>
        for entry in section.entries key entry.number { <OutlineEntry entry={entry}/> }
      }
    </article>
  </dialog.Dialog>
}

view OutlineEntry(entry: Entry) {
  <div class="entry">
    <h4>"{entry.number}. {entry.scene.name()}"</h4>
    <ul>
      for at, line in outline.details(desk.book, entry) key at { <li>{line}</li> }
    </ul>
    if not entry.scene.notes.is_blank() { <blockquote>{entry.scene.notes.trim()}</blockquote> }
  </div>
}
