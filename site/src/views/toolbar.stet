// The book's title, and the buttons that act on the whole book.
import icons { Icon }
import ../backups
import ../desk
import ../lifting
import ../rules/book { Book }
import ../rules/outline
import ./book_sheet { BookSheet }
import ./notices { Notices }
import ./outline_dialog { OutlineDialog }

type Dialog = outline | book

var open_dialog: Dialog? = none

pub view Toolbar() {
  <header class="toolbar">
    <span class="emblem"><Icon name={icons.book_heart}/></span>
    <hgroup>
      <h1>{desk.book.name()}</h1>
      <p class="summary">{outline.summary(lifting.book)}</p>
    </hgroup>
    <div class="actions">
      <button
        class="ghost icon"
        aria-label="Undo"
        data-tip="Undo"
        disabled={not desk.can_undo}
        on.click={desk.step_back()}
      >
        <Icon name={icons.undo_2}/>
      </button>
      <button
        class="ghost icon"
        aria-label="Redo"
        data-tip="Redo"
        disabled={not desk.can_redo}
        on.click={desk.step_forward()}
      >
        <Icon name={icons.redo_2}/>
      </button>
      <button class="ghost" on.click={@open_dialog = :book}><Icon name={icons.book_open}/>"Your book"</button>
      <button class="primary" on.click={@open_dialog = :outline}><Icon name={icons.scroll_text}/>"Outline"</button>
    </div>
  </header>
  <Notices on.start={if await backups.replace_with(Book.blank()) { @open_dialog = :book }}/>
  match @open_dialog {
    some(:outline) => <OutlineDialog on.close={@open_dialog = none}/>
    some(:book) => <BookSheet on.close={@open_dialog = none}/>
    none => {}
  }
}
