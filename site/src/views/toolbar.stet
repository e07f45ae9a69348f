// The book's title, and the buttons that act on the whole book.
import icons { Icon }
import ../desk
import ../lifting
import ../rules/outline
import ./outline_dialog { OutlineDialog }

type Dialog = outline

var open_dialog: Dialog? = none

pub view Toolbar() {
  <header class="toolbar">
    <span class="emblem"><Icon name={icons.book_heart}/></span>
    <hgroup>
      <h1>{desk.book.name()}</h1>
      <p class="summary">{outline.summary(lifting.book)}</p>
    </hgroup>
    <div class="actions">
      <button
        class="ghost icon"
        aria-label="Undo"
        data-tip="Undo"
        disabled={not desk.can_undo}
        on.click={desk.step_back()}
      >
        <Icon name={icons.undo_2}/>
      </button>
      <button
        class="ghost icon"
        aria-label="Redo"
        data-tip="Redo"
        disabled={not desk.can_redo}
        on.click={desk.step_forward()}
      >
        <Icon name={icons.redo_2}/>
      </button>
      <button class="primary" on.click={@open_dialog = :outline}><Icon name={icons.scroll_text}/>"Outline"</button>
    </div>
  </header>
  if @open_dialog == :outline { <OutlineDialog on.close={@open_dialog = none}/> }
}
