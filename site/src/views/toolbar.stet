// The book's title, and the buttons that act on the whole book.
import icons { Icon }
import ../commands { Action }
import ../desk
import ../lifting
import ../rules/outline

pub view Toolbar() {
  <header class="toolbar">
    <span class="emblem"><Icon name={icons.book_heart}/></span>
    <hgroup>
      <h1>{desk.book.name()}</h1>
      <p class="summary">{outline.summary(lifting.book)}</p>
    </hgroup>
    <div class="actions">
      <IconButton label="Undo" command={:undo} disabled={not desk.can_undo}>
        <Icon name={icons.undo_2}/>
      </IconButton>
      <IconButton label="Redo" command={:redo} disabled={not desk.can_redo}>
        <Icon name={icons.redo_2}/>
      </IconButton>
      <IconButton label="How it works" command={:show(:help)}>
        <Icon name={icons.circle_question_mark}/>
      </IconButton>
      <button class="ghost" on.click={commands.run(:show(:book))}>
        <Icon name={icons.book_open}/>"Your book"
      </button>
      <button class="primary" on.click={commands.run(:show(:outline))}>
        <Icon name={icons.scroll_text}/>"Outline"
      </button>
    </div>
  </header>
}

view IconButton(label: Str, command: Action, children: view(), ...button) {
  <button
    class="ghost icon"
    aria-label={label}
    data-tip={label}
    on.click={commands.run(command)}
    ...
  >
    children()
  </button>
}
