// The page's frame. The rules are in rules/, the views in views/, and the state beside this file.
import site
import widgets/dialog
import widgets/toasts
import widgets/tooltips
import ./backups
import ./commands
import ./desk
import ./rules/book { Book }
import ./views/balance { Balance }
import ./views/book_sheet { BookSheet }
import ./views/chart { Chart }
import ./views/columns { Columns }
import ./views/findings { Findings }
import ./views/help { Help }
import ./views/notices { Notices }
import ./views/outline_dialog { OutlineDialog }
import ./views/paste_dialog { PasteDialog }
import ./views/scene_editor { SceneEditor }
import ./views/toolbar { Toolbar }

// The built site works from any folder.
const config = site.Config { base: "./" }

view Page() {
  <main
    class="app"
    class.pasting={commands.open_dialog is some(:paste)}
    on.keydown={commands.press(event)}
    on.focusout={desk.end_typing()}
  >
    <div>
      <Toolbar/>
      <Notices
        on.start={if await backups.replace_with(Book.blank()) { commands.run(:show(:book)) }}
      />
    </div>
    <div class="overview"><Chart/><Findings/><Balance/></div>
    <Columns/>
    <Dialogs/>
    <toasts.ToastList/>
    <tooltips.Tooltips/>
  </main>
}

view Dialogs() {
  <SceneEditor/>
  match commands.open_dialog {
    some(:outline) => <OutlineDialog on.close={commands.close_dialog()}/>
    some(:book) => <BookSheet on.close={commands.close_dialog()}/>
    some(:paste) => <PasteDialog on.close={commands.close_dialog()}/>
    some(:help) => <Help on.close={commands.close_dialog()}/>
    none => {}
  }
  <dialog.ConfirmDialog/>
}
