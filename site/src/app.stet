import widgets/dialog
import widgets/toasts
import widgets/tooltips
import ./desk
import ./views/balance { Balance }
import ./views/chart { Chart }
import ./views/columns { Columns }
import ./views/findings { Findings }
import ./views/scene_editor { SceneEditor }
import ./views/toolbar { Toolbar }

view Page() {
  <main class="app" on.focusout={desk.end_typing()}>
    <div><Toolbar/></div>
    <div class="overview"><Chart/><Findings/><Balance/></div>
    <Columns/>
    <SceneEditor/>
    <dialog.ConfirmDialog/>
    <toasts.ToastList/>
    <tooltips.Tooltips/>
  </main>
}
