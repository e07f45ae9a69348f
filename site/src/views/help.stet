import widgets/dialog
import widgets/shortcuts
import ../commands

pub view Help(on.close) {
  <dialog.Dialog class="help" aria-label="How it works" on.close={on.close()}>
    <h2 tabindex="-1" autofocus>"How it works"</h2>
    <p>
      <b>"Reading order "</b>
      "runs down each column and then to the right. The chart and the outline follow it."
    </p>
    <p>
      <b>"To move a scene, "</b>
      "drag it, or press its dotted handle and then its new place. The arrow keys and Enter work too. "
      "Green lines show where it would follow its setups and precede its payoffs."
    </p>
    <p>
      <b>"To tie two scenes together, "</b>
      "open the later one and choose its setup under “Pays off”. It’s flagged if it ever comes first."
    </p>
    <p>
      <b>"A lull "</b>
      "is a run of scenes in which the couple are apart, or neither’s trust shifts. "
      "You choose how long is too long in “Your book”."
    </p>
    <p><b>"Scenes set aside "</b>"count toward nothing, and keep their notes."</p>
    <shortcuts.Sheet class="wide-only" commands={commands.all}/>
    <footer><button class="primary" on.click={on.close()}>"Close"</button></footer>
  </dialog.Dialog>
}
