import widgets/tooltips
import ./views/balance { Balance }
import ./views/chart { Chart }
import ./views/columns { Columns }
import ./views/findings { Findings }
import ./views/toolbar { Toolbar }

view Page() {
  <main class="app">
    <Toolbar/>
    <div class="overview"><Chart/><Findings/><Balance/></div>
    <Columns/>
    <tooltips.Tooltips/>
  </main>
}
