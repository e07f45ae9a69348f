import widgets/tooltips
import ./views/chart { Chart }
import ./views/columns { Columns }
import ./views/toolbar { Toolbar }

view Page() {
  <main class="app">
    <Toolbar/>
    <div class="overview"><Chart/></div>
    <Columns/>
    <tooltips.Tooltips/>
  </main>
}
