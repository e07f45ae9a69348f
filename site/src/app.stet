import widgets/tooltips
import ./views/columns { Columns }
import ./views/toolbar { Toolbar }

view Page() {
  <main class="app">
    <Toolbar/>
    <Columns/>
    <tooltips.Tooltips/>
  </main>
}
