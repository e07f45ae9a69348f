// The board: a column for each stage, and one for what's set aside.
import extra/sortable
import ../desk
import ../lifting
import ../rules/pacing { word_count }
import ../rules/wording { words_text }
import ./balance { ViewpointBar }
import ./card { Card }
import ./landing_marks { Advice, CardMarks, EmptyStageMark }

pub view Columns() {
  <section class="board" aria-label="Scene board">
    for at, stage in lifting.book.board.stages key at {
      <section class="stage" aria-label={stage.heading()}>
        <header>
          <h2>{stage.heading()}</h2>
          <p class="tally">
            "{stage.scenes.size.with_noun("scene", "scenes")} · {words_text(word_count(stage.scenes))}"
          </p>
          <ViewpointBar scenes={stage.scenes}/>
        </header>
        <EmptyStageMark stage={at}/>
        <Cards stage={at} label={stage.heading()}/>
      </section>
    }
    <section class="stage aside" aria-label="Set aside">
      <header>
        <h2>"Set aside"</h2>
        <p class="tally">"Kept, but not counted"</p>
      </header>
      <Cards stage={none} label="Set aside"/>
    </section>
  </section>
  <Advice/>
}

view Cards(stage: Size?, label: Str) {
  live index = stage else desk.book.board.stages.size

  <sortable.Column board={lifting.drag} index={@index} label={label} class="cards">
    view row(scene) {
      <Card scene={scene}/>
      <CardMarks scene={scene} stage={stage}/>
    }
  </sortable.Column>
}
