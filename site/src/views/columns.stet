// The board: a column for each stage, and one for what's set aside.
import icons { Icon }
import extra/sortable
import ../desk
import ../editing
import ../lifting
import ../rules/pacing { word_count }
import ../rules/wording { words_text }
import ./balance { ViewpointBar }
import ./card { Card }
import ./landing_marks { Advice, CardMarks, EmptyStageMark }

pub view Columns() {
  <section class="board" aria-label="Scene board">
    for at, stage in lifting.book.board.stages key at {
      <section class="stage" aria-label={stage.heading()}>
        <header>
          <div class="heading">
            <h2>{stage.heading()}</h2>
            <AddScene stage={at} label="Add a scene to {stage.heading()}"/>
          </div>
          <p class="tally">
            "{stage.scenes.size.with_noun("scene", "scenes")} · {words_text(word_count(stage.scenes))}"
          </p>
          <ViewpointBar scenes={stage.scenes}/>
        </header>
        <EmptyStageMark stage={at}/>
        <Cards stage={at} label={stage.heading()}/>
      </section>
    }
    <section class="stage aside" aria-label="Set aside">
      <header>
        <div class="heading">
          <h2>"Set aside"</h2><AddScene stage={none} label="Add a scene to keep aside"/>
        </div>
        <p class="tally">"Kept, but not counted"</p>
      </header>
      <Cards stage={none} label="Set aside"/>
    </section>
  </section>
  <Advice/>
}

view Cards(stage: Size?, label: Str) {
  live index = stage else desk.book.board.stages.size

  <sortable.Column board={lifting.drag} index={@index} label={label} class="cards">
    view row(scene) {
      <Card scene={scene}/>
      <CardMarks scene={scene} stage={stage}/>
    }
  </sortable.Column>
}

view AddScene(stage: Size?, label: Str) {
  <button
    class="ghost icon small"
    aria-label={label}
    data-tip="Add a scene"
    on.click={editing.add_scene(stage)}
  >
    <Icon name={icons.plus}/>
  </button>
}
