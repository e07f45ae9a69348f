// The board: a column for each stage, and one for what's set aside.
import extra/sortable
import ../desk
import ../rules/board { Place }
import ../rules/pacing { word_count }
import ../rules/scene { Scene, SceneId }
import ../rules/wording { words_text }
import ./card { Card }

// The last list is of the scenes that are set aside.
live lists = desk.book.board.stages.map(stage => stage.scenes) + [desk.book.board.aside]
live drag = sortable.board(@lists, scene => scene.id, scene => scene.name(), on.move: drop(value))

fn drop(move: sortable.Move<SceneId>) {
  stage: Size? = if move.to.list + 1 < @lists.size { move.to.list } else { none }
  desk.change(book => book.board.move(move.id, Place { stage, row: move.to.index }))
}

pub view Columns() {
  <section class="board" aria-label="Scene board">
    for at, stage in desk.book.board.stages key at {
      <section class="stage" aria-label={stage.heading()}>
        <header>
          <h2>{stage.heading()}</h2>
          <p class="tally">
            "{stage.scenes.size.with_noun("scene", "scenes")} · {words_text(word_count(stage.scenes))}"
          </p>
        </header>
        <Cards index={at} label={stage.heading()}/>
      </section>
    }
    <section class="stage aside" aria-label="Set aside">
      <header>
        <h2>"Set aside"</h2>
        <p class="tally">"Kept, but not counted"</p>
      </header>
      <Cards index={desk.book.board.stages.size} label="Set aside"/>
    </section>
  </section>
}

view Cards(index: Size, label: Str) {
  <sortable.Column board={@drag} index={index} label={label} class="cards">
    view row(scene) { <Card scene={scene}/> }
  </sortable.Column>
}
