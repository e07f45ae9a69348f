// The board: a column for each stage, and one for what's set aside.
import ../editing
import ../lifting
import ./card { Card }
import ./gaps { CardList, listen_to_gaps }
import ./landing_marks { Advice, CardMarks, EmptyStageMark }
import ./stage_header { AsideHeader, StageHeader, add_stage }

pub view Columns() {
  live board = lifting.book.board

  <section class="board" aria-label="Scene board" on.mount={listen_to_gaps()}>
    for at, stage in @board.stages key at {
      <section class="stage" aria-label={stage.heading()}>
        <StageHeader at={at} stage={stage}/>
        <EmptyStageMark stage={at}/>
        <Cards stage={at} label={stage.heading()}/>
        if stage.scenes.is_empty() and lifting.lifted is none {
          <button class="ghost hint" on.click={editing.add_scene(at)}>
            "Write the first scene"
          </button>
        }
      </section>
    }
    if @board.stages.is_empty() {
      <button class="ghost" on.click={add_stage(0)}>"Add a stage"</button>
    }
    <section class="stage aside" aria-label="Set aside">
      <AsideHeader/>
      <Cards stage={none} label="Set aside"/>
      if @board.aside.is_empty() {
        <p class="hint">"Drag a scene here to take it out of the book. It keeps its notes."</p>
      }
    </section>
  </section>
  <Advice/>
}

view Cards(stage: Size?, label: Str) {
  <CardList stage={stage} label={label} class="cards">
    view row(scene) {
      <Card scene={scene}/>
      <CardMarks scene={scene} stage={stage}/>
    }
  </CardList>
}
