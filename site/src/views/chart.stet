// Both leads' trust against the word count, with the long stretches shaded and who is on the page
// shown beneath.
import ../editing
import ../lifting
import ../plot { Scale }
import ../pointing
import ../rules/pacing { Lull, Stretch, word_count }
import ../rules/scene { Lead, Scene }
import ../rules/stage { position }
import ../rules/wording { signed }

// With more scenes than this, their dots would run together and hide the arcs.
const most_dots = 60

live book = lifting.book
live survey = lifting.survey
live scale = Scale.around(@survey.first_arc + @survey.second_arc)

pub view Chart() {
  <section class="chart panel" aria-label="Trust">
    <header>
      <h2>"Trust"</h2>
      <Legend/>
    </header>
    if @survey.words == 0 {
      <p class="nothing">
        "Add scenes to the stages below, and both leads’ trust will be drawn here."
      </p>
    } else {
      <div class="frame">
        <StageNames/>
        <Arcs/>
        for lead in Lead.all { <Lane lead={lead}/> }
        <div class="axis">
          for words in @scale.word_ticks() {
            <span style.left="{@scale.x(words)}%">{words.with_commas()}</span>
          }
        </div>
        <Slices/>
      </div>
    }
  </section>
}

view Legend() {
  <ul class="legend">
    for lead in Lead.all {
      points = @survey.arc_of(lead)
      <li class="tone-{lead.name}">
        <i class="line"></i>
        "{@book.lead_name(lead)} {signed(points[0].trust)} to {signed(points[points.size - 1].trust)}"
      </li>
    }
    for lull in Lull.all {
      <li><i class="swatch lull-{lull.name}"></i>{lull.label()}</li>
    }
    <li><i class="swatch told"></i>"Viewpoint"</li>
    <li><i class="swatch present"></i>"Present"</li>
  </ul>
}

// A box that's as wide as these words, and begins after those that are read before them.
view Span(after: Int, words: Int, children: view(), ...div) {
  <div style.left="{@scale.x(after)}%" style.width="{@scale.x(words)}%" ...>children()</div>
}

view StageNames() {
  <div class="stages">
    for at, stage in @book.board.stages key at {
      words = word_count(stage.scenes)
      if words > 0 {
        <Span after={@survey.words_before(position(@book.board.stages, at, 0))} words={words}>
          {stage.heading()}
        </Span>
      }
    }
  </div>
}

view Arcs() {
  <div class="plot" class.crowded={@survey.order.size > most_dots}>
    for trust in @scale.trust_ticks() {
      <div class="level" class.zero={trust == 0} style.top="{@scale.y(trust)}%">
        <span>{signed(trust)}</span>
      </div>
    }
    for stretch in @survey.stretches() key (stretch.lull, stretch.from) {
      <Span
        class="band lull-{stretch.lull.name}"
        after={@survey.words_before(stretch.from)}
        words={stretch.words}
      >
        <span>{stretch.lull.label()}</span>
      </Span>
    }
    <svg
      viewBox="0 0 100 100"
      preserveAspectRatio="none"
      role="img"
      aria-label="Each lead’s trust against the word count"
    >
      for lead in Lead.all {
        curve = @scale.curve(@survey.arc_of(lead))
        <g class="tone-{lead.name}">
          <path class="wash" d="{curve} V {@scale.y(0)} H 0 Z"/>
          <path class="arc" d={curve}/>
        </g>
      }
    </svg>
    for lead in Lead.all {
      for at, point in @survey.arc_of(lead) key at {
        <i
          class="dot tone-{lead.name}"
          style.left="{@scale.x(point.words)}%"
          style.top="{@scale.y(point.trust)}%"
        ></i>
      }
    }
  </div>
}

// A strip that's solid where the lead has the viewpoint, and pale where they only appear.
view Lane(lead: Lead) {
  <span class="lane-name tone-{lead.name}">{@book.lead_name(lead)}</span>
  <div class="lane tone-{lead.name}">
    for at, scene in @survey.order {
      if scene.has(lead) {
        <Span
          class={if scene.viewpoint == lead { "tells" } else { "appears" }}
          after={@survey.words_before(at)}
          words={scene.words}
        ></Span>
      }
    }
  </div>
}

// Pointing at any part of the chart says which scene that is, and a click opens it.
view Slices() {
  <div class="slices">
    for at, scene in @survey.order {
      <Span
        class="slice"
        class.current={pointing.current_id == scene.id}
        role="presentation"
        after={@survey.words_before(at)}
        words={scene.words}
        data-tip="{at + 1}. {scene.name()} leaves {trust_after(at + 1)}"
        on.click={editing.open(scene.id)}
      ></Span>
    }
  </div>
}

// Where both leads stand at the end of the scene that has this number.
pub fn trust_after(number: Int) -> Text {
  Lead.all
    .map(lead => "{@book.lead_name(lead)} at {signed(@survey.arc_of(lead)[number].trust)}")
    .join(" and ")
}
