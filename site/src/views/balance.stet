// Each lead's share of the pages.
import ../lifting
import ../rules/pacing { word_count }
import ../rules/scene { Lead, Scene }
import ../rules/shares { percent, viewpoints, words_with }
import ../rules/wording { words_text }

live book = lifting.book
live survey = lifting.survey

pub view Balance() {
  <section class="balance panel" aria-label="Share of the pages">
    <h2>"Share of the pages"</h2>
    <h3>"Viewpoint"</h3>
    <dl class="told">
      for lead in Lead.all {
        <Share
          class="tone-{lead.name}"
          name={@book.lead_name(lead)}
          words={@survey.viewpoints.of(lead)}
        />
      }
      <Share class="tone-other" name="Others" words={@survey.viewpoints.others}/>
    </dl>
    <h3>"Present"</h3>
    <dl class="present">
      for lead in Lead.all {
        <Share
          class="tone-{lead.name}"
          name={@book.lead_name(lead)}
          words={words_with(@survey.order, [lead])}
        />
      }
      <Share class="together" name="Together" words={words_with(@survey.order, Lead.all)}/>
    </dl>
  </section>
}

view Share(name: Str, words: Int, ...div) {
  live share = percent(words, @survey.words)

  <div tabindex="0" data-tip={words_text(words)} ...>
    <dt>{name}</dt>
    <dd><span class="track"><i style.width="{@share}%"></i></span>"{@share}%"</dd>
  </div>
}

// A thin bar that splits some scenes' words by viewpoint.
pub view ViewpointBar(scenes: [Scene]) {
  live told = viewpoints(scenes)
  live shares =
    [@told.first, @told.second, @told.others].map(words => percent(words, word_count(scenes)))
  live label = "Viewpoint: {@book.lead_name(:first)} {@shares[0]}%, {@book.lead_name(:second)} {@shares[1]}%, others {@shares[2]}%"

  <div class="split-bar" role="img" tabindex="0" aria-label={@label} data-tip={@label}>
    <i class="tone-first" style.width="{@shares[0]}%"></i>
    <i class="tone-second" style.width="{@shares[1]}%"></i>
    <i class="tone-other" style.width="{@shares[2]}%"></i>
  </div>
}
