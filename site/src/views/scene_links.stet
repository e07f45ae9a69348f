// The editor's fields that tie a scene to other people and to other scenes.
import browser
import text_search
import widgets/combobox { MultiSelect, Option }
import ../desk
import ../linking
import ../rules/scene { Scene }
import ../rules/typed_setup { others_titled }
import ../rules/wording { numbered }
import ./card { Flags }

// Anyone who appears in another scene is offered, so that each name is spelled one way.
pub view CastField(scene: Scene) {
  var search = ""
  live names = Set.of(desk.book.board.all_scenes().flat_map(it => it.others)).keys().sorted()

  fn save(chosen: [Option]) {
    others = chosen.map(option => option.value)
    desk.change_scene(scene.id, it => it.others = copy others)
  }

  <div class="field">
    <label for="cast">"Who else appears"</label>
    <MultiSelect
      id="cast"
      placeholder="Add a name"
      allows_custom={true}
      chosen={Set.of(scene.others).keys().map(name => person_option(name))}
      options={matching(@names.map(name => person_option(name)), @search)}
      on.search={@search = value}
      on.change={save(value)}
    />
  </div>
}

// linking.stet decides what becomes of text that's typed here and isn't picked.
pub view SetupsField(scene: Scene) {
  live typed = linking.typed_title(scene)
  live others = desk.book.board.all_scenes().filter(it => it.id != scene.id)
  live named = others_titled(desk.book.board, scene.id, @typed.text)
  live offered = @others.filter(
    it => @named.has(it) or text_search.contains(scene_option(it).label, @typed.text)
  )
  live payoffs = @others.filter(it => it.pays_off(scene)).map(it => scene_option(it).label)

  fn save(chosen: [Option]) {
    setups = chosen.filter_map(option => option.value.to_int())
    desk.change_scene(scene.id, it => it.setups = copy setups)
  }

  <div class="field" on.focusout={if leaves_the_field(event.handle) { @typed.settle() }}>
    <label for="setups">"Pays off"</label>
    // A MultiSelect keeps its own text, so it's emptied by being drawn afresh.
    <MultiSelect
      key={@typed.links_made}
      id="setups"
      placeholder="Choose a setup"
      no_options="No other scene has that title."
      chosen={@others.filter(it => scene.pays_off(it)).map(it => scene_option(it))}
      options={@offered.map(it => scene_option(it))}
      on.search={@typed.change(value)}
      on.change={save(value)}
    />
    if @typed.warning is some(text) { <small class="not-linked" role="alert">{text}</small> }
    <Flags scene={scene}/>
    if not @payoffs.is_empty() {
      <small class="sets-up">"Sets up {@payoffs.join(" · ")}"</small>
    }
  </div>
}

// The focus can also move between the field's text and its chips.
fn leaves_the_field(focusout: EventHandle) -> Bool {
  next = browser.event_of(focusout)?.as<FocusEvent>()?.related_target?.as<Element>()
  next?.closest(".field:has(#setups)") is none
}

fn person_option(name: Str) -> Option { Option { value: name, label: name } }

fn scene_option(scene: Scene) -> Option {
  Option { value: "{scene.id}", label: numbered(scene, desk.survey.order) }
}

fn matching(options: [Option], search: Str) -> List<Option> {
  options.filter(option => text_search.contains(option.label, search))
}
