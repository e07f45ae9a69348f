// The editor's fields that tie a scene to other people and to other scenes.
import text_search
import widgets/combobox { MultiSelect, Option }
import ../desk
import ../rules/scene { Scene }
import ./card { Flags }

// Anyone who appears in another scene is offered, so that each name is spelled one way.
pub view CastField(scene: Scene) {
  var search = ""
  live names = Set.of(desk.book.board.all_scenes().flat_map(it => it.others)).keys().sorted()

  fn save(chosen: [Option]) {
    others = chosen.map(option => option.value)
    desk.change_scene(scene.id, it => it.others = copy others)
  }

  <div class="field">
    <label for="cast">"Who else appears"</label>
    <MultiSelect
      id="cast"
      placeholder="Add a name"
      allows_custom={true}
      chosen={Set.of(scene.others).keys().map(name => person_option(name))}
      options={matching(@names.map(name => person_option(name)), @search)}
      on.search={@search = value}
      on.change={save(value)}
    />
  </div>
}

pub view SetupsField(scene: Scene) {
  var search = ""
  live others = desk.book.board.all_scenes().filter(it => it.id != scene.id)
  live payoffs = @others.filter(it => it.pays_off(scene)).map(it => scene_option(it).label)

  fn save(chosen: [Option]) {
    setups = chosen.filter_map(option => option.value.to_int())
    desk.change_scene(scene.id, it => it.setups = copy setups)
  }

  <div class="field">
    <label for="setups">"Pays off"</label>
    <MultiSelect
      id="setups"
      placeholder="Choose a setup"
      no_options="No other scene has that title."
      chosen={@others.filter(it => scene.pays_off(it)).map(it => scene_option(it))}
      options={matching(@others.map(it => scene_option(it)), @search)}
      on.search={@search = value}
      on.change={save(value)}
    />
    <Flags scene={scene}/>
    if not @payoffs.is_empty() {
      <small class="sets-up">"Sets up {@payoffs.join(" · ")}"</small>
    }
  </div>
}

fn person_option(name: Str) -> Option { Option { value: name, label: name } }

fn scene_option(scene: Scene) -> Option {
  label = match desk.survey.number_of(scene.id) {
    some(number) => "{number}. {scene.name()}"
    none => "{scene.name()} (set aside)"
  }

  Option { value: "{scene.id}", label }
}

fn matching(options: [Option], search: Str) -> List<Option> {
  options.filter(option => text_search.contains(option.label, search))
}
