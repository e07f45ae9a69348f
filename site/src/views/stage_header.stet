// The top of a column: its name, its totals, and what can be done to it.
import icons { Icon }
import widgets/menus { Menu, MenuItem }
import ../deleting
import ../desk
import ../editing
import ../rules/stage { Stage }
import ../rules/wording { tally }
import ./balance { ViewpointBar }

pub view StageHeader(at: Size, stage: Stage) {
  <header>
    <div class="heading">
      <input
        id="stage-{at}"
        aria-label="Name of stage {at + 1}"
        placeholder="Name this stage"
        value={stage.name}
        on.input={desk.change(it => it.board.rename_stage(at, value), field: "stage {at}")}
      />
      <AddScene stage={at} label="Add a scene to {stage.heading()}"/>
      <StageMenu at={at} stage={stage}/>
    </div>
    <p class="tally">{tally(stage.scenes)}</p>
    <ViewpointBar scenes={stage.scenes}/>
  </header>
}

pub view AsideHeader() {
  <header>
    <div class="heading">
      <h2>"Set aside"</h2>
      <AddScene stage={none} label="Add a scene to keep aside"/>
      <AsideMenu/>
    </div>
    <p class="tally">"Kept, but not counted"</p>
  </header>
}

view AddScene(stage: Size?, label: Str) {
  <button
    class="ghost icon small"
    aria-label={label}
    data-tip="Add a scene"
    on.click={editing.add_scene(stage)}
  >
    <Icon name={icons.plus}/>
  </button>
}

view StageMenu(at: Size, stage: Stage) {
  live is_last = at + 1 == desk.book.board.stages.size

  <Menu id="stage-menu-{at}" class="ghost icon small" aria-label="Options for {stage.heading()}">
    view label() { <Icon name={icons.ellipsis}/> }
    <MenuItem disabled={at == 0} on.click={move_stage(at, at - 1)}>
      <Icon name={icons.arrow_left}/>"Move left"
    </MenuItem>
    <MenuItem disabled={@is_last} on.click={move_stage(at, at + 1)}>
      <Icon name={icons.arrow_right}/>"Move right"
    </MenuItem>
    <MenuItem on.click={add_stage(at + 1)}>
      <Icon name={icons.between_vertical_start}/>"Add a stage after this"
    </MenuItem>
    <MenuItem on.click={remove_stage(at, stage)}>
      <Icon name={icons.trash_2}/>"Remove this stage"
    </MenuItem>
  </Menu>
}

view AsideMenu() {
  <Menu id="aside-menu" class="ghost icon small" aria-label="Options for Set aside">
    view label() { <Icon name={icons.ellipsis}/> }
    <MenuItem disabled={desk.book.board.aside.is_empty()} on.click={deleting.empty_aside()}>
      <Icon name={icons.trash_2}/>"Empty Set aside"
    </MenuItem>
  </Menu>
}

pub fn add_stage(at: Size) {
  if desk.change(it => it.board.add_stage(at)) { Window.focus("stage-{at}") }
}

// Columns are keyed by position, so the focus has to be sent after the stage.
fn move_stage(at: Size, neighbor: Size) {
  if desk.change(it => it.board.swap_stages(min(at, neighbor))) {
    Window.focus("stage-menu-{neighbor}")
  }
}

fn remove_stage(at: Size, stage: Stage) {
  fate = if stage.scenes.is_empty() { "" } else { ", and set its scenes aside" }
  news = "Removed “{stage.heading()}”{fate}."
  if desk.change(it => it.board.remove_stage(at)) { desk.offer_undo(news) }
}
