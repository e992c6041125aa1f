// Undo, Redo and the changes that replace a whole chart or plan.
import icons { Icon }
import widgets/menus { Menu, MenuItem }
import widgets/toasts
import ../painter
import ../results
import ../rules/plan { Plan }
import ../rules/sample { sample_plan }
import ../workspace

pub view Toolbar() {
  <div class="toolbar">
    <button
      class="ghost"
      aria-label="Undo"
      disabled={not workspace.can_undo}
      on.click={workspace.undo_change()}
    >
      <Icon name={icons.undo_2}/><span class="wide-only">"Undo"</span>
    </button>
    <button
      class="ghost"
      aria-label="Redo"
      disabled={not workspace.can_redo}
      on.click={workspace.redo_change()}
    >
      <Icon name={icons.redo_2}/><span class="wide-only">"Redo"</span>
    </button>
    <Menu class="ghost">
      view label() { <Icon name={icons.rotate_ccw}/>"Start over" }
      <MenuItem on.click={copy_current()}>"Copy the current chart to the proposal"</MenuItem>
      <MenuItem on.click={adopt_proposal()}>"Make the proposal the current chart"</MenuItem>
      <MenuItem on.click={wipe_chart()}>
        "Wipe the paint off the {painter.side.name} chart"
      </MenuItem>
      <MenuItem on.click={load_sample()}>"Go back to the sample factory"</MenuItem>
    </Menu>
    <button class="primary" on.click={results.edit_timesheet()}>
      <Icon name={icons.clipboard_paste}/>"Paste shifts"
    </button>
  </div>
}

fn copy_current() {
  start_over("The charts now match.", it => it.proposed = it.current)
  painter.show(:proposed)
}

fn adopt_proposal() {
  start_over("The charts now match.", it => it.current = it.proposed)
}

fn wipe_chart() {
  side = painter.side
  start_over("The {side.name} chart is blank.", it => {
    for edit layer in it.chart(side).layers { layer.fill(false) }
  })
}

fn load_sample() {
  start_over("The sample's charts and timesheet are back.", it => it = sample_plan())
}

fn start_over(news: Str, make_change: pure fn(edit Plan)) {
  is_changed = workspace.change(make_change)
  toasts.show(
    if is_changed { "{news} Undo takes this back." } else { "There was nothing to change." }
  )
}
