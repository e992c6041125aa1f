// Undo, Redo and the changes that replace a whole chart or plan.
import icons { Icon }
import widgets/menus { Menu, MenuItem }
import widgets/toasts
import ../painter
import ../results
import ../rules/plan { Plan }
import ../rules/sample { sample_plan }
import ../workspace

pub view Toolbar() {
  <div class="toolbar">
    <button
      class="ghost"
      aria-label="Undo"
      disabled={not workspace.can_undo}
      on.click={workspace.undo_change()}
    >
      <Icon name={icons.undo_2}/><span class="wide-only">"Undo"</span>
    </button>
    <button
      class="ghost"
      aria-label="Redo"
      disabled={not workspace.can_redo}
      on.click={workspace.redo_change()}
    >
      <Icon name={icons.redo_2}/><span class="wide-only">"Redo"</span>
    </button>
    <Menu class="ghost">
      view label() { <Icon name={icons.rotate_ccw}/>"Start over" }
      <MenuItem on.click={copy_current()}>"Copy the current chart to the proposal"</MenuItem>
      <MenuItem on.click={adopt_proposal()}>"Make the proposal the current chart"</MenuItem>
      <MenuItem on.click={wipe_chart()}>
        "Wipe the paint off the {painter.side.name} chart"
      </MenuItem>
      <MenuItem on.click={load_sample()}>"Go back to the sample factory"</MenuItem>
    </Menu>
    <button class="primary" on.click={results.edit_timesheet()}>
      <Icon name={icons.clipboard_paste}/>"Paste shifts"
    </button>
  </div>
}

fn copy_current() {
  replace_with(Plan { ..workspace.plan, proposed: workspace.plan.current }, "The charts now match.")
  painter.show(:proposed)
}

fn adopt_proposal() {
  replace_with(Plan { ..workspace.plan, current: workspace.plan.proposed }, "The charts now match.")
}

fn wipe_chart() {
  var wiped = copy workspace.plan
  for edit layer in wiped.chart(painter.side).layers { layer.fill(false) }
  replace_with(wiped, "The {painter.side.name} chart is blank.")
}

fn load_sample() {
  replace_with(sample_plan(), "The sample's charts and timesheet are back.")
}

fn replace_with(next: Plan, news: Str) {
  if next == workspace.plan { return toasts.show("There was nothing to change.") }
  workspace.change(it => it = next)
  toasts.show("{news} Undo takes this back.")
}
