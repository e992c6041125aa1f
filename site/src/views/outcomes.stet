// The table of each worker's difference.
import browser
import icons { Icon }
import extra/data_table { column }
import widgets/menus { Menu, MenuItem }
import ../rules/clock { length_text }
import ../rules/comparison { Outcome, share_text }
import ../rules/exports { differences_csv, pay_lines_csv, shifts_csv }
import ../rules/money { money_text }
import ../workspace
import ./parts { Difference, WorkerButton, percent }

pub view Outcomes() {
  live columns = [
    column("name", "Worker"),
    column("minutes", "Paid time", cell_class: "wide-only", searchable: false),
    column("current", "Current"),
    column("proposed", "Proposed"),
    column("difference", "Difference", cell_class: "card-top"),
    column("share", "Of their pay", has_data: false),
  ]
  live outcomes = workspace.comparison.outcomes
  live table = data_table.table(@outcomes, it => it.name, @columns, default_sort: "-difference")
  live largest = @outcomes.map(it => it.difference.units.abs()).max() else 0

  <data_table.DataTable
    table={@table}
    label="Workers"
    class="outcomes"
    empty="Paste a timesheet to see who gains or loses."
  >
    view buttons() { <Downloads/> }
    view cell(outcome, field) {
      match field {
        "name" => <WorkerButton name={outcome.name}/>
        "minutes" => "{length_text(outcome.minutes)}"
        "current" => "{money_text(outcome.current)}"
        "proposed" => "{money_text(outcome.proposed)}"
        "difference" => <strong><Difference amount={outcome.difference}/></strong>
        else => <Balance outcome={outcome} largest={@largest}/>
      }
    }
  </data_table.DataTable>
}

view Downloads() {
  fn save_differences() {
    Files.download(
      File([differences_csv(workspace.comparison, workspace.timesheet)], "differences.csv")
    )
  }

  fn save_pay_lines() {
    Files.download(File([pay_lines_csv(workspace.plan, workspace.timesheet)], "pay-lines.csv"))
  }

  fn save_shifts() {
    Files.download(File([shifts_csv(workspace.plan, workspace.timesheet)], "shifts.csv"))
  }

  <Menu disabled={workspace.timesheet.workers.is_empty()}>
    view label() { <Icon name={icons.download}/>"Download" }
    <MenuItem on.click={save_differences()}>"Every worker's difference (CSV)"</MenuItem>
    <MenuItem on.click={save_pay_lines()}>"Every payslip line (CSV)"</MenuItem>
    <MenuItem on.click={save_shifts()}>"Every shift's pay (CSV)"</MenuItem>
  </Menu>
}

// A bar to the right for a gain, or to the left for a loss. The largest fills its half.
view Balance(outcome: Outcome, largest: Int) {
  width = percent(outcome.difference.units.abs(), 2 * largest)

  <span class="balance">
    <span class="share">{share_text(outcome.difference, outcome.current)}</span>
    <span class="axis">
      <span
        class={if outcome.difference < 0 { "bar loss" } else { "bar gain" }}
        style.width="{width}%"
      ></span>
    </span>
  </span>
}
