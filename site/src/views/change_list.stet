// What the proposal changes, and what each change costs.
import extra/data_table { actions_column, column }
import ../rules/changes { Setting, copy_setting, list_changes }
import ../workspace
import ./parts { Difference }

pub view ChangeList() {
  live changes =
    list_changes(workspace.current, workspace.proposed.chart, workspace.timesheet.workers)
  live columns = [
    column("title", "Change", sortable: false),
    column("detail", "From current to proposed", sortable: false),
    column("gainers", "Better off", sortable: false),
    column("losers", "Worse off", sortable: false),
    column("cost", "Total pay", sortable: false),
    actions_column("Drop", width: 80),
  ]
  live table = data_table.table(@changes, change => change.title, @columns)

  <div class="stack">
    <data_table.Table
      table={@table}
      label="Changes"
      class="changes"
      empty="The charts are the same. Paint on the proposed chart, or change its rates."
    >
      view cell(change, field) {
        match field {
          "cost" => <strong><Difference amount={change.cost}/></strong>
          "actions" => {
            <button
              class="small ghost"
              aria-label="Drop {change.title}"
              on.click={drop(change.setting)}
            >
              "Drop"
            </button>
          }
          else => "{@table.cell_text(change, field)}"
        }
      }
    </data_table.Table>
    if not @changes.is_empty() {
      <p class="muted together">
        "Each change is priced on top of those above it, and together they come to "
        <strong><Difference amount={@changes.sum(change => change.cost)}/></strong>
        "."
      </p>
    }
  </div>
}

fn drop(setting: Setting) {
  workspace.change(plan => copy_setting(edit plan.proposed, setting, plan.current))
}
