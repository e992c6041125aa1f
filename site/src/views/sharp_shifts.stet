// The shifts whose pay depends most on when they start.
import extra/data_table { column }
import ../rules/clock { day_text, span_text }
import ../rules/money { Money, change_text }
import ../rules/moves { Reach, sharpest, step }
import ../rules/swings { Swing, find_swings }
import ../workspace
import ./parts { Difference, WorkerButton, percent }

type Least = Money where it > 0, "Enter an amount above zero."

const reaches: List<Reach> = [15, 30, 45, 60]

var reach: Reach = 30
var least: Least = 5

pub view SharpShifts() {
  live swings =
    find_swings(workspace.current, workspace.proposed, workspace.timesheet.workers, @reach)
  live sharp = @swings.filter(row => row.size() >= @least)
  live largest = @sharp.first()?.size() else 0
  live columns = [
    column("name", "Worker"),
    column("shift.start", "Shift", searchable: false),
    column("current.size", "Current chart", searchable: false),
    column("proposed.size", "Proposed chart", searchable: false),
  ]
  live table = data_table.table(@sharp, row => "{row.shift.line}", @columns)

  <div class="stack">
    <Question/>
    <p class="muted found">
      "{@sharp.size} of {@swings.size.with_noun("shift", "shifts")}. A moved shift keeps its length, "
      "and isn't moved into the worker's others. Each bar is {step} minutes, from earlier to later."
    </p>
    <data_table.Table
      table={@table}
      label="Sharp shifts"
      class="sharp"
      empty="No shift's pay changes by that much."
    >
      view cell(row, field) {
        match field {
          "name" => <WorkerButton name={row.name}/>
          "shift.start" => "{day_text(row.shift.start)}, {span_text(row.shift.start, row.shift.end)}"
          "current.size" => <SwingCell swing={row.current} largest={@largest}/>
          else => <SwingCell swing={row.proposed} largest={@largest}/>
        }
      }
    </data_table.Table>
    <data_table.Footer table={@table}/>
  </div>
}

view Question() {
  <div class="question">
    "Shifts where starting up to"
    <select aria-label="How much earlier or later" value={edit @reach}>
      for minutes in reaches { <option value={minutes}>"{minutes} minutes"</option> }
    </select>
    "earlier or later changes pay by at least"
    <span class="input">
      <span>"$"</span>
      <input inputmode="decimal" aria-label="Least change in pay" value={edit @least}/>
    </span>
  </div>
}

view SwingCell(swing: Swing, largest: Money) {
  <span class="swing" class.mild={swing.size < @least}>
    <span class="words">
      match sharpest(swing.moves) {
        none => "No room to move"
        some(move) if move.change == 0 => "No change"
        some(move) => {
          <b><Difference amount={move.change}/></b>
          " if {move.text()}"
        }
      }
    </span>
    <Bars swing={swing} largest={largest}/>
  </span>
}

// The shift as it was worked is in the middle. A gain goes up, and a loss down.
view Bars(swing: Swing, largest: Money) {
  label = swing.moves.map(move => "{move.text()}: {change_text(move.change)}").join(", ")

  <svg class="bars" viewBox="-50 -14 100 28" role="img" aria-label={label}>
    <path d="M-50 0H50M0-5V5"/>
    for move in swing.moves {
      height = 0.14 * percent(move.change.units.abs(), largest.units)
      <rect
        class={if move.change > 0 { "gain" } else { "loss" }}
        x={F64(move.minutes / step * 11) - 4.5}
        y={if move.change > 0 { -height } else { 0.0 }}
        width="9"
        height={height}
      />
    }
  </svg>
}
