// Which chart is on show, and the stroke that's being made on it. A stroke is only a preview until
// it's finished, so one that's interrupted leaves nothing behind.
import ./rules/chart { Band, Cell, Chart, Stroke }
import ./rules/clock { slots_a_day }
import ./rules/plan { Side }
import ./rules/week { WeekKind }
import ./workspace

// Where a stroke began. `pointer` is none for one that's made with the keys.
data Anchor { cell: Cell, is_erasing: Bool, pointer: Int? }

pub var side = Side.proposed
pub var band = Band.night
pub var week_kind = WeekKind.with_holidays
var cursor: Cell? = none
var anchor: Anchor? = none

pub live chart = workspace.plan.chart(@side)
pub live is_stroking = @anchor is not none

// The half hours in the stroke, or with no stroke, the one under the cursor.
pub live area = @cursor.map(cell => {
  Stroke.between(@anchor?.cell else cell, cell, @band, @anchor?.is_erasing else false)
})

// The chart as it will be drawn if the stroke is finished now.
pub live preview = @week_kind.picture(with_stroke(@chart, if @is_stroking { @area } else { none }))

fn with_stroke(take painted: Chart, stroke: Stroke?) -> Chart {
  if stroke is some(made) { painted.paint(made) }
  painted
}

pub fn show(chosen: Side) {
  cancel()
  @side = chosen
}

pub fn pick(chosen: Band) {
  cancel()
  @band = chosen
  reveal_layer()
}

pub fn show_week(chosen: WeekKind) {
  cancel()
  @week_kind = chosen
}

// An ordinary week hides the Holiday layer, which mustn't be painted or erased unseen.
pub fn reveal_layer() {
  if @band == :holiday { @week_kind = :with_holidays }
}

pub fn change_chart(make_change: pure fn(edit Chart)) { workspace.change_chart(@side, make_change) }

// A stroke that begins on its own layer's paint erases, and any other paints.
fn start(cell: Cell, pointer: Int?) {
  reveal_layer()
  @cursor = cell
  @anchor = Anchor { cell, is_erasing: @chart.is_painted(@band, cell.in_week()), pointer }
}

fn finish() {
  if @area is some(stroke) { change_chart(it => it.paint(stroke)) }
  @anchor = none
}

pub fn cancel() { @anchor = none }

pub fn leave() { (@anchor, @cursor) = (none, none) }

// A second finger means a pinch or a slip, so it calls the stroke off.
pub fn press(cell: Cell, pointer: Int) {
  if @anchor is some(held) and held.pointer is some(other) and other != pointer { return leave() }
  start(cell, pointer)
}

pub fn point_at(cell: Cell, pointer: Int) {
  if @anchor is some(held) and held.pointer != pointer { return }
  @cursor = cell
}

pub fn release(pointer: Int) {
  if @anchor is some(held) and held.pointer == pointer { finish() }
}

pub fn stop_pointing() {
  if not @is_stroking { @cursor = none }
}

// The first key only puts the cursor on the week.
pub fn step(days: Int, slots: Int) {
  @cursor = match @cursor {
    some(cell) => Cell {
      day: (cell.day + days).clamp(0, 6),
      slot: (cell.slot + slots).clamp(0, slots_a_day - 1),
    }
    none => Cell { day: 0, slot: 0 }
  }
}

pub fn start_or_finish() {
  cell = @cursor else return step(0, 0)
  if @is_stroking { finish() } else { start(cell, none) }
}
