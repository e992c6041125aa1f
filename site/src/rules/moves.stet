// Finds the shifts whose pay changes sharply if they start a little earlier or later. A moved shift
// keeps its length, so the change comes from the premiums and not from more or less work.
import ./chart { Chart }
import ./money { Money }
import ./payslip { payslip }
import ./rota { Rota, Shift }
import ./slices { Rules }

// Shifts are moved a quarter of an hour at a time, up to a reach.
pub const step = 15
pub type Reach = Int where step <= it <= 60

// What happens to a worker's payslip if a shift starts this many minutes later. Earlier is
// negative.
pub data Move { key minutes: Int, change: Money }

// Leaves out any move that would run into another of the worker's shifts.
pub fn try_moves(rules: Rules, rota: Rota, shift: Shift, reach: Reach) -> List<Move> {
  others = neighbors(rules.chart, rota, shift, reach)
  unmoved = pay_with(rules, others, shift) else panic("a rota's shifts are apart")
  var moves = List<Move>()
  for steps in -(reach / step)..=reach / step {
    if steps == 0 { continue }
    pay = pay_with(rules, copy others, moved(shift, steps * step)) else continue
    moves.push(Move { minutes: steps * step, change: pay - unmoved })
  }

  moves
}

// The move with the largest effect either way. Of equals, it's the shortest, and then the earlier.
pub fn sharpest(moves: [Move]) -> Move? {
  claim (result is none) == moves.is_empty()
  claim if result is some(best) {
    moves.has(best) and every other in moves { other.change.units.abs() <= best.change.units.abs() }
  }

  moves.min_by(it => (-it.change.units.abs(), it.minutes.abs()))
}

fn moved(shift: Shift, minutes: Int) -> Shift {
  claim (result.start, result.end) == (shift.start + minutes, shift.end + minutes)
  claim (result.line, result.wage) == (shift.line, shift.wage)
  claim every minute: Int { result.pays(minute + minutes) == shift.pays(minute) }

  Shift {
    ..shift,
    start: shift.start + minutes,
    break_start: shift.break_start + minutes,
    break_end: shift.break_end + minutes,
    end: shift.end + minutes,
  }
}

// The other shifts that a move's price can depend on, so that the rest of a long timesheet needn't
// be priced again.
fn neighbors(chart: Chart, rota: Rota, shift: Shift, reach: Reach) -> Rota {
  has_overtime_2 = chart.overtime_2_minutes() is not none
  counts_days = has_overtime_2 or chart.daily_minutes() is not none

  // A move changes the working days that it joins or parts, and so the overtime and the rounding in
  // each pay week that they reach. Those weeks depend on the whole of the days at their edges.
  var span = Span { from: shift.start - reach, to: shift.end + reach }
  if counts_days { span = span.whole_days(chart, rota) }
  span = span.whole_weeks(chart)
  if counts_days { span = span.whole_days(chart, rota) }

  // Such a day carries one week's overtime into the next week's Overtime 2. It goes no further,
  // since Overtime 2 changes no count.
  if has_overtime_2 { span = span.whole_weeks(chart).whole_days(chart, rota) }
  rota.keeping(other => other != shift and other.end > span.from and other.start < span.to)
}

data Span { from: Int, to: Int }

fn Span.whole_weeks(self, chart: Chart) -> Span {
  Span {
    from: chart.start_of_week(chart.pay_week_of(@from)),
    to: chart.start_of_week(chart.pay_week_of(@to) + 1),
  }
}

// Takes in each shift that's less than a rest away, until there are no more.
fn Span.whole_days(self, chart: Chart, rota: Rota) -> Span {
  rest = chart.rest_minutes()
  var span = self
  for shift in reverse rota.shifts {
    if shift.end + rest > span.from { span.from = min(span.from, shift.start) }
  }

  for shift in rota.shifts {
    if shift.start - rest < span.to { span.to = max(span.to, shift.end) }
  }

  span
}

// Returns none if the shift overlaps one of the others.
fn pay_with(rules: Rules, take others: Rota, shift: Shift) -> Money? {
  others.add(shift) catch _ { return none }
  payslip(rules, others).total
}

// For example, "30 min earlier".
pub fn Move.text(self) -> Text {
  "{@minutes.abs()} min {if @minutes < 0 { "earlier" } else { "later" }}"
}
