// Prices a worker's slices. Those that are paid alike in a pay week share a line, and each line
// is rounded once, so it makes no difference how many slices its minutes came in.
import fields
import ./chart { Chart }
import ./clock { Minute, minutes_a_slot, minutes_a_week }
import ./money { Money, Wage }
import ./premiums { Pair, Percent, Premiums }
import ./rota { Rota, Shift }
import ./slices { Rules, Slice, due_at, slice }

part proofs/payslip

// What a line is paid on, which its slices all have in common. `week` is one of the chart's pay
// weeks.
pub data Basis { week: Int, wage: Wage, paid: Premiums }

pub data PayLine { key basis: Basis, minutes: Int, uplift: Percent, pay: Money }
pub PayLine is fields.Fields

pub type Payslip { pub readonly lines: List<PayLine>, pub readonly total: Money }
  claim @total.units == @lines.sum(line => line.pay.units)

// Minutes times cents an hour times hundredths of a percent is exact pay, in parts of a cent.
const whole_wage = 100 * 100
const parts_a_cent = 60 * whole_wage

// Pay for some minutes, to the nearest cent. Half a cent goes to the worker.
fn rounded_pay(minutes: Size, wage: Wage, uplift: Percent) -> Money {
  require uplift >= 0
  claim is_nearest_cent(result, minutes, wage, uplift)

  // No premium brings pay below the plain wage for those minutes, give or take the rounding.
  claim result.units * 60 + 30 > minutes * wage.units

  exact = minutes * wage.units * (whole_wage + uplift.units)
  Money.units((exact + parts_a_cent / 2) / parts_a_cent)
}

spec fn is_nearest_cent(pay: Money, minutes: Int, wage: Wage, uplift: Percent) -> Bool {
  excess = pay.units * 600_000 - minutes * wage.units * (10_000 + uplift.units)
  -300_000 < excess <= 300_000
}

spec fn Basis.first_minute(self, chart: Chart) -> Int {
  @week * minutes_a_week + chart.week_starts * minutes_a_slot
}

spec fn Basis.spans(self, chart: Chart, minute: Int) -> Bool {
  @first_minute(chart) <= minute < @first_minute(chart) + minutes_a_week
}

// Whether a slice is paid on this basis. It doesn't call `basis_of`, so that a slip there can't
// pass.
spec fn Basis.takes(self, chart: Chart, piece: Slice) -> Bool {
  @spans(chart, piece.start) and @wage == piece.wage and @paid == chart.terms.paid(piece.earned)
}

fn basis_of(chart: Chart, piece: Slice) -> Basis {
  claim every basis: Basis { basis.takes(chart, piece) == (basis == result) }

  week = chart.pay_week_of(piece.start)
  Basis { week, wage: piece.wage, paid: chart.terms.paid(piece.earned) }
}

spec fn minutes_under(basis: Basis, chart: Chart, slices: [Slice]) -> Int {
  slices.sum(piece => if basis.takes(chart, piece) { piece.end - piece.start } else { 0 })
}

fn minutes_by_basis(chart: Chart, slices: [Slice]) -> Map<Basis, Size> {
  claim result.values().sum() == slices.sum(piece => piece.minutes())
  claim every _, minutes in result { minutes > 0 }
  claim every basis: Basis {
    (result.get(basis) else 0) == minutes_under(basis, chart, slices)
  }

  var minutes = Map<Basis, Size>()
  for index, piece in slices {
    invariant minutes.values().sum() == slices[..index].sum(done => done.minutes())
    invariant every basis: Basis {
      (minutes.get(basis) else 0) == minutes_under(basis, chart, slices[..index])
    }

    minutes.get_or_insert(basis_of(chart, piece), 0) += piece.minutes()
  }

  minutes
}

// This is private, so that every Payslip comes from `payslip`, and has one chart's slices and
// terms.
fn price(chart: Chart, slices: [Slice]) -> Payslip {
  // Each line has all the minutes that are paid its way, and no minute is left off or counted
  // twice.
  claim every line in result.lines { line.minutes == minutes_under(line.basis, chart, slices) }
  claim result.lines.sum(line => line.minutes) == slices.sum(piece => piece.minutes())

  // There's a line for each basis that has any minutes, and for no other.
  claim every basis: Basis {
    (any line in result.lines { line.basis == basis }) == (minutes_under(basis, chart, slices) > 0)
  }

  // Minutes that are paid alike are never split over two lines, to be rounded twice.
  claim every i, a in result.lines {
    every j, b in result.lines { i == j or a.basis != b.basis }
  }

  // A line's pay is its exact worth, rounded once.
  claim every line in result.lines {
    line.uplift == chart.terms.uplift(line.basis.paid)
      and is_nearest_cent(line.pay, line.minutes, line.basis.wage, line.uplift)
  }

  // The total is also what the slices add to their lines, one after another.
  claim result.total.units == cents_added(chart, slices)

  var lines = minutes_by_basis(chart, slices).map((basis, minutes) => {
    uplift = chart.terms.uplift(basis.paid)
    PayLine { basis, minutes, uplift, pay: rounded_pay(minutes, basis.wage, uplift) }
  })

  lines.sort_by(line => (line.basis.week, line.uplift.units, line.basis.wage.units))
  prove every line in lines { line.pay.units == cents_under(line.basis, chart, slices) }
  proof lines_grow_by_slices(chart, slices, lines)

  // Without this step, the last claim takes a long search.
  proof sum_same(lines, line => line.pay.units, line => cents_under(line.basis, chart, slices))

  var total: Money = 0
  for line in lines { total += line.pay }
  Payslip { lines, total }
}

// Whether this minute is worked at this wage, and is due just these premiums.
spec fn Basis.is_due(self, rules: Rules, rota: Rota, minute: Int) -> Bool {
  any shift in rota.shifts {
    shift.pays(minute)
      and shift.wage == @wage
      and rules.chart.terms.paid(due_at(rules, rota, minute)) == @paid
  }
}

// Counts the minutes of its week that are due on this basis, with no slices.
spec fn Basis.minutes_due(self, rules: Rules, rota: Rota) -> Int {
  first = @first_minute(rules.chart)
  range_list(first, first + minutes_a_week).count(minute => @is_due(rules, rota, minute))
}

spec fn Payslip.has_line_for(self, rules: Rules, rota: Rota, shift: Shift, minute: Minute) -> Bool {
  any line in @lines {
    line.basis.spans(rules.chart, minute)
      and line.basis.wage == shift.wage
      and rules.chart.terms.is_highest_only(due_at(rules, rota, minute), line.basis.paid)
  }
}

pub fn payslip(rules: Rules, rota: Rota) -> Payslip {
  spec terms = rules.chart.terms

  // Each pay week, wage and set of premiums that any minute is due has one line, with all such
  // minutes.
  claim every line in result.lines { line.minutes == line.basis.minutes_due(rules, rota) }
  claim every basis: Basis {
    (any line in result.lines { line.basis == basis }) == (basis.minutes_due(rules, rota) > 0)
  }

  claim every i, a in result.lines {
    every j, b in result.lines { i == j or a.basis != b.basis }
  }

  claim result.lines.sum(line => line.minutes) == rota.paid_minutes()

  // A line's pay is its exact worth at this chart's rates, rounded once.
  claim every line in result.lines {
    line.uplift == terms.uplift(line.basis.paid)
      and is_nearest_cent(line.pay, line.minutes, line.basis.wage, line.uplift)
  }

  // No minute of work goes unpaid, or is paid at another rate, in another week, or with premiums
  // that break "only the highest applies".
  claim every shift in rota.shifts {
    every minute: Minute {
      if shift.pays(minute) { result.has_line_for(rules, rota, shift, minute) }
    }
  }

  // No line pays two rivals, or less than the plain wage, give or take the rounding.
  claim every line in result.lines {
    every pair: Pair {
      not (terms.competes(pair)
        and line.basis.paid.has(pair.first)
        and line.basis.paid.has(pair.second))
    }
  }

  claim every line in result.lines {
    line.pay.units * 60 + 30 > line.minutes * line.basis.wage.units
  }

  slices = slice(rules, rota)
  prove every basis: Basis {
    minutes_under(basis, rules.chart, slices) == basis.minutes_due(rules, rota)
  } by {
    slices_hold_what_is_due(rules, rota, slices, basis)
  }

  slip = price(rules.chart, slices)
  prove every shift in rota.shifts {
    every minute: Minute {
      if shift.pays(minute) { slip.has_line_for(rules, rota, shift, minute) }
    }
  } by {
    if shift.pays(minute) { paid_minute_has_a_line(rules, rota, slip, shift, minute) }
  }

  slip
}

// What a slice is worth before any rounding, in parts of a cent.
spec fn exact_worth(chart: Chart, piece: Slice) -> Int {
  uplift = chart.terms.uplift(chart.terms.paid(piece.earned))
  (piece.end - piece.start) * piece.wage.units * (10_000 + uplift.units)
}

// Whether this pay is what the shift's own slices come to, give or take less than a cent for each.
spec fn is_near_worth(pay: Money, shift: Shift, chart: Chart, slices: [Slice]) -> Bool {
  worth = slices.sum(piece => if shift.pays(piece.start) { exact_worth(chart, piece) } else { 0 })
  leeway = 599_999 * slices.count(piece => shift.pays(piece.start))
  worth - leeway <= pay.units * 600_000 <= worth + leeway
}

// Each shift's part of the payslip, in the rota's order. Rounding each shift by itself would make
// or lose cents, so a slice is paid what it adds to its line.
pub fn pay_by_shift(rules: Rules, rota: Rota) -> List<Money> {
  claim result.size == rota.shifts.size
  claim every index, shift in rota.shifts {
    is_near_worth(result[index], shift, rules.chart, slice(rules, rota))
  }

  // The ledger never has a cent more or less than the worker is paid, and no shift takes pay away.
  claim result.sum(pay => pay.units) == payslip(rules, rota).total.units
  claim every pay in result { pay >= 0 }

  slices = slice(rules, rota)
  var pays = List.filled(rota.shifts.size, Money.units(0)), minutes = Map<Basis, Size>()
  for done, piece in slices {
    invariant every basis: Basis {
      (minutes.get(basis) else 0) == minutes_under(basis, rules.chart, slices[..done])
    }

    invariant every index, shift in rota.shifts {
      is_near_worth(pays[index], shift, rules.chart, slices[..done])
    }

    invariant pays.sum(pay => pay.units) == cents_added(rules.chart, slices[..done])

    place = rota.shifts.partition_point(shift => shift.end <= piece.start)
    prove every index, shift in rota.shifts { shift.pays(piece.start) == (index == place) }
    added = add_to_line(edit minutes, rules.chart, piece)
    spec own = basis_of(rules.chart, piece)
    prove minutes_under(own, rules.chart, slices[..done + 1])
      == minutes_under(own, rules.chart, slices[..done]) + piece.minutes()
    prove added.units
      == cents_under(own, rules.chart, slices[..done + 1])
        - cents_under(own, rules.chart, slices[..done])
    prove cents_added(rules.chart, slices[..done + 1])
      == cents_added(rules.chart, slices[..done]) + added.units
    pays[place] += added
  }

  pays
}

// Counts a slice under its basis, and returns how much that line's pay has grown.
fn add_to_line(edit minutes: Map<Basis, Size>, chart: Chart, piece: Slice) -> Money {
  claim -600_000 < result.units * 600_000 - exact_worth(chart, piece) < 600_000

  basis = basis_of(chart, piece)
  uplift = chart.terms.uplift(basis.paid)
  before = minutes.get(basis) else 0
  after = before + piece.minutes()
  minutes[basis] = after
  rounded_pay(after, basis.wage, uplift) - rounded_pay(before, basis.wage, uplift)
}
