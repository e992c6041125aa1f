// Joins the rules about slices to the rules about a payslip's lines.
part of payslip

// What `slice` claims of its result.
spec fn are_slices_of(rules: Rules, rota: Rota, slices: [Slice]) -> Bool {
  are_apart = every minute: Int {
    is_paid = any shift in rota.shifts { shift.pays(minute) }
    slices.count(piece => piece.holds(minute)) == Int(is_paid)
  }

  are_apart and every piece in slices {
    piece.is_right(rules, rota) and any shift in rota.shifts { piece.is_from(shift) }
  }
}

// Think of a table with a row for each slice, and a column for each minute of the basis's week.
// This is one of its cells.
spec fn cell(chart: Chart, basis: Basis, piece: Slice, minute: Int) -> Int {
  Int(basis.takes(chart, piece) and piece.holds(minute))
}

// The table's rows add up to the slices' minutes, and its columns to the minutes that are due.
proof fn slices_hold_what_is_due(rules: Rules, rota: Rota, slices: [Slice], basis: Basis) {
  require are_slices_of(rules, rota, slices)
  claim minutes_under(basis, rules.chart, slices) == basis.minutes_due(rules, rota)

  chart = rules.chart
  first = basis.first_minute(rules.chart)
  week = range_list(first, first + minutes_a_week)
  prove every piece in slices {
    week.sum(minute => cell(chart, basis, piece, minute))
      == if basis.takes(chart, piece) { piece.end - piece.start } else { 0 }
  } by {
    row_adds_up(chart, basis, piece, first, first + minutes_a_week)
  }

  prove every minute in week {
    slices.sum(piece => cell(chart, basis, piece, minute)) == Int(basis.is_due(rules, rota, minute))
  } by {
    column_adds_up(rules, rota, slices, basis, minute)
  }

  sum_by_rows_or_columns(
    slices,
    week,
    (piece, minute) => cell(chart, basis, piece, minute),
    piece => if basis.takes(chart, piece) { piece.end - piece.start } else { 0 },
    minute => Int(basis.is_due(rules, rota, minute)),
  )
}

proof fn row_adds_up(chart: Chart, basis: Basis, piece: Slice, from: Int, to: Int) {
  decreases to - from
  claim range_list(from, to).sum(minute => cell(chart, basis, piece, minute))
    == if basis.takes(chart, piece) {
      max(0, min(to, piece.end) - max(from, piece.start))
    } else {
      0
    }

  if from < to { row_adds_up(chart, basis, piece, from, to - 1) }
}

proof fn column_adds_up(rules: Rules, rota: Rota, slices: [Slice], basis: Basis, minute: Int) {
  require are_slices_of(rules, rota, slices)
  require basis.spans(rules.chart, minute)
  claim slices.sum(piece => cell(rules.chart, basis, piece, minute))
    == Int(basis.is_due(rules, rota, minute))

  prove every piece in slices {
    if piece.holds(minute) {
      basis.takes(rules.chart, piece) == basis.is_due(rules, rota, minute)
    }
  }
}

proof fn paid_minute_has_a_line(
  rules: Rules,
  rota: Rota,
  slip: Payslip,
  shift: Shift,
  minute: Minute,
) {
  require rota.shifts.has(shift) and shift.pays(minute)
  require every basis: Basis {
    if basis.minutes_due(rules, rota) > 0 {
      any line in slip.lines { line.basis == basis }
    }
  }

  claim slip.has_line_for(rules, rota, shift, minute)

  paid = rules.chart.terms.paid(due_at(rules, rota, minute))
  basis = Basis { week: rules.chart.pay_week_of(minute), wage: shift.wage, paid }
  first = basis.first_minute(rules.chart)
  prove range_list(first, first + minutes_a_week)[minute - first] == minute
  prove basis.minutes_due(rules, rota) > 0
}

// What this basis's line would pay, if there were only these slices.
spec fn cents_under(basis: Basis, chart: Chart, slices: [Slice]) -> Int {
  uplift = chart.terms.uplift(basis.paid)
  exact = minutes_under(basis, chart, slices) * basis.wage.units * (10_000 + uplift.units)
  (exact + 300_000) / 600_000
}

// The sum of what each slice adds to its line, after the slices before it.
spec fn cents_added(chart: Chart, slices: [Slice]) -> Int {
  last = slices.last() else return 0
  (own, earlier) = (basis_of(chart, last), slices[..slices.size - 1])
  cents_added(chart, earlier) + cents_under(own, chart, slices) - cents_under(own, chart, earlier)
}

// Each slice adds to its own line and to no other, so the lines come to what the slices add.
proof fn lines_grow_by_slices(chart: Chart, slices: [Slice], lines: [PayLine]) {
  require every i, a in lines {
    every j, b in lines { i == j or a.basis != b.basis }
  }

  require every basis: Basis {
    if minutes_under(basis, chart, slices) > 0 {
      any line in lines { line.basis == basis }
    }
  }

  decreases slices.size
  claim lines.sum(line => cents_under(line.basis, chart, slices)) == cents_added(chart, slices)

  last = slices.last() else return
  (own, earlier) = (basis_of(chart, last), slices[..slices.size - 1])

  lines_grow_by_slices(chart, earlier, lines)
  place = lines.find_where(line => line.basis == own) else return
  sum_differs_at(
    lines,
    place,
    line => cents_under(line.basis, chart, slices),
    line => cents_under(line.basis, chart, earlier),
  )
}
