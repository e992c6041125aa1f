// Joins the rules about slices to the rules about a payslip's lines.
part of payslip

// What `slice` claims of its result.
spec fn are_slices_of(rules: Rules, rota: Rota, slices: [Slice]) -> Bool {
  are_apart = every minute: Int {
    is_paid = any shift in rota.shifts { shift.pays(minute) }
    slices.count(piece => piece.holds(minute)) == Int(is_paid)
  }

  are_apart and every piece in slices {
    piece.is_right(rules, rota) and any shift in rota.shifts { piece.is_from(shift) }
  }
}

// Think of a table with a row for each slice, and a column for each minute of the heading's week.
// This is one of its cells.
spec fn cell(chart: Chart, heading: Heading, piece: Slice, minute: Int) -> Int {
  Int(heading.takes(chart, piece) and piece.holds(minute))
}

// The table's rows add up to the slices' minutes, and its columns to the minutes that are due.
proof fn slices_hold_what_is_due(rules: Rules, rota: Rota, slices: [Slice], heading: Heading) {
  require are_slices_of(rules, rota, slices)
  claim minutes_under(heading, rules.chart, slices) == heading.minutes_due(rules, rota)

  chart = rules.chart
  first = heading.first_minute(rules.chart)
  week = range_list(first, first + minutes_a_week)
  prove every piece in slices {
    week.sum(minute => cell(chart, heading, piece, minute))
      == if heading.takes(chart, piece) { piece.end - piece.start } else { 0 }
  } by {
    row_adds_up(chart, heading, piece, first, first + minutes_a_week)
  }

  prove every minute in week {
    slices.sum(piece => cell(chart, heading, piece, minute))
      == Int(heading.is_due(rules, rota, minute))
  } by {
    column_adds_up(rules, rota, slices, heading, minute)
  }

  sum_by_rows_or_columns(
    slices,
    week,
    (piece, minute) => cell(chart, heading, piece, minute),
    piece => if heading.takes(chart, piece) { piece.end - piece.start } else { 0 },
    minute => Int(heading.is_due(rules, rota, minute)),
  )
}

proof fn row_adds_up(chart: Chart, heading: Heading, piece: Slice, from: Int, to: Int) {
  decreases to - from
  claim range_list(from, to).sum(minute => cell(chart, heading, piece, minute))
    == if heading.takes(chart, piece) {
      max(0, min(to, piece.end) - max(from, piece.start))
    } else {
      0
    }

  if from < to { row_adds_up(chart, heading, piece, from, to - 1) }
}

proof fn column_adds_up(rules: Rules, rota: Rota, slices: [Slice], heading: Heading, minute: Int) {
  require are_slices_of(rules, rota, slices)
  require heading.spans(rules.chart, minute)
  claim slices.sum(piece => cell(rules.chart, heading, piece, minute))
    == Int(heading.is_due(rules, rota, minute))

  prove every piece in slices {
    if piece.holds(minute) {
      heading.takes(rules.chart, piece) == heading.is_due(rules, rota, minute)
    }
  }
}

proof fn paid_minute_has_a_line(
  rules: Rules,
  rota: Rota,
  slip: Payslip,
  shift: Shift,
  minute: Minute,
) {
  require rota.shifts.has(shift) and shift.pays(minute)
  require every heading: Heading {
    if heading.minutes_due(rules, rota) > 0 {
      any line in slip.lines { line.heading == heading }
    }
  }

  claim slip.has_line_for(rules, rota, shift, minute)

  paid = rules.chart.terms.paid(due_at(rules, rota, minute))
  heading = Heading { week: rules.chart.pay_week_of(minute), wage: shift.wage, paid }
  first = heading.first_minute(rules.chart)
  prove range_list(first, first + minutes_a_week)[minute - first] == minute
  prove heading.minutes_due(rules, rota) > 0
}

// What this heading's line would pay, if there were only these slices.
spec fn cents_under(heading: Heading, chart: Chart, slices: [Slice]) -> Int {
  uplift = chart.terms.uplift(heading.paid)
  exact = minutes_under(heading, chart, slices) * heading.wage.units * (10_000 + uplift.units)
  (exact + 300_000) / 600_000
}

// The sum of what each slice adds to its line, after the slices before it.
spec fn cents_added(chart: Chart, slices: [Slice]) -> Int {
  last = slices.last() else return 0
  (own, earlier) = (heading_of(chart, last), slices[..slices.size - 1])
  cents_added(chart, earlier) + cents_under(own, chart, slices) - cents_under(own, chart, earlier)
}

// Each slice adds to its own line and to no other, so the lines come to what the slices add.
proof fn lines_grow_by_slices(chart: Chart, slices: [Slice], lines: [PayLine]) {
  require every i, a in lines {
    every j, b in lines { i == j or a.heading != b.heading }
  }

  require every heading: Heading {
    if minutes_under(heading, chart, slices) > 0 {
      any line in lines { line.heading == heading }
    }
  }

  decreases slices.size
  claim lines.sum(line => cents_under(line.heading, chart, slices)) == cents_added(chart, slices)

  last = slices.last() else return
  (own, earlier) = (heading_of(chart, last), slices[..slices.size - 1])

  lines_grow_by_slices(chart, earlier, lines)
  place = lines.find_where(line => line.heading == own) else return
  sum_differs_at(
    lines,
    place,
    line => cents_under(line.heading, chart, slices),
    line => cents_under(line.heading, chart, earlier),
  )
}
