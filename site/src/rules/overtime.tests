import ./clock { day_text, span_text }
import ./helpers { plain_chart, rota_of }
import ./payslip { payslip }
import ./slices { Rules, slice }

const daily_8 = Chart { ..Chart.blank(plain_chart().terms, 40), daily_after: 8 }

// The slices that are overtime, each with its cause.
fn overtime(chart: Chart, shifts: [(Str, Int, Int)]) -> List<Text> {
  slice(Rules { chart, holiday_days: [] }, rota_of(shifts)).filter_map(piece => {
    some(
      "{day_text(piece.start)[..3]} {span_text(piece.start, piece.end)} {(try piece.cause).name}"
    )
  })
}

test "a full rest begins a new working day, and a minute less doesn't" {
  evening = ("2027-04-06 14:00", 480, 0)
  expect overtime(daily_8, [evening, ("2027-04-07 06:00", 60, 0)]) == []
  expect overtime(daily_8, [evening, ("2027-04-07 05:59", 60, 0)]) == ["Wed 05:59–06:59 day"]

  // 7.99 hours is 7 hours and 59 minutes.
  expect overtime(Chart { ..daily_8, rest: 7.99 }, [evening, ("2027-04-07 05:59", 60, 0)]) == []
}

test "with no rest, even shifts that touch are two working days" {
  shifts = [("2027-04-06 06:00", 480, 0), ("2027-04-06 14:00", 540, 0)]
  expect overtime(Chart { ..daily_8, rest: 0 }, shifts) == ["Tue 22:00–23:00 day"]
}

test "a break that's longer than the rest doesn't end a working day, and isn't counted" {
  chart = Chart { ..daily_8, rest: 1 }
  expect overtime(chart, [("2027-04-06 06:00", 720, 180)]) == ["Tue 17:00–18:00 day"]
}

test "a pay week that starts in a break starts the weekly count again" {
  chart = Chart { ..daily_8, weekly_after: 1 }
  expect overtime(chart, [("2027-04-11 22:00", 240, 60)])
    == ["Sun 23:00–23:30 week", "Mon 01:30–02:00 week"]
}

test "a daily threshold of nothing makes every minute overtime" {
  expect overtime(Chart { ..daily_8, daily_after: 0 }, [("2027-04-06 06:00", 60, 0)])
    == ["Tue 06:00–07:00 day"]
}

test "overtime by both the day and the week is put down to the day, and its line isn't split" {
  (chart, shifts) = (Chart { ..daily_8, weekly_after: 6 }, [("2027-04-06 06:00", 600, 0)])
  expect overtime(chart, shifts) == ["Tue 12:00–14:00 week", "Tue 14:00–16:00 day"]
  lines = payslip(Rules { chart, holiday_days: [] }, rota_of(shifts)).lines
  expect lines.map(line => (line.basis.paid.label(), line.minutes))
    == [("Plain time", 360), ("Overtime", 240)]
}
