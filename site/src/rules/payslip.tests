import ./chart { Band, Chart, Hours, WeekHours }
import ./clock { day_of, week_of }
import ./helpers {
  SomeRules, SomeShift, at, busy_rota, busy_rules, generated_rota, generated_rules, model_paid,
  plain_chart, rota_of,
}
import ./premiums { Premium }

fn figures(slip: Payslip) -> List<(Int, Percent, Money)> {
  slip.lines.map(line => (line.minutes, line.uplift, line.pay))
}

test "a Friday night is priced with its premiums added, or with the highest alone" {
  rota = rota_of([("2027-04-02 21:00", 600, 0)])
  added = payslip(Rules { chart: plain_chart(), holiday_days: [] }, rota)
  expect figures(added) == [(60, 0, 20), (120, 25, 50), (60, 50, 30), (360, 75, 210)]
  expect added.total == 310

  highest = payslip(Rules { chart: plain_chart([:night_weekend]), holiday_days: [] }, rota)
  expect figures(highest) == [(60, 0, 20), (120, 25, 50), (420, 50, 210)]
  expect highest.total == 280
}

test "pay is rounded once for a line, and not for each slice" {
  // A minute is worth 16⅔ cents, so three rounded one at a time would make 51.
  minutes = [("2027-03-30 09:00", 1, 0), ("2027-03-31 09:00", 1, 0), ("2027-04-01 09:00", 1, 0)]
  slip = payslip(Rules { chart: plain_chart(), holiday_days: [] }, rota_of(minutes, wage: 10))
  expect figures(slip) == [(3, 0, 0.50)]
}

expect rounded_pay(30, 10.01, 0) == 5.01
expect rounded_pay(10_080, 100_000, 4000) == 688_800_000
expect payslip(Rules { chart: plain_chart(), holiday_days: [] }, Rota()).total == 0

// Money is in cents, and the uplift in hundredths of a percent.
data ModelLine { week: Int, wage: Int, paid: List<Premium>, minutes: Int, uplift: Int, pay: Int }

fn in_order(lines: [ModelLine]) -> List<ModelLine> {
  lines.sorted_by(line => (line.week, line.wage, line.paid.map(premium => Int(premium))))
}

fn plain_line(line: PayLine) -> ModelLine {
  ModelLine {
    week: line.basis.week,
    wage: line.basis.wage.units,
    paid: line.basis.paid.list(),
    minutes: line.minutes,
    uplift: line.uplift.units,
    pay: line.pay.units,
  }
}

// Whether most of the next minute is past these hours. 0.01 hours is 36 seconds.
fn reaches(minutes: Int, hours: Hours?) -> Bool {
  hours is some(limit) and minutes * 60 + 30 > limit.units * 36
}

// Walks through the shifts a minute at a time, with no slices and none of the code's helpers.
fn model_lines(rules: Rules, rota: Rota) -> List<ModelLine> {
  chart = rules.chart
  var plain_by_week = Map<Int, Int>(), counts = Map<(Int, Int, List<Premium>), Int>()
  var last_end = 0, paid_today = 0, overtime_today = 0
  rates = chart.terms.rates.list() + [chart.terms.overtime_2_rate else 0]
  for shift in rota.shifts {
    if reaches(shift.start - last_end, chart.rest) { (paid_today, overtime_today) = (0, 0) }
    last_end = shift.end
    for minute in shift.start..shift.end {
      if shift.break_start <= minute < shift.break_end { continue }
      week = (minute - chart.week_starts * 30) / 10_080
      var earned = Band.all
        .filter(band => chart.layers[Int(band)][minute % 10_080 / 30])
        .filter(band => band != :holiday or rules.holiday_days.has(minute / 1440))
        .map(band => band.premium)

      edit plain = plain_by_week.get_or_insert(week, 0)
      if reaches(paid_today, chart.daily_after) or reaches(plain, chart.weekly_after) {
        is_overtime_2 = reaches(overtime_today, chart.overtime_2_after) and rates[4] > rates[3]
        earned.push(if is_overtime_2 { :overtime_2 } else { :overtime })
        overtime_today += 1
      } else {
        plain += 1
      }

      paid_today += 1
      counts.get_or_insert((week, shift.wage.units, model_paid(chart.terms, earned)), 0) += 1
    }
  }

  counts.map(((week, wage, paid), minutes) => {
    uplift = paid.sum(premium => rates[Int(premium)].units)
    parts = minutes * wage * (10_000 + uplift)
    pay = parts / 600_000 + (if parts % 600_000 >= 300_000 { 1 } else { 0 })
    ModelLine { week, wage, paid, minutes, uplift, pay }
  })
}

fn expect_as_modeled(rules: Rules, rota: Rota) {
  (slip, expected) = (payslip(rules, rota), model_lines(rules, rota))
  expect in_order(slip.lines.map(plain_line)) == in_order(expected)
  expect slip.total.units == expected.sum(line => line.pay)
}

test "a payslip's lines agree with pricing each minute by itself" (
  given: SomeRules,
  shifts: [SomeShift],
) {
  set_time_limit(120s)
  expect_as_modeled(generated_rules(given), generated_rota(shifts))
}

test "the payslip for five busy weeks agrees with pricing each minute by itself" (
  given: SomeRules,
  seed: u32,
) {
  set_time_limit(120s)
  for rules in [generated_rules(given), busy_rules(seed)] {
    expect_as_modeled(rules, busy_rota(rules.chart, seed))
  }
}

// Generated rotas are short, so they never come near the longer thresholds.
test "a worker who never stops is paid as if by the minute, whatever the weekly threshold" {
  set_time_limit(120s)
  weekly_after: WeekHours = each(0, 0.01, 37.33, 37.34, 167.99, 168)
  days = List.filled_by(9, day => "2027-04-{(day + 4).zero_pad(2)} 22:10")
  rota = rota_of(days.map(start => (start[..], 1440, 0)), wage: 17.33)
  chart = Chart { ..plain_chart([:weekend_overtime]), weekly_after }
  expect_as_modeled(Rules { chart, holiday_days: [day_of(at("2027-04-12 00:00"))] }, rota)
}

test "a raise or a new week starts a new line, even between shifts that touch" {
  var rota = rota_of([("2027-04-04 22:00", 60, 0)])
  rota.add(Shift(2, at("2027-04-04 23:00"), at("2027-04-05 01:00"), 0, 30))
  chart = Chart.blank(plain_chart().terms, 40)
  week = week_of(at("2027-04-04 00:00"))
  lines = payslip(Rules { chart, holiday_days: [] }, rota).lines
  expect lines.map(line => (line.basis.week - week, line.minutes, line.pay))
    == [(0, 60, 20), (0, 60, 30), (1, 60, 30)]
}

test "shifts share out their line's cents, and aren't rounded by themselves" {
  rules = Rules { chart: plain_chart(), holiday_days: [] }
  days = [
    ("2027-04-06 08:00", 480, 30), ("2027-04-07 08:00", 480, 30), ("2027-04-08 08:00", 480, 30),
  ]

  // Each is worth 174.375, and the line 523.125.
  expect pay_by_shift(rules, rota_of(days, wage: 23.25)) == [174.38, 174.37, 174.38]
  expect pay_by_shift(rules, rota_of(days[..2], wage: 23.25)) == [174.38, 174.37]
  expect pay_by_shift(rules, Rota()) == []
}

test "a worker's only shift is paid the whole payslip, though all its lines round up" {
  // They're worth 90.045, 70.035, 150.075 and 10.005, which is 320.16.
  rota = rota_of([("2027-04-04 19:00", 690, 0)], wage: 20.01)
  expect pay_by_shift(Rules { chart: plain_chart(), holiday_days: [] }, rota) == [320.18]
}

// The model prices the rota again as each shift joins it, so no shift can depend on a later one.
fn expect_shifts_as_modeled(rules: Rules, rota: Rota) {
  var expected = List<Int>()
  for shift in rota.shifts {
    lines = model_lines(rules, rota.keeping(other => other.start <= shift.start))
    expected.push(lines.sum(line => line.pay) - expected.sum())
  }

  expect pay_by_shift(rules, rota).map(pay => pay.units) == expected
}

test "a shift is paid what it adds to the pay for the shifts before it" (
  given: SomeRules,
  shifts: [SomeShift],
  seed: u32,
) {
  set_time_limit(120s)
  for rules in [generated_rules(given), busy_rules(seed)] {
    expect_shifts_as_modeled(rules, generated_rota(shifts))
  }
}
