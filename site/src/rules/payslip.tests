import ./chart { Band }
import ./helpers {
  SomeRules, SomeShift, generated_rota, generated_rules, model_paid, plain_chart, rota_of,
}
import ./premiums { Premium }

fn figures(slip: Payslip) -> List<(Int, Percent, Money)> {
  slip.lines.map(line => (line.minutes, line.uplift, line.pay))
}

test "a Friday night is priced with its premiums added, or with the highest alone" {
  rota = rota_of([("2027-04-02 21:00", 600, 0)])
  added = payslip(Rules { chart: plain_chart(), holiday_weeks: [] }, rota)
  expect figures(added) == [(60, 0, 20), (120, 25, 50), (60, 50, 30), (360, 75, 210)]
  expect added.total == 310

  highest = payslip(Rules { chart: plain_chart([:night_weekend]), holiday_weeks: [] }, rota)
  expect figures(highest) == [(60, 0, 20), (120, 25, 50), (420, 50, 210)]
  expect highest.total == 280
}

test "pay is rounded once for a line, and not for each slice" {
  // A minute is worth 16⅔ cents, so three rounded one at a time would make 51.
  minutes = [("2027-03-30 09:00", 1, 0), ("2027-03-31 09:00", 1, 0), ("2027-04-01 09:00", 1, 0)]
  slip = payslip(Rules { chart: plain_chart(), holiday_weeks: [] }, rota_of(minutes, wage: 10))
  expect figures(slip) == [(3, 0, 0.50)]
}

expect rounded_pay(30, 10.01, 0) == 5.01
expect rounded_pay(10_080, 100_000, 4000) == 688_800_000
expect payslip(Rules { chart: plain_chart(), holiday_weeks: [] }, Rota()).total == 0

// Walks through the shifts a minute at a time, with no slices.
fn model_total(rules: Rules, rota: Rota) -> Int {
  (chart, terms) = (rules.chart, rules.chart.terms)
  var worked = Map<Int, Int>(), exact = Map<(Int, Int, List<Premium>), Int>()
  for shift in rota.shifts {
    for minute in shift.start..shift.end {
      if shift.break_start <= minute < shift.break_end { continue }
      week = minute / 10_080
      var earned = Band.all
        .filter(band => chart.layers[Int(band)][minute % 10_080 / 30])
        .filter(band => band != :holiday or rules.holiday_weeks.has(week))
        .map(band => band.premium)
      worked.get_or_insert(week, 0) += 1
      if (worked.get(week) else 0) > chart.overtime_minutes() { earned.push(:overtime) }
      paid = model_paid(terms, earned)
      rate = 10_000 + paid.sum(premium => terms.rate(premium).units)
      exact.get_or_insert((week, shift.wage.units, paid), 0) += shift.wage.units * rate
    }
  }

  exact.values().sum(parts => (parts + 300_000) / 600_000)
}

test "a payslip agrees with pricing each minute by itself" (given: SomeRules, shifts: [SomeShift]) {
  set_time_limit(120s)
  (rules, rota) = (generated_rules(given), generated_rota(shifts))
  expect payslip(rules, rota).total.units == model_total(rules, rota)
}
