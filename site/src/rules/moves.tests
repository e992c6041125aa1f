import ./chart { Chart }
import ./helpers {
  SomeRules, SomeShift, busy_rota, busy_rules, generated_rota, generated_rules, plain_chart,
  rota_of,
}

fn changes(chart: Chart, rota: Rota, index: Int) -> List<(Int, Money)> {
  moves = try_moves(Rules { chart, holiday_days: [] }, rota, rota.shifts[index], 30)
  moves.map(it => (it.minutes, it.change))
}

test "a shift that ends as the night begins only gains by starting later" {
  rota = rota_of([("2027-03-30 14:00", 480, 0)])
  expect changes(plain_chart(), rota, 0) == [(-30, 0), (-15, 0), (15, 1.25), (30, 2.50)]
}

test "a move into the next shift isn't tried" {
  rota = rota_of([("2027-03-30 06:00", 240, 0), ("2027-03-30 10:15", 240, 0)])
  expect changes(plain_chart(), rota, 0) == [(-30, 2.50), (-15, 1.25), (15, 0)]
}

test "moving minutes over the end of the week changes the overtime on a later shift" {
  chart = Chart.blank(plain_chart().terms, 10)
  rota = rota_of([("2027-04-04 20:00", 240, 0), ("2027-04-08 08:00", 600, 0)])
  expect changes(chart, rota, 0) == [(-30, 0), (-15, 0), (15, 2), (30, 4)]
}

test "the sharpest move may be a loss, and is the shortest of its size" {
  moves = [
    Move { minutes: -30, change: -5 },
    Move { minutes: -15, change: -5 },
    Move { minutes: 15, change: 4 },
  ]
  expect sharpest(moves)?.text() == "15 min earlier"
}

fn expect_as_if_priced_again(rules: Rules, rota: Rota) {
  unmoved = payslip(rules, rota).total
  for shift in rota.shifts {
    expected = [-60, -45, -30, -15, 15, 30, 45, 60].filter_map(minutes => {
      var whole = Rota()
      for other in rota.shifts {
        whole.add(if other == shift { moved(other, minutes) } else { other }) catch _ {
          return none
        }
      }

      some(Move { minutes, change: payslip(rules, whole).total - unmoved })
    })

    expect try_moves(rules, rota, shift, 60) == expected
  }
}

test "a move's change is what pricing the whole rota again gives" (
  given: SomeRules,
  shifts: [SomeShift],
) {
  set_time_limit(120s)
  expect_as_if_priced_again(generated_rules(given), generated_rota(shifts))
}

test "a move's change is what pricing again gives, where working days run over a pay week's end" (
  given: SomeRules,
  seed: u32,
) {
  set_time_limit(5m)
  for rules in [generated_rules(given), busy_rules(seed)] {
    expect_as_if_priced_again(rules, busy_rota(rules.chart, seed))
  }
}

test "a move that joins two working days changes the next pay week's overtime" {
  // Monday's 4 hours become overtime, which spares 4 of Thursday's. Only Monday's are at night.
  var chart = Chart { ..plain_chart([:night_overtime]), weekly_after: 8, daily_after: 8 }
  chart.layers[1].fill(false)
  rota = rota_of([
    ("2027-04-04 10:00", 480, 0), ("2027-04-05 02:00", 240, 0), ("2027-04-08 08:00", 480, 0),
  ])
  expect changes(chart, rota, 0) == [(-30, 0), (-15, 0), (15, -20), (30, -20)]
}

test "a move's rounding can depend on a working day that began two pay weeks before" {
  // The 5th is overtime, so the 11th isn't, so the 12th hasn't reached Overtime 2. It shares a
  // line, and its rounding, with the minutes that the last shift moves into the night.
  var chart = Chart { ..plain_chart(), weekly_after: 8, daily_after: 8, overtime_2_after: 3 }
  chart.terms.overtime_2_rate = 100
  shifts = [
    ("2027-04-04 14:00", 480, 0),
    ("2027-04-05 02:00", 240, 0),
    ("2027-04-11 14:00", 480, 0),
    ("2027-04-12 02:00", each(100..104), 0),
    ("2027-04-14 12:00", 600, 0),
  ]
  expect_as_if_priced_again(Rules { chart, holiday_days: [] }, rota_of(shifts, wage: 17.33))
}

test "the earliest and latest shifts that can be read can be moved, at the highest pay" {
  start = each("1970-01-01 00:00", "2999-12-31 24:00")
  var chart = Chart { ..plain_chart(), weekly_after: 0 }
  chart.terms.rates = [1000; 4]

  // Both are on a weekday, and a whole day has the same eight hours of night wherever it starts.
  rota = rota_of([(start, 1440, 0)], wage: 100_000)
  expect changes(chart, rota, 0) == [(-30, 0), (-15, 0), (15, 0), (30, 0)]
  expect payslip(Rules { chart, holiday_days: [] }, rota).total == 34_400_000
}
