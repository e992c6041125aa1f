import ./chart { Stroke }
import ./helpers { plain_chart, rota_of }

test "a day is drawn as runs of the same bands, with gaps where nothing is painted" {
  runs = blocks_on(plain_chart(), 1).map(it => (it.first, it.length, it.bands.list()))
  expect runs == [(0, 12, [:night]), (44, 4, [:night])]
  expect blocks_on(plain_chart(), 6).map(it => it.length) == [12, 32, 4]
}

test "a Sunday night is counted into Monday morning" {
  rota = rota_of([("2027-04-04 23:20", 70, 0)])
  counts = shifts_by_slot([Worker { name: "Ana", rota }])
  expect [counts[334], counts[335], counts[0]] == [1, 1, 1] and counts.sum() == 3
}

test "a premium that replaces two which add up to more is a setback" {
  var chart = plain_chart([:night_weekend, :weekend_overtime])
  expect find_setback(chart)
    == Setback { before: Premiums { night: true, overtime: true }, added: :weekend }
  expect find_setback(plain_chart([:night_weekend])) is none

  // It can't happen to anyone once no night is at the weekend.
  chart.layers[0] = [false; slots_a_week]
  expect find_setback(chart) is none
}

test "a setback is found under holiday hours, which don't count on every date" {
  var chart = plain_chart([:night_weekend, :weekend_overtime, :weekend_holiday])
  chart.paint(Stroke { band: :holiday, days: [5, 6], first: 0, length: 48 })
  expect find_setback(chart)
    == Setback { before: Premiums { night: true, overtime: true }, added: :weekend }
}

test "Overtime 2 is a setback where it replaces two premiums that Overtime didn't" {
  var chart = Chart { ..plain_chart([:night_overtime, :weekend_overtime]), overtime_2_after: 3 }
  chart.terms.overtime_2_rate = 60
  setback = find_setback(chart) else panic("Night + Weekend is 75%")
  expect setback.added == :overtime_2
  expect setback.after() == Premiums { night: true, weekend: true, overtime_2: true }
  expect find_setback(Chart { ..chart, overtime_2_after: none }) is none
  chart.terms.overtime_2_rate = 75
  expect find_setback(chart) is none
}

test "Overtime is no setback if Overtime 2 takes its place at once" {
  var chart = Chart { ..plain_chart([:night_overtime, :weekend_overtime]), overtime_2_after: 0.01 }
  chart.terms.rates[Int(Premium.overtime)] = 60
  chart.terms.overtime_2_rate = 100
  expect find_setback(chart)?.added == :overtime
  expect find_setback(Chart { ..chart, overtime_2_after: 0 }) is none
}
