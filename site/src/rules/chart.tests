const blank = Chart.blank(Terms { rates: [25, 50, 100, 50], is_competing: [false; 6] }, 40)

fn painted_slots(chart: Chart, band: Band) -> List<Int> {
  List.filled_by(slots_a_week, slot => slot).filter(slot => chart.is_painted(band, slot))
}

test "a stroke runs past midnight, and from Sunday into Monday" {
  var chart = blank
  chart.paint(Stroke { band: :night, days: [0, 6], first: 47, length: 3 })
  expect painted_slots(chart, :night) == [0, 1, 47, 48, 49, 335]
}

test "erasing one layer leaves the others" {
  var chart = blank
  chart.paint(Stroke { band: :night, days: [5], first: 0, length: 3 })
  chart.paint(Stroke { band: :weekend, days: [5], first: 0, length: 3 })
  chart.paint(Stroke { band: :night, days: [5], first: 1, length: 1, is_erasing: true })
  expect painted_slots(chart, :night) == [240, 242]
  expect chart.bands_at(240) == Premiums { night: true, weekend: true }
  expect chart.bands_at(241) == Premiums { weekend: true }
}

expect Chart { ..blank, weekly_after: 37.5 }.weekly_minutes() == 2250
expect Chart { ..blank, weekly_after: 37.33 }.weekly_minutes() == 2240
