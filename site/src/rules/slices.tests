import ./clock { day_text, span_text }
import ./helpers { SomeRules, SomeShift, at, generated_rota, generated_rules, plain_chart, rota_of }

fn described(rules: Rules, rota: Rota) -> List<Text> {
  slice(rules, rota).map(piece => {
    names = piece.earned.list().map(premium => " {premium.name}").join("")
    "{day_text(piece.start)[..3]} {span_text(piece.start, piece.end)}{names}"
  })
}

test "a shift is cut at each band's edge, at midnight and around its break" {
  rules = Rules { chart: plain_chart(), holiday_days: [] }
  expect described(rules, rota_of([("2027-04-02 21:10", 600, 30)])) == [
    "Fri 21:10–22:00",
    "Fri 22:00–24:00 night",
    "Sat 00:00–01:55 night weekend",
    "Sat 02:25–06:00 night weekend",
    "Sat 06:00–07:10 weekend",
  ]
}

test "overtime begins at the threshold, and the count starts again on Monday" {
  rules = Rules { chart: Chart { ..plain_chart(), weekly_after: 9 }, holiday_days: [] }
  rota = rota_of([("2027-03-31 08:00", 495, 30), ("2027-04-04 22:00", 240, 0)])
  expect described(rules, rota)[2..] == [
    "Sun 22:00–23:15 night weekend",
    "Sun 23:15–24:00 night weekend overtime",
    "Mon 00:00–02:00 night",
  ]
}

test "a pay week that starts within a shift cuts it, and the count starts again there" {
  // It starts on Wednesday at 10:30.
  chart = Chart { ..plain_chart(), weekly_after: 2, week_starts: 2 * 48 + 21 }
  expect described(Rules { chart, holiday_days: [] }, rota_of([("2027-03-31 08:00", 300, 0)])) == [
    "Wed 08:00–10:00",
    "Wed 10:00–10:30 overtime",
    "Wed 10:30–12:30",
    "Wed 12:30–13:00 overtime",
  ]
}

test "a holiday counts only on the dates that are ticked" {
  rules = Rules { chart: plain_chart(), holiday_days: [day_of(at("2027-03-29 00:00"))] }
  rota = rota_of([("2027-03-28 23:00", 120, 0), ("2027-04-04 23:00", 120, 0)])
  expect described(rules, rota) == [
    "Sun 23:00–24:00 night weekend",
    "Mon 00:00–01:00 night holiday",
    "Sun 23:00–24:00 night weekend",
    "Mon 00:00–01:00 night",
  ]
}

test "slices are in order, and none is cut for no reason" (given: SomeRules, shifts: [SomeShift]) {
  slices = slice(generated_rules(given), generated_rota(shifts))
  for index in 1..slices.size {
    (a, b) = (slices[index - 1], slices[index])
    expect a.end <= b.start
    if a.line == b.line and a.end == b.start {
      expect (a.earned, a.cause) != (b.earned, b.cause)
        or a.end % 1440 == 0
        or a.end % 10_080 == given.week_starts * 30
    }
  }
}
