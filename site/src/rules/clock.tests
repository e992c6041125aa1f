import ./helpers { at }

test "a week runs from Monday's midnight to Sunday's" {
  expect slot_of(at("2027-03-29 00:00")) == 0
  expect slot_of(at("2027-04-04 23:59")) == 335
  expect week_of(at("2027-03-29 00:00")) == week_of(at("2027-04-04 23:59"))
  expect week_of(at("2027-04-05 00:00")) == week_of(at("2027-04-04 23:59")) + 1
}

test "every date keeps its day of the week" (date: time.Date) {
  midnight = midnight_of(date) else {
    expect date.year < 1970 or date.year > 2999
    return
  }

  expect date_of(midnight) == date
  expect slot_of(midnight) == (date.weekday() - 1) * 48
}

expect day_text(at("2028-02-29 23:59")) == "Tue 29 Feb"
expect full_day_text(week_of(at("2027-01-01 12:00")) * 7) == "Mon 28 Dec 2026"
expect span_text(at("2027-03-29 22:05"), at("2027-03-30 00:00")) == "22:05–24:00"
expect span_text(at("2027-03-29 00:00"), at("2027-03-29 06:30")) == "00:00–06:30"
expect [length_text(450), length_text(60), length_text(5)] == ["7h 30m", "1h", "5m"]
