import ./helpers { at }

fn monday_shift(line: Int, start: Str, end: Str, unpaid: Int = 0) -> Shift {
  Shift(line, at("2027-03-29 {start}"), at("2027-03-29 {end}"), unpaid, 20)
}

test "shifts are put in order, and may touch but not overlap" {
  var rota = Rota()
  rota.add(monday_shift(1, "14:00", "22:00"))
  rota.add(monday_shift(2, "06:00", "14:00"))
  expect rota.add(monday_shift(3, "21:59", "23:00")) fails Overlap { line: 1 }
  expect rota.add(monday_shift(4, "06:00", "14:00")) fails Overlap { line: 2 }
  expect rota.shifts.map(shift => shift.line) == [2, 1]
}

test "an odd minute is worked after the break, and a shift keeps its line and rate" {
  start = at("2027-03-29 06:00")
  shift = Shift(7, start, start + 61, 30, 17.33)
  expect (shift.break_start - start, shift.break_end - start) == (15, 45)
  expect (shift.line, shift.wage) == (7, 17.33)
}

test "a break is in the middle of its shift, and isn't paid" {
  shift = monday_shift(1, "06:00", "14:00", unpaid: 30)
  expect shift.break_start == at("2027-03-29 09:45")
  expect shift.paid_minutes() == 450
  expect shift.paid_between(at("2027-03-29 09:00"), at("2027-03-29 10:20")) == 50
  expect shift.paid_between(at("2027-03-29 15:00"), at("2027-03-29 16:00")) == 0
}
