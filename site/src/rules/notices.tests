import ./timesheet { read_timesheet }

fn notices_of(lines: [Str]) -> List<Notice> { notices(read_timesheet(lines.join("\n"), none)) }

test "a shift's length includes its break, and only a priced shift is counted" {
  lines = [
    "Ana, 2027-03-31, 06:00, 22:30, 20, 60",
    "Bo, 2027-03-30, 00:00, 24:00, 20",
    "Ana, 2027-03-29, 9:00, 5:00, 20",
    "Ana, 2027-03-29, 10:00, 6:00, 20",
    "Cy, 2027-03-29, 9:00, 5:00, lots",
    "Bo, 2027-04-04, 14:00, 06:00, 20",
  ]
  expect notices_of(lines) == [:left_out(2), :long_shifts(3)]
  expect long_shifts(read_timesheet(lines.join("\n"), none)).map(shift => shift.line) == [1, 2, 3]
}

test "a column with no title is named once a shift has something in it" {
  heading = "Worker,Date,Start,End,Rate,,"
  expect notices_of([heading, "Ana,2027-03-30,8:00,17:00,20,,"]) == []
  expect notices_of([heading, "Ana,2027-03-30,8:00,17:00,20,60"])
    == [:unused_columns(["column 6 (no title)"])]
}

expect Notice.long_shifts(2).text() == "These totals include 2 shifts of over 16 hours."

expect Notice.unused_columns(["Dept", "Note"]).text()
  == "These columns aren't used in the totals: Dept, Note."
