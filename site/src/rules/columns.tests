import ./timesheet { read_timesheet }

// Notes are made of these, so that one can look like a heading, or like another shift.
table Scrap         | text: Str {
  comma             | ","
  semicolon         | ";"
  quote             | "\""
  space             | " "
  bracket           | "("
  word              | "late"
  figure            | "5"
  comma_words       | "a,b,c,d"
  semicolon_words   | "a;b;c;d"
  comma_heading     | ",name,date,in,out,"
  semicolon_heading | ";name;date;in;out;"
  comma_shift       | ",2027-04-07,9:00,17:00,30,"
  semicolon_shift   | ";2027-04-07;9:00;17:00;30;"
}

table Mark  | text: Str {
  comma     | ","
  semicolon | ";"
  tab       | "\t"
}

// How many columns come before the note's.
type Place = Int where 0 <= it <= 5

test "no note spoils a good row that has its heading's separator, or the row below" (
  mark: Mark,
  place: Place,
  scraps: [Scrap],
  is_always_quoted: Bool,
) {
  note = scraps.map(scrap => scrap.text).join("")

  // Some programs quote a cell only if it can't be read otherwise.
  is_quoted = is_always_quoted or note.contains(mark.text) or note.trim().starts_with("\"")
  rows: List<(List<Text>, Text)> = [
    (["Worker", "Date", "Start", "End", "Rate"], "Note"),
    (
      ["Ana", "2027-04-06", "8:00", "16:00", "20"],
      if is_quoted { "\"{note.replace("\"", "\"\"")}\"" } else { note },
    ),
    (["Bo", "2027-04-06", "8:00", "9:00", "25"], `pipe 5"`),
  ]
  lines = rows.map(((cells, extra)) => (cells[..place] + [extra] + cells[place..]).join(mark.text))
  sheet = read_timesheet(lines.join("\n"), none)
  expect sheet.problems == []
  expect sheet.workers.flat_map(
    worker => worker.rota.shifts.map(shift => "{worker.name} {shift.paid_minutes()} {shift.wage}")
  ) == ["Ana 480 20.00", "Bo 60 25.00"]
}
