import ./timesheet { Timesheet, read_timesheet }

// Notes are made of these, so that one can look like a heading, or like another shift.
table Scrap         | text: Str {
  comma             | ","
  semicolon         | ";"
  quote             | "\""
  space             | " "
  bracket           | "("
  word              | "late"
  figure            | "5"
  comma_words       | "a,b,c,d"
  semicolon_words   | "a;b;c;d"
  comma_heading     | ",name,date,in,out,"
  semicolon_heading | ";name;date;in;out;"
  comma_shift       | ",2027-04-07,9:00,17:00,30,"
  semicolon_shift   | ";2027-04-07;9:00;17:00;30;"
}

table Mark  | text: Str {
  comma     | ","
  semicolon | ";"
  tab       | "\t"
}

// How many columns come before the note's.
type Place = Int where 0 <= it <= 5

fn with_note(cells: [Text], place: Place, note: Str) -> List<Text> {
  cells[..place] + [Text(note)] + cells[place..]
}

fn quoted(cell: Str) -> Text { "\"{cell.replace("\"", "\"\"")}\"" }

fn priced(sheet: Timesheet) -> List<Text> {
  sheet.workers.flat_map(
    worker => worker.rota.shifts.map(shift => "{worker.name} {shift.paid_minutes()} {shift.wage}")
  )
}

test "no note spoils a good row that has its heading's separator, or the row below" (
  mark: Mark,
  place: Place,
  scraps: [Scrap],
  is_always_quoted: Bool,
) {
  note = scraps.map(scrap => scrap.text).join("")

  // Some programs quote a cell only if it can't be read otherwise.
  is_quoted = is_always_quoted or note.contains(mark.text) or note.trim().starts_with("\"")
  rows = [
    with_note(["Worker", "Date", "Start", "End", "Rate"], place, "Note"),
    with_note(
      ["Ana", "2027-04-06", "8:00", "16:00", "20"],
      place,
      if is_quoted { quoted(note) } else { note },
    ),
    with_note(["Bo", "2027-04-06", "8:00", "9:00", "25"], place, `pipe 5"`),
  ]
  sheet = read_timesheet(rows.map(row => row.join(mark.text)).join("\n"), none)
  expect sheet.problems == [] and priced(sheet) == ["Ana 480 20.00", "Bo 60 25.00"]
}

type Position = Int where 0 <= it < 6

test "a line break in any cell costs just its own row, and any raise that's in it" (
  mark: Mark,
  note_place: Place,
  broken: Position,
  later_lines: [List<Scrap>],
) {
  // A line that's a whole shift is priced, since the quote above it may just have been left open.
  more = later_lines.map(
    scraps => scraps
      .filter(it => it is not :comma_shift | :semicolon_shift)
      .map(it => it.text)
      .join("")
  )
  var cells = with_note(["Ana Silva", "2027-04-06", "8:00", "16:00", "25"], note_place, "late")
  cells[broken] = if cells[broken] == "Ana Silva" {
    quoted("Ana\nSilva")
  } else {
    quoted("{cells[broken]}\n{more.join("\n")}")
  }

  row = cells.join(mark.text)
  rows: List<List<Text>> = [
    with_note(["Worker", "Date", "Start", "End", "Rate"], note_place, "Note"),
    with_note(["Ana Silva", "2027-04-05", "8:00", "9:00", "20"], note_place, ""),
    [row],
    with_note(["Bo", "2027-04-06", "8:00", "9:00", "25"], note_place, `pipe 5"`),
    with_note(["Ana Silva", "2027-04-07", "8:00", "9:00", ""], note_place, ""),
  ]
  sheet = read_timesheet(rows.map(it => it.join(mark.text)).join("\n"), none)
  expect priced(sheet) == ["Ana Silva 60 20.00", "Bo 60 25.00"]
  expect sheet.problems.map(problem => problem.message.contains("line break"))
    == List.filled(row.lines().size, true) + [false]
}
