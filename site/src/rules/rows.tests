import ./reading_helpers { described, problems }

// Separators

test "commas, tabs and semicolons can be mixed, and a blank rate is the worker's last" {
  lines = [
    "Ana, 2027-04-04, 22:00, 06:00, 20, 30",
    "",
    "\"Bo, Jr\",2027-03-29,00:00,24:00,18",
    "ANA\t2027-03-29\t6am\t2pm",
    "Ana;2027-03-30;16:00;00:00;21,50;",
  ]
  expect described(lines.join("\r\n")) == [
    "Ana Mon 29 Mar 06:00–14:00 480 20.00",
    "Ana Tue 30 Mar 16:00–24:00 480 21.50",
    "Ana Sun 4 Apr 22:00–06:00 450 20.00",
    "Bo, Jr Mon 29 Mar 00:00–24:00 1440 18.00",
  ]
}

test "between commas, 24,50 is a rate and a break" {
  expect described("Ana,2027-03-29,6:00,14:00,24,50") == ["Ana Mon 29 Mar 06:00–14:00 430 24.00"]
}

test "a stray tab, or a semicolon in a note, isn't taken for the line's separator" {
  lines = [
    "Name,Date,Start,End,Rate,Note",
    "Ana,2027-03-29,6:00,7:00,20,late; made up",
    "Ana,2027-03-30,6:00,7:00,25\t",
    "Ana;2027-03-31;6:00;7:00",
    "Ana,2027-04-01,6:00,7:00,30\t\t\t",
  ]
  expect described(lines.join("\n")) == [
    "Ana Mon 29 Mar 06:00–07:00 60 20.00",
    "Ana Tue 30 Mar 06:00–07:00 60 25.00",
    "Ana Wed 31 Mar 06:00–07:00 60 25.00",
    "Ana Thu 1 Apr 06:00–07:00 60 30.00",
  ]
}

test "a line that stops too soon is still split at its own separator" {
  expect problems(`Ana;2027-03-29;"late, sorry"`)
    == ["1: “late, sorry” isn't a time, such as 22:00."]
}

test "a row with semicolons may have a decimal comma, and commas in its note" {
  row = "Ana;2027-04-06;08:00;16:00;24,50;30"
  text = each(row, "Name,Date,In,Out,Rate,Break,Note\n{row};left, 12:00, 13:00, ok")
  expect described(text) == ["Ana Tue 6 Apr 08:00–16:00 450 24.50"]
}

// Notes

test "a note with several semicolons doesn't spoil its row, in quotes or not" {
  note = each("late; bus; called; ok", `"late; bus; called; ok"`)
  expect described("Worker,Date,Start,End,Rate,Note\nAna,2027-04-06,08:00,16:00,20,{note}")
    == ["Ana Tue 6 Apr 08:00–16:00 480 20.00"]
}

test "a bad row's problem is its own, and not its note's" {
  text = "Name,Date,In,Out,Rate,Note\nAna,2027-04-06,eight,16:00,20,late; bus; called; ok"
  expect problems(text) == ["2: “eight” isn't a time, such as 22:00."]
}

// Notes are made of these, so that one can look like a heading, or like another shift.
table Scrap         | text: Str {
  comma             | ","
  semicolon         | ";"
  quote             | "\""
  space             | " "
  bracket           | "("
  word              | "late"
  figure            | "5"
  comma_words       | "a,b,c,d"
  semicolon_words   | "a;b;c;d"
  comma_heading     | ",name,date,in,out,"
  semicolon_heading | ";name;date;in;out;"
  comma_shift       | ",2027-04-07,9:00,17:00,30,"
  semicolon_shift   | ";2027-04-07;9:00;17:00;30;"
}

table Mark  | text: Str {
  comma     | ","
  semicolon | ";"
  tab       | "\t"
}

// How many columns come before the note's.
type Place = Int where 0 <= it <= 5

fn with_note(cells: [Text], place: Place, note: Str) -> List<Text> {
  cells[..place] + [Text(note)] + cells[place..]
}

fn quoted(cell: Str) -> Text { "\"{cell.replace("\"", "\"\"")}\"" }

test "no note spoils a good row that has its heading's separator, or the row below" (
  mark: Mark,
  place: Place,
  scraps: [Scrap],
  is_always_quoted: Bool,
) {
  note = scraps.map(scrap => scrap.text).join("")

  // Some programs quote a cell only if it can't be read otherwise.
  is_quoted = is_always_quoted or note.contains(mark.text) or note.trim().starts_with("\"")
  rows = [
    with_note(["Worker", "Date", "Start", "End", "Rate"], place, "Note"),
    with_note(
      ["Ana", "2027-04-06", "8:00", "16:00", "20"],
      place,
      if is_quoted { quoted(note) } else { note },
    ),
    with_note(["Bo", "2027-04-06", "8:00", "9:00", "25"], place, `pipe 5"`),
  ]
  text = rows.map(row => row.join(mark.text)).join("\n")
  expect problems(text) == []
  expect described(text)
    == ["Ana Tue 6 Apr 08:00–16:00 480 20.00", "Bo Tue 6 Apr 08:00–09:00 60 25.00"]
}

// Line breaks in a cell

test "each line of a row with a line break in a cell says what to mend" {
  text = "Name,Date,In,Out,Rate,Note\nAna,2027-04-06,8:00,16:00,20,\"late\ncalled\"\nBo,2027-04-06,8:00,9:00,20"
  message = "Lines 2 to 3 are one row. Take the line break out of its cell in quotes."
  expect problems(text) == ["2: {message}", "3: {message}"]
  expect described(text) == ["Bo Tue 6 Apr 08:00–09:00 60 20.00"]
}

type Position = Int where 0 <= it < 6

test "a line break in any cell costs just its own row, and any raise that's in it" (
  mark: Mark,
  note_place: Place,
  broken: Position,
  later_lines: [List<Scrap>],
) {
  // A line that's a whole shift is priced, since the quote above it may just have been left open.
  more = later_lines.map(
    scraps => scraps
      .filter(it => it is not :comma_shift | :semicolon_shift)
      .map(it => it.text)
      .join("")
  )
  var cells = with_note(["Ana Silva", "2027-04-06", "8:00", "16:00", "25"], note_place, "late")
  cells[broken] = if cells[broken] == "Ana Silva" {
    quoted("Ana\nSilva")
  } else {
    quoted("{cells[broken]}\n{more.join("\n")}")
  }

  row = cells.join(mark.text)
  rows: List<List<Text>> = [
    with_note(["Worker", "Date", "Start", "End", "Rate"], note_place, "Note"),
    with_note(["Ana Silva", "2027-04-05", "8:00", "9:00", "20"], note_place, ""),
    [row],
    with_note(["Bo", "2027-04-06", "8:00", "9:00", "25"], note_place, `pipe 5"`),
    with_note(["Ana Silva", "2027-04-07", "8:00", "9:00", ""], note_place, ""),
  ]
  text = rows.map(it => it.join(mark.text)).join("\n")
  expect described(text)
    == ["Ana Silva Mon 5 Apr 08:00–09:00 60 20.00", "Bo Tue 6 Apr 08:00–09:00 60 25.00"]
  expect problems(text).map(problem => problem.contains("line break"))
    == List.filled(row.lines().size, true) + [false]
}
