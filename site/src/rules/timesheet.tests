import ./clock { day_text, span_text }
import ./helpers { at }

fn described(text: Str, order: DateOrder? = none) -> List<Text> {
  read_timesheet(text, order).workers.flat_map(worker => worker.rota.shifts.map(shift => {
    when = "{day_text(shift.start)} {span_text(shift.start, shift.end)}"
    "{worker.name} {when} {shift.paid_minutes()} {shift.wage}"
  }))
}

fn problems(text: Str) -> List<Text> {
  read_timesheet(text, none).problems.map(problem => "{problem.line}: {problem.message}")
}

test "commas, tabs and semicolons can be mixed, and a blank rate is the worker's last" {
  lines = [
    "Ana, 2027-04-04, 22:00, 06:00, 20, 30",
    "",
    "\"Bo, Jr\",2027-03-29,00:00,24:00,18",
    "ANA\t2027-03-29\t6am\t2pm",
    "Ana;2027-03-30;16:00;00:00;21,50;",
  ]
  expect described(lines.join("\r\n")) == [
    "Ana Mon 29 Mar 06:00–14:00 480 20.00",
    "Ana Tue 30 Mar 16:00–24:00 480 21.50",
    "Ana Sun 4 Apr 22:00–06:00 450 20.00",
    "Bo, Jr Mon 29 Mar 00:00–24:00 1440 18.00",
  ]
}

test "between commas, 24,50 is a rate and a break" {
  expect described("Ana,2027-03-29,6:00,14:00,24,50") == ["Ana Mon 29 Mar 06:00–14:00 430 24.00"]
}

test "a quoted cell may have spaces around it, as any other may" {
  text = "Date, Name, In, Out, Rate\n2027-03-29, \"Lee, Bo\" , 6:00, 7:00, \"24,50\""
  expect described(text) == ["Lee, Bo Mon 29 Mar 06:00–07:00 60 24.50"]
}

test "a heading gives the columns' order, and those that aren't used are named" {
  text =
    "Date,Dept,Employee,Break (min),Clock in,Clock out,Wage\n2027-03-29,Press,Ana,45,6:00,14:00,20"
  expect described(text) == ["Ana Mon 29 Mar 06:00–14:00 435 20.00"]
  expect read_timesheet(text, none).unused_columns == ["Dept"]
}

test "each line that can't be priced says why" {
  lines = [
    "Ana,2027-03-29,22:00,06:00,20",
    "Ana,2027-03-30,05:00,09:00",
    "Bo,2027-03-29,06:00,14:00",
    "Bo,2027-02-30,06:00,14:00,20",
    "Bo,0207-03-29,06:00,14:00,20",
    "Bo,2027-03-29,06:00,06:00,20",
    "Bo,2027-03-29,06:00,25:00,20",
    "Bo,2027-03-29,06:00,07:00,20,60",
    "Lee, Bo,2027-03-29,06:00,07:00,20,5",
    "\"Bo,2027-03-29,06:00,07:00,20",
    ",2027-03-29,06:00,07:00,20",
  ]
  expect problems(lines.join("\n")) == [
    "2: It overlaps Ana's shift on line 1.",
    "3: The rate is missing.",
    "4: “2027-02-30” isn't a date, such as 2027-03-29.",
    "5: “0207-03-29” isn't a date from 1970 to 2999.",
    "6: It starts and ends at the same time.",
    "7: “25:00” isn't a time, such as 22:00.",
    "8: The break takes up the whole shift.",
    "9: It has more than 6 cells. Put a name with a comma in quotes.",
    "10: A quotation mark is out of place.",
    "11: The worker is missing.",
  ]
  expect described(lines.join("\n")).size == 1
}

test "a mistyped raise doesn't leave the lines below it on the old rate" {
  text = "Ana,2027-03-29,6:00,7:00,20\nAna,2027-03-30,6:00,7:00,2x\nAna,2027-03-31,6:00,7:00"
  expect problems(text)
    == ["2: “2x” isn't an hourly rate, such as 22.50.", "3: The rate is missing."]
}

test "nor does a raise on a line that can't be split into its cells" {
  garbled = each(
    "Ana,2027-03-30,6:00,7:00,25,0,raise",
    "\"ANA,2027-03-30,6:00,7:00,25",
    "Ana 2027-03-30 6:00 7:00 25",
  )
  above = "Ana,2027-03-29,6:00,7:00,20\nAn,2027-03-29,6:00,7:00,18"
  text = "{above}\n{garbled}\nAna,2027-03-31,6:00,7:00\nAn,2027-03-31,6:00,7:00"
  expect problems(text)[1..] == ["4: The rate is missing."]
  expect described(text).last() == "An Wed 31 Mar 06:00–07:00 60 18.00"
}

test "nor is a blank rate filled in past a line whose cells have slipped out of place" {
  slipped = each(
    "Ana,2027-03-30,6:00 7:00,20,45",
    "Ana 2027-03-30,6:00,7:00,25",
    "Ana2027-03-30,6:00,7:00,25",
    "Ana,2027-03-30,6:00,7:00,,25.50",
    "Ana,2027-03-30,6:00\t7:00\t25\t",
  )
  text = "Ana,2027-03-29,6:00,7:00,20\n{slipped}\nAna,2027-03-31,6:00,7:00"
  expect described(text) == ["Ana Mon 29 Mar 06:00–07:00 60 20.00"]
  expect problems(text)[1..] == ["3: The rate is missing."]
}

test "names that look the same are one worker, whose hours count toward one overtime" {
  name = each("Ana  O'Neil", "Ana\u{a0}O'Neil", "Ana O'Neil\u{200b}", "Ana O’Neil")
  expect described("Ana O'Neil,2027-03-29,6:00,7:00,20\n{name},2027-03-30,6:00,7:00,20")
    == ["Ana O'Neil Mon 29 Mar 06:00–07:00 60 20.00", "Ana O'Neil Tue 30 Mar 06:00–07:00 60 20.00"]
}

test "a raise that's left out is found under another spelling of the name" {
  lines = [
    "山田 太郎,2027-04-05,08:00,16:00,20",
    "山田太郎,2027-04-06,eight,16:00,25",
    "山田 太郎,2027-04-07,08:00,16:00,",
  ]
  expect problems(lines.join("\n"))
    == ["2: “eight” isn't a time, such as 22:00.", "3: The rate is missing."]
  expect described(lines.join("\n")) == ["山田 太郎 Mon 5 Apr 08:00–16:00 480 20.00"]
}

test "a date that could be two days isn't guessed" {
  text = "Ana,03/04/2027,06:00,07:00,20"
  expect problems(text) == ["1: Choose whether the day or the month comes first in “03/04/2027”."]
  expect described(text, order: :day_first) == ["Ana Sat 3 Apr 06:00–07:00 60 20.00"]
  expect described(text, order: :month_first) == ["Ana Thu 4 Mar 06:00–07:00 60 20.00"]
}

test "a heading's order of dates holds until the next heading, and 2027-03-30 is still read" {
  lines = [
    "Name,Shift date (DD/MM/YYYY),In,Out,Rate",
    "Ana,03/04/2027,6:00,7:00,20",
    "Ana,2027-03-30,6:00,7:00,20",
    "Name,Date,In,Out,Rate",
    "Bo,03/04/2027,6:00,7:00,20",
  ]
  expect described(lines.join("\n"), order: :month_first) == [
    "Ana Tue 30 Mar 06:00–07:00 60 20.00",
    "Ana Sat 3 Apr 06:00–07:00 60 20.00",
    "Bo Thu 4 Mar 06:00–07:00 60 20.00",
  ]
  expect problems(lines.join("\n"))
    == ["5: Choose whether the day or the month comes first in “03/04/2027”."]
}

test "a date that's against its heading's order isn't read the other way round" {
  expect problems("Name,Date (dd/mm/yyyy),In,Out,Rate\nAna,03/30/2027,6:00,7:00,20")
    == ["2: “03/30/2027” isn't a date, such as 2027-03-29."]
}

test "a month's name is read in any order of dates, and the page doesn't ask for one" {
  heading = each("", "Worker,Date (mm/dd/yyyy),Start,End,Rate")
  text = "{heading}\nAna,{each("10-Apr-2027", "10-APR-2027")},08:00,16:00,20"
  for order in [none, some(DateOrder.day_first), some(DateOrder.month_first)] {
    expect described(text, order: order) == ["Ana Sat 10 Apr 08:00–16:00 480 20.00"]
    expect not read_timesheet(text, order).needs_date_order
  }
}

test "a date that no order would mend says what will" {
  (date, message) = each(
    ("31-Apr-2027", "“31-Apr-2027” isn't a date, such as 2027-03-29."),
    ("4/10/27", "“4/10/27” needs a year of four digits, such as 2027."),
    ("10-Apr-27", "“10-Apr-27” needs a year of four digits, such as 2027."),
  )
  text = "Ana,{date},08:00,16:00,20"
  expect problems(text) == ["1: {message}"] and not read_timesheet(text, none).needs_date_order
}

test "the page asks for an order of dates exactly when an answer would get the line priced" {
  parts = ["", "4", "13", "31", "Feb", "March", "x", "2027", "year"]
  for first in parts {
    for second in parts {
      for third in parts {
        text = "Ana,{first}-{second}-{third},08:00,16:00,20"
        is_mended = described(text).is_empty()
          and DateOrder.all.any(order => not described(text, order: order).is_empty())
        expect read_timesheet(text, none).needs_date_order == is_mended
        expect problems(text).any(problem => problem.contains("Choose whether")) == is_mended
      }
    }
  }
}

test "a Sunday night reaches into the next week, unless it ends at midnight" {
  week = week_of(at("2027-04-04 12:00"))
  expect read_timesheet("Ana,2027-04-04,22:00,00:01,20", none).weeks() == [week, week + 1]
  expect read_timesheet("Ana,2027-04-04,22:00,00:00,20", none).weeks() == [week]
}

data SomeLine { is_ana: Bool, day: u8, times: [u8; 2], unpaid: u8, junk: Text? }

test "every line is either a shift or a problem" (given: [SomeLine]) {
  lines = given.map(it => {
    (start, end) = (Int(it.times[0] % 26), Int(it.times[1] % 26))
    wage = (it.junk else "20").replace("\n", "")
    "{if it.is_ana { "Ana" } else { "Bo" }},2999-12-{28 + it.day % 5},{start}:00,{end}:00,{wage},{it.unpaid}"
  })

  sheet = read_timesheet(lines.join("\n"), none)
  priced = sheet.workers.flat_map(worker => worker.rota.shifts.map(shift => shift.line))
  seen = priced + sheet.problems.map(problem => problem.line)
  expect seen.sorted() == List.filled_by(lines.size, index => index + 1)
}

test "a column of day names isn't taken for the dates" {
  text = "Name,Day,Date,Start,End,Rate\nAna,Mon,2027-03-29,6:00,7:00,20"
  expect described(text) == ["Ana Mon 29 Mar 06:00–07:00 60 20.00"]
}

test "a shift that has a heading's words in it isn't dropped as one" {
  expect problems("Bo,2999-12-28,0:00,0:00,out,clock in,0").size == 1
  text = "Name,Date,Punch,Start,Punch,End,Rate\nAna,2027-03-29,IN,6:00,OUT,7:00,20"
  expect described(text) == ["Ana Mon 29 Mar 06:00–07:00 60 20.00"]
}

test "nor is one whose times are missing, though a heading may have a date in it" {
  lines = [
    "Name,Date,Punch,Start,Punch,End,Rate,2027-04-01",
    "Ana,2027-03-29,IN,,OUT,,20",
    "Ana,2027-03-30,IN,6:00,OUT,7:00,20",
  ]
  expect problems(lines.join("\n")) == ["2: The start is missing."]
  expect described(lines.join("\n")) == ["Ana Tue 30 Mar 06:00–07:00 60 20.00"]
}

test "nothing is priced under a heading that names a column twice, or leaves out one that's needed" {
  (heading, cells, fault) = each(
    ("Name,Date,In,Out,In,Out,Rate", "8:00,12:00,12:30,17:00,20", "names the start twice"),
    ("Name,Date,In,Out,Rate,Break,Lunch", "8:00,17:00,20,15,30", "names the break twice"),
    ("Name,Date,Begin,Stop,Break,Rate", "8:00,17:00,30,20", "doesn't name the start"),
    ("Name,Date,In,Out,Break,Rate,2027", "8:00,17:00,30,20", "has a time in it"),
  )
  text = "{heading}\nAna,2027-03-29,{cells}"
  expect described(text).is_empty()
  expect problems(text)[0].starts_with("1: This heading {fault}.")
  expect problems(text)[1..] == ["2: The heading on line 1 has to be mended first."]
}

test "a break is read in hours if its heading says so" {
  (cell, paid) = each(("1", 420), ("0.5", 450), ("0.33", 460), ("0:45", 435), ("", 480))
  expect described("Name,Date,In,Out,Rate,Break (hours)\nAna,2027-03-29,6:00,14:00,20,{cell}")
    == ["Ana Mon 29 Mar 06:00–14:00 {paid} 20.00"]
}

test "under hh:mm, a break needs its colon unless it's blank or zero" {
  above =
    "Worker,Date,Start,End,Rate,Break ({each("hh:mm", "H:MM")})\nAna,2027-04-06,06:00,18:00,20"
  for (cell, paid) in [("0:10", 710), ("", 720), ("0", 720), ("0000", 720), ("0.00", 720)] {
    expect described("{above},{cell}") == ["Ana Tue 6 Apr 06:00–18:00 {paid} 20.00"]
  }

  for cell in ["10", "0015", "0.30"] {
    expect problems("{above},{cell}")
      == ["2: “{cell}” isn't a break in hours and minutes, such as 0:30."]
  }
}

test "words in brackets that may change a column's meaning aren't ignored" {
  titles = each(
    "Rate (per day),Break",
    "Rate (overtime),Break",
    "Rate,Break (paid)",
    "Rate (dd/mm/yyyy),Break",
  )
  text = "Name,Date,In,Out,{titles}\nAna,2027-03-29,6:00,14:00,160,15"
  expect described(text).is_empty()
  expect problems(text)[0].starts_with("1: This heading has words in brackets")
}

test "a shift with no times and no figures isn't dropped as a heading" {
  text = "Name,Date,Punch,Start,Punch,End,Rate\nAna,Mar 29,IN,,OUT,,$20"
  expect read_timesheet(text, none).problems.map(problem => problem.line) == [2]
}

test "a stray tab, or a semicolon in a note, isn't taken for the line's separator" {
  lines = [
    "Name,Date,Start,End,Rate,Note",
    "Ana,2027-03-29,6:00,7:00,20,late; made up",
    "Ana,2027-03-30,6:00,7:00,25\t",
    "Ana;2027-03-31;6:00;7:00",
    "Ana,2027-04-01,6:00,7:00,30\t\t\t",
  ]
  expect described(lines.join("\n")) == [
    "Ana Mon 29 Mar 06:00–07:00 60 20.00",
    "Ana Tue 30 Mar 06:00–07:00 60 25.00",
    "Ana Wed 31 Mar 06:00–07:00 60 25.00",
    "Ana Thu 1 Apr 06:00–07:00 60 30.00",
  ]
}

test "a line that stops too soon is still split at its own separator" {
  expect problems(`Ana;2027-03-29;"late, sorry"`)
    == ["1: “late, sorry” isn't a time, such as 22:00."]
}

test "a note with several semicolons doesn't spoil its row, in quotes or not" {
  note = each("late; bus; called; ok", `"late; bus; called; ok"`)
  expect described("Worker,Date,Start,End,Rate,Note\nAna,2027-04-06,08:00,16:00,20,{note}")
    == ["Ana Tue 6 Apr 08:00–16:00 480 20.00"]
}

test "a name keeps the quotes that are inside it" {
  expect described("Robert \"Bob\" Lee\t2027-04-06\t08:00\t16:00\t20")
    == ["Robert \"Bob\" Lee Tue 6 Apr 08:00–16:00 480 20.00"]
}

test "a row with semicolons may have a decimal comma, and commas in its note" {
  row = "Ana;2027-04-06;08:00;16:00;24,50;30"
  text = each(row, "Name,Date,In,Out,Rate,Break,Note\n{row};left, 12:00, 13:00, ok")
  expect described(text) == ["Ana Tue 6 Apr 08:00–16:00 450 24.50"]
}

test "a bad row's problem is its own, and not its note's" {
  text = "Name,Date,In,Out,Rate,Note\nAna,2027-04-06,eight,16:00,20,late; bus; called; ok"
  expect problems(text) == ["2: “eight” isn't a time, such as 22:00."]
}

test "a quote that's never closed doesn't take the next good line with it" {
  shift = "Bo,2027-04-06,8:00,9:00,20"
  open = each("\"{shift}", "{shift},\"late; bus; called; ok", "{shift},\"")
  note = each("", `"late, sorry"`, `cut 5" pipe`, `pipe 5"`)
  text = "Name,Date,In,Out,Rate,Note\n{open}\nAna,2027-04-06,8:00,9:00,20,{note}"
  expect read_timesheet(text, none).problems.map(problem => problem.line) == [2]
  expect described(text) == ["Ana Tue 6 Apr 08:00–09:00 60 20.00"]
}

test "a line with a quote too many or too few isn't priced, as for half of a name" {
  start = each(`""Lee, Jr"`, `Lee, Jr"`, `""Press",Lee`, `"Out , "late, Lee`)
  expect described("Dept,Name,Date,In,Out,Rate\n{start},2027-04-06,8:00,9:00,20").is_empty()
}

test "a note may begin with words in quotes, and go on after them" {
  note = each(`"Bob" called`, `"a" and "b"`, `"Bob" cut a 5" pipe`, `""late""`)
  expect described("Name\tDate\tIn\tOut\tNote\tRate\nAna\t2027-04-06\t8:00\t9:00\t{note}\t20")
    == ["Ana Tue 6 Apr 08:00–09:00 60 20.00"]
}

test "each line of a row with a line break in a cell says what to mend" {
  text = "Name,Date,In,Out,Rate,Note\nAna,2027-04-06,8:00,16:00,20,\"late\ncalled\"\nBo,2027-04-06,8:00,9:00,20"
  message = "Lines 2 to 3 are one row. Take the line break out of its cell in quotes."
  expect problems(text) == ["2: {message}", "3: {message}"]
  expect described(text) == ["Bo Tue 6 Apr 08:00–09:00 60 20.00"]
}

test "two notes with a quote each aren't taken for one cell" {
  rows = `Ana,2027-04-06,8:00,9:00,20,late;"` + "\n" + `Bo,2027-04-06,8:00,9:00,20,pipe 5"`
  expect described("Name,Date,In,Out,Rate,Note\n{rows}").size == 2
}

test "four titles make a heading, even if the page knows none of them" {
  lines = [
    "Who,Day,Began,Ended,Pause,Pay",
    "Ana,2027-04-06,08:00,16:00,30,24",
    "Employee ID,Employee Name,Date,Start,End,Break,Rate",
    "17,Bo,2027-04-06,08:00,16:00,30,24",
  ]
  expect problems(lines.join("\n")) == [
    "1: This heading doesn't name the worker. Call that column “worker”.",
    "2: The heading on line 1 has to be mended first.",
  ]
  expect described(lines.join("\n")) == ["Bo Tue 6 Apr 08:00–16:00 450 24.00"]
}

test "a break and a rate aren't swapped under a heading that isn't understood" {
  (heading, cells) = each(
    ("Employee Name,Work Day,Time-In,Time-Out,Break Mins,Rate", "30,24"),
    ("Name,Day,Clock-in,Clock-out,Hours,Hourly Pay", "8,24"),
    (`Worker,Date,Start,End,"Break,Rate`, "30,24"),
    ("Worker,Date,Start,End,\"Break\n(mins)\",Rate", "30,24"),
  )
  text = "{heading}\nAna,2027-04-06,08:00,16:00,{cells}"
  expect described(text).is_empty() and problems(text).size == text.lines().size
}

test "a title or a total isn't a heading, and costs only its own line" {
  lines = [
    "Timesheet for April",
    "Ana,2027-04-06,08:00,16:00,24,30",
    each("Total,,,,,30", "Press shop,nights,,,April", "Total,all,the,shifts,30", "合計,a,b,c,３０"),
    "Bo,2027-04-06,08:00,16:00,20",
  ]
  expect read_timesheet(lines.join("\n"), none).problems.map(problem => problem.line) == [1, 3]
  expect described(lines.join("\n"))
    == ["Ana Tue 6 Apr 08:00–16:00 450 24.00", "Bo Tue 6 Apr 08:00–16:00 480 20.00"]
}

test "“Employee” beside “Employee Name” names the worker twice" {
  text = "Employee,Employee Name,Date,Start,End,Rate\n17,Ana,2027-04-06,08:00,16:00,20"
  expect problems(text) == [
    "1: This heading names the worker twice. A line can have only one.",
    "2: The heading on line 1 has to be mended first.",
  ]
}

test "a break in hours is taken to the nearest minute, and can't be over 24" {
  above = "Worker,Date,Start,End,Rate,Break (hours)\nAna,2027-04-06,08:00,16:00,20"
  expect described("{above},0.01") == ["Ana Tue 6 Apr 08:00–16:00 479 20.00"]
  expect problems("{above},24") == ["2: The break takes up the whole shift."]
  expect problems("{above},24.01") == ["2: “24.01” isn't a break in hours, such as 0.5."]
}
