// What a row's cells come to. Headings are tested in columns.tests, separators and notes in
// rows.tests, quotes in quotes.tests, and spellings of a name in names.tests.
import ./helpers { at }
import ./reading_helpers { described, problems }

// Shifts and problems

test "each line that can't be priced says why" {
  lines = [
    "Ana,2027-03-29,22:00,06:00,20",
    "Ana,2027-03-30,05:00,09:00",
    "Bo,2027-03-29,06:00,14:00",
    "Bo,2027-02-30,06:00,14:00,20",
    "Bo,0207-03-29,06:00,14:00,20",
    "Bo,2027-03-29,06:00,06:00,20",
    "Bo,2027-03-29,06:00,25:00,20",
    "Bo,2027-03-29,06:00,07:00,20,60",
    "Lee, Bo,2027-03-29,06:00,07:00,20,5",
    "\"Bo,2027-03-29,06:00,07:00,20",
    ",2027-03-29,06:00,07:00,20",
  ]
  expect problems(lines.join("\n")) == [
    "2: It overlaps Ana's shift on line 1.",
    "3: The rate is missing.",
    "4: “2027-02-30” isn't a date, such as 2027-03-29.",
    "5: “0207-03-29” isn't a date from 1970 to 2999.",
    "6: It starts and ends at the same time.",
    "7: “25:00” isn't a time, such as 22:00.",
    "8: The break takes up the whole shift.",
    "9: It has more than 6 cells. Put a name with a comma in quotes.",
    "10: A quotation mark is out of place.",
    "11: The worker is missing.",
  ]
  expect described(lines.join("\n")).size == 1
}

data SomeLine { is_ana: Bool, day: u8, times: [u8; 2], unpaid: u8, junk: Text? }

test "every line is either a shift or a problem" (given: [SomeLine]) {
  lines = given.map(it => {
    (start, end) = (Int(it.times[0] % 26), Int(it.times[1] % 26))
    wage = (it.junk else "20").replace("\n", "")
    "{if it.is_ana { "Ana" } else { "Bo" }},2999-12-{28 + it.day % 5},{start}:00,{end}:00,{wage},{it.unpaid}"
  })

  sheet = read_timesheet(lines.join("\n"), none)
  priced = sheet.workers.flat_map(worker => worker.rota.shifts.map(shift => shift.line))
  seen = priced + sheet.problems.map(problem => problem.line)
  expect seen.sorted() == List.filled_by(lines.size, index => index + 1)
}

test "a Sunday night reaches into the next week, unless it ends at midnight" {
  week = week_of(at("2027-04-04 12:00"))
  expect read_timesheet("Ana,2027-04-04,22:00,00:01,20", none).weeks() == [week, week + 1]
  expect read_timesheet("Ana,2027-04-04,22:00,00:00,20", none).weeks() == [week]
}

// Dates

test "a date that could be two days isn't guessed" {
  text = "Ana,03/04/2027,06:00,07:00,20"
  expect problems(text) == ["1: Choose whether the day or the month comes first in “03/04/2027”."]
  expect described(text, order: :day_first) == ["Ana Sat 3 Apr 06:00–07:00 60 20.00"]
  expect described(text, order: :month_first) == ["Ana Thu 4 Mar 06:00–07:00 60 20.00"]
}

test "a heading's order of dates holds until the next heading, and 2027-03-30 is still read" {
  lines = [
    "Name,Shift date (DD/MM/YYYY),In,Out,Rate",
    "Ana,03/04/2027,6:00,7:00,20",
    "Ana,2027-03-30,6:00,7:00,20",
    "Name,Date,In,Out,Rate",
    "Bo,03/04/2027,6:00,7:00,20",
  ]
  expect described(lines.join("\n"), order: :month_first) == [
    "Ana Tue 30 Mar 06:00–07:00 60 20.00",
    "Ana Sat 3 Apr 06:00–07:00 60 20.00",
    "Bo Thu 4 Mar 06:00–07:00 60 20.00",
  ]
  expect problems(lines.join("\n"))
    == ["5: Choose whether the day or the month comes first in “03/04/2027”."]
}

test "a date that's against its heading's order isn't read the other way round" {
  expect problems("Name,Date (dd/mm/yyyy),In,Out,Rate\nAna,03/30/2027,6:00,7:00,20")
    == ["2: “03/30/2027” isn't a date, such as 2027-03-29."]
}

test "a month's name is read in any order of dates, and the page doesn't ask for one" {
  heading = each("", "Worker,Date (mm/dd/yyyy),Start,End,Rate")
  text = "{heading}\nAna,{each("10-Apr-2027", "10-APR-2027")},08:00,16:00,20"
  for order in [none, some(DateOrder.day_first), some(DateOrder.month_first)] {
    expect described(text, order: order) == ["Ana Sat 10 Apr 08:00–16:00 480 20.00"]
    expect not read_timesheet(text, order).needs_date_order
  }
}

test "a date that neither order can read is refused with what to mend" {
  (date, message) = each(
    ("31-Apr-2027", "“31-Apr-2027” isn't a date, such as 2027-03-29."),
    ("4/10/27", "“4/10/27” needs a year of four digits, such as 2027."),
    ("10-Apr-27", "“10-Apr-27” needs a year of four digits, such as 2027."),
  )
  text = "Ana,{date},08:00,16:00,20"
  expect problems(text) == ["1: {message}"] and not read_timesheet(text, none).needs_date_order
}

test "the page asks for an order of dates exactly when an answer would get the line priced" {
  parts = ["", "4", "13", "31", "Feb", "March", "x", "2027", "year"]
  for first in parts {
    for second in parts {
      for third in parts {
        text = "Ana,{first}-{second}-{third},08:00,16:00,20"
        is_mended = described(text).is_empty()
          and DateOrder.all.any(order => not described(text, order: order).is_empty())
        expect read_timesheet(text, none).needs_date_order == is_mended
        expect problems(text).any(problem => problem.contains("Choose whether")) == is_mended
      }
    }
  }
}

// Breaks

test "a break is read in hours if its heading says so" {
  (cell, paid) = each(("1", 420), ("0.5", 450), ("0.33", 460), ("0:45", 435), ("", 480))
  expect described("Name,Date,In,Out,Rate,Break (hours)\nAna,2027-03-29,6:00,14:00,20,{cell}")
    == ["Ana Mon 29 Mar 06:00–14:00 {paid} 20.00"]
}

test "a break in hours is taken to the nearest minute, and can't be over 24" {
  above = "Worker,Date,Start,End,Rate,Break (hours)\nAna,2027-04-06,08:00,16:00,20"
  expect described("{above},0.01") == ["Ana Tue 6 Apr 08:00–16:00 479 20.00"]
  expect problems("{above},24") == ["2: The break takes up the whole shift."]
  expect problems("{above},24.01") == ["2: “24.01” isn't a break in hours, such as 0.5."]
}

test "under hh:mm, a break needs its colon unless it's blank or zero" {
  above =
    "Worker,Date,Start,End,Rate,Break ({each("hh:mm", "H:MM")})\nAna,2027-04-06,06:00,18:00,20"
  for (cell, paid) in [("0:10", 710), ("", 720), ("0", 720), ("0000", 720), ("0.00", 720)] {
    expect described("{above},{cell}") == ["Ana Tue 6 Apr 06:00–18:00 {paid} 20.00"]
  }

  for cell in ["10", "0015", "0.30"] {
    expect problems("{above},{cell}")
      == ["2: “{cell}” isn't a break in hours and minutes, such as 0:30."]
  }
}

// Blank rates

test "a mistyped raise doesn't leave the lines below it on the old rate" {
  text = "Ana,2027-03-29,6:00,7:00,20\nAna,2027-03-30,6:00,7:00,2x\nAna,2027-03-31,6:00,7:00"
  expect problems(text)
    == ["2: “2x” isn't an hourly rate, such as 22.50.", "3: The rate is missing."]
}

test "a raise on a line that can't be split doesn't leave the lines below it on the old rate" {
  garbled = each(
    "Ana,2027-03-30,6:00,7:00,25,0,raise",
    "\"ANA,2027-03-30,6:00,7:00,25",
    "Ana 2027-03-30 6:00 7:00 25",
  )
  above = "Ana,2027-03-29,6:00,7:00,20\nAn,2027-03-29,6:00,7:00,18"
  text = "{above}\n{garbled}\nAna,2027-03-31,6:00,7:00\nAn,2027-03-31,6:00,7:00"
  expect problems(text)[1..] == ["4: The rate is missing."]
  expect described(text).last() == "An Wed 31 Mar 06:00–07:00 60 18.00"
}

test "a blank rate isn't filled in past a line whose cells have slipped out of place" {
  slipped = each(
    "Ana,2027-03-30,6:00 7:00,20,45",
    "Ana 2027-03-30,6:00,7:00,25",
    "Ana2027-03-30,6:00,7:00,25",
    "Ana,2027-03-30,6:00,7:00,,25.50",
    "Ana,2027-03-30,6:00\t7:00\t25\t",
  )
  text = "Ana,2027-03-29,6:00,7:00,20\n{slipped}\nAna,2027-03-31,6:00,7:00"
  expect described(text) == ["Ana Mon 29 Mar 06:00–07:00 60 20.00"]
  expect problems(text)[1..] == ["3: The rate is missing."]
}

test "a raise that's left out is found under another spelling of the name" {
  lines = [
    "山田 太郎,2027-04-05,08:00,16:00,20",
    "山田太郎,2027-04-06,eight,16:00,25",
    "山田 太郎,2027-04-07,08:00,16:00,",
  ]
  expect problems(lines.join("\n"))
    == ["2: “eight” isn't a time, such as 22:00.", "3: The rate is missing."]
  expect described(lines.join("\n")) == ["山田 太郎 Mon 5 Apr 08:00–16:00 480 20.00"]
}
