import ./reading_helpers { described, lines_left_out, problems }
import ./timesheet { read_timesheet }

// Which lines are headings

test "four titles make a heading, even if the page knows none of them" {
  lines = [
    "Who,Day,Began,Ended,Pause,Pay",
    "Ana,2027-04-06,08:00,16:00,30,24",
    "Employee ID,Employee Name,Date,Start,End,Break,Rate",
    "17,Bo,2027-04-06,08:00,16:00,30,24",
  ]
  expect problems(lines.join("\n")) == [
    "1: This heading doesn't name the worker. Call that column “worker”.",
    "2: The heading on line 1 has to be mended first.",
  ]
  expect described(lines.join("\n")) == ["Bo Tue 6 Apr 08:00–16:00 450 24.00"]
}

test "a title or a total isn't a heading, and costs only its own line" {
  lines = [
    "Timesheet for April",
    "Ana,2027-04-06,08:00,16:00,24,30",
    each("Total,,,,,30", "Press shop,nights,,,April", "Total,all,the,shifts,30", "合計,a,b,c,３０"),
    "Bo,2027-04-06,08:00,16:00,20",
  ]
  expect lines_left_out(lines.join("\n")) == [1, 3]
  expect described(lines.join("\n"))
    == ["Ana Tue 6 Apr 08:00–16:00 450 24.00", "Bo Tue 6 Apr 08:00–16:00 480 20.00"]
}

test "a shift that has a heading's words in it isn't dropped as one" {
  expect problems("Bo,2999-12-28,0:00,0:00,out,clock in,0").size == 1
  text = "Name,Date,Punch,Start,Punch,End,Rate\nAna,2027-03-29,IN,6:00,OUT,7:00,20"
  expect described(text) == ["Ana Mon 29 Mar 06:00–07:00 60 20.00"]
}

test "a shift whose times are missing isn't dropped as a heading, though a heading may have a date" {
  lines = [
    "Name,Date,Punch,Start,Punch,End,Rate,2027-04-01",
    "Ana,2027-03-29,IN,,OUT,,20",
    "Ana,2027-03-30,IN,6:00,OUT,7:00,20",
  ]
  expect problems(lines.join("\n")) == ["2: The start is missing."]
  expect described(lines.join("\n")) == ["Ana Tue 30 Mar 06:00–07:00 60 20.00"]
}

test "a shift with no times and no figures isn't dropped as a heading" {
  text = "Name,Date,Punch,Start,Punch,End,Rate\nAna,Mar 29,IN,,OUT,,$20"
  expect lines_left_out(text) == [2]
}

// Headings that are followed

test "a heading gives the columns' order, and those that aren't used are named" {
  text =
    "Date,Dept,Employee,Break (min),Clock in,Clock out,Wage\n2027-03-29,Press,Ana,45,6:00,14:00,20"
  expect described(text) == ["Ana Mon 29 Mar 06:00–14:00 435 20.00"]
  expect read_timesheet(text, none).unused_columns == ["Dept"]
}

test "a column of day names isn't taken for the dates" {
  text = "Name,Day,Date,Start,End,Rate\nAna,Mon,2027-03-29,6:00,7:00,20"
  expect described(text) == ["Ana Mon 29 Mar 06:00–07:00 60 20.00"]
}

// Headings that are refused

test "nothing is priced under a heading that names a column twice, or leaves out one that's needed" {
  (heading, cells, fault) = each(
    ("Name,Date,In,Out,In,Out,Rate", "8:00,12:00,12:30,17:00,20", "names the start twice"),
    ("Name,Date,In,Out,Rate,Break,Lunch", "8:00,17:00,20,15,30", "names the break twice"),
    ("Name,Date,Begin,Stop,Break,Rate", "8:00,17:00,30,20", "doesn't name the start"),
    ("Name,Date,In,Out,Break,Rate,2027", "8:00,17:00,30,20", "has a time in it"),
  )
  text = "{heading}\nAna,2027-03-29,{cells}"
  expect described(text).is_empty()
  expect problems(text)[0].starts_with("1: This heading {fault}.")
  expect problems(text)[1..] == ["2: The heading on line 1 has to be mended first."]
}

test "“Employee” beside “Employee Name” names the worker twice" {
  text = "Employee,Employee Name,Date,Start,End,Rate\n17,Ana,2027-04-06,08:00,16:00,20"
  expect problems(text) == [
    "1: This heading names the worker twice. A line can have only one.",
    "2: The heading on line 1 has to be mended first.",
  ]
}

test "words in brackets that may change a column's meaning aren't ignored" {
  titles = each(
    "Rate (per day),Break",
    "Rate (overtime),Break",
    "Rate,Break (paid)",
    "Rate (dd/mm/yyyy),Break",
  )
  text = "Name,Date,In,Out,{titles}\nAna,2027-03-29,6:00,14:00,160,15"
  expect described(text).is_empty()
  expect problems(text)[0].starts_with("1: This heading has words in brackets")
}

test "a break and a rate aren't swapped under a heading that isn't understood" {
  (heading, cells) = each(
    ("Employee Name,Work Day,Time-In,Time-Out,Break Mins,Rate", "30,24"),
    ("Name,Day,Clock-in,Clock-out,Hours,Hourly Pay", "8,24"),
    (`Worker,Date,Start,End,"Break,Rate`, "30,24"),
    ("Worker,Date,Start,End,\"Break\n(mins)\",Rate", "30,24"),
  )
  text = "{heading}\nAna,2027-04-06,08:00,16:00,{cells}"
  expect described(text).is_empty() and problems(text).size == text.lines().size
}
