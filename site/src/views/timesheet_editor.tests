import test_tabs { css, open_tab }
import ../page_helpers { column_texts, notice_texts, open_with_shifts, sample_totals, totals }

with test_tabs

// This is a Tuesday, from 20:00 to 23:00. It pays $20 + $20 + $25 now, and 3 × $26 if changed.
const evening = "Ana, 2027-03-30, 20:00, 23:00, 20"
const evening_totals: List<Text> = ["$65.00", "$78.00"]

test "pasted shifts are priced at once, and kept" {
  tab = open_tab("/")
  tab.click("Paste shifts")
  expect tab.is_focused("Shifts")
  tab.click("Clear")
  expect totals(tab) == ["$0.00", "$0.00"] and tab.value("Shifts") == ""
  tab.paste("Shifts", "Ana\t2027-03-30\t20:00\t23:00\t20\n")
  expect totals(tab) == evening_totals and tab.is_visible("Read 1 shift for 1 worker.")
  tab.reload()
  expect totals(tab) == evening_totals
}

test "a line that can't be priced is listed, and the totals say that they leave it out" {
  set_time_limit(120s)
  notice = "These totals leave out 2 lines of the timesheet."
  tab = open_with_shifts([evening, "", "Ana, 2027-03-30, 22:00, 23:30", "nonsense"])
  expect totals(tab) == evening_totals and tab.is_visible(notice)
  tab.click("Who gains or loses")
  tab.click("See why")
  expect tab.texts(css(".problems li")) == [
    "Line 3: It overlaps Ana's shift on line 1.",
    "Line 4: Put commas or tabs between its cells.",
  ]
  tab.type("Shifts", evening)
  expect not tab.is_visible(notice)
}

test "only the first 20 problems are listed, but the totals count them all" {
  tab = open_with_shifts(List.filled(23, Text("nonsense")))
  listed = List.filled_by(20, index => "Line {index + 1}: Put commas or tabs between its cells.")
  expect tab.texts(css(".problems li")) == listed + ["And 3 more."]
  expect notice_texts(tab) == ["These totals leave out 23 lines of the timesheet."]
}

test "a blank rate comes from above a refused heading, and never from a line under it" {
  tab = open_with_shifts([
    "Worker,Date,Start,End,Rate",
    "Ana,2027-04-06,08:00,16:00,20",
    "Department,Packing,Supervisor,Joe",
    "Bo,2027-04-06,08:00,16:00,25",
    "Worker,Date,Start,End",
    "Ana,2027-04-07,08:00,16:00",
    "Bo,2027-04-07,08:00,16:00",
  ])
  expect tab.texts(css(".problems li")) == [
    "Line 3: This heading doesn't name the worker. Call that column “worker”.",
    "Line 4: The heading on line 3 has to be mended first.",
    "Line 7: The rate is missing.",
  ]
  expect totals(tab)[0] == "$320.00"
}

test "a break of 0.01 hours costs a minute's pay" {
  tab = open_with_shifts([
    "Worker,Date,Start,End,Rate,Break (hours)",
    "Ana,2027-04-06,08:00,16:00,20,0.01",
  ])
  expect totals(tab)[0] == "$159.67"
}

test "a shift of over 16 hours is priced as written, and the totals say that they include it" {
  set_time_limit(120s)
  (times, current, proposed, length) = each(
    ("9:00, 5:00", "$435.00", "$454.00", some("20h")),
    ("06:00, 22:00", "$320.00", "$332.00", none),
    ("06:00, 22:01", "$320.42", "$332.43", some("16h 1m")),
  )
  tab = open_with_shifts(["Ana, 2027-03-30, {times}, 20"])
  expect totals(tab) == [current, proposed]
  if length is some(listed) {
    expect notice_texts(tab) == ["These totals include 1 shift of over 16 hours."]
    tab.click("Who gains or loses")
    tab.click("See which")
    expect tab.texts(css(".long-shifts li")) == ["Line 1: {listed}"]
  } else {
    expect notice_texts(tab) == [] and tab.count(css(".long-shifts")) == 0
  }
}

test "every long shift is listed, apart from the lines that are left out" {
  set_time_limit(120s)
  lines = List.filled_by(25, index => "Worker {index}, 2027-03-30, 9:00, 5:00, 20")
  tab = open_with_shifts(["nonsense"] + lines)
  expect tab.texts(css(".problems li")) == ["Line 1: Put commas or tabs between its cells."]
  expect tab.texts(css(".long-shifts li")) == List.filled_by(25, index => "Line {index + 2}: 20h")
}

test "the totals name a column that isn't used" {
  set_time_limit(120s)
  shift = "Ana, 2027-03-30, 08:00, 17:00, 20, 60"
  tab = open_with_shifts(["Worker, Date, Start, End, Rate, Meal break", shift])
  expect totals(tab) == ["$180.00", "$180.00"]
  expect notice_texts(tab) == ["This column isn't used in the totals: Meal break."]
  tab.click("Clear")
  tab.paste("Shifts", "Worker, Date, Start, End, Rate, Break\n{shift}")
  expect totals(tab) == ["$160.00", "$160.00"] and notice_texts(tab) == []
}

test "a run of typing is undone in one step, and the field follows" {
  set_time_limit(120s)
  tab = open_tab("/")
  tab.click("Paste shifts")
  tab.type("Shifts", evening)
  tab.click("Undo")
  expect totals(tab) == sample_totals and tab.value("Shifts").starts_with("Worker, Date")
  tab.click("Redo")
  expect tab.value("Shifts") == evening
}

test "the page asks which way round a date is" {
  tab = open_with_shifts(["Ana, 03/04/2027, 13:00, 14:00, 20"])
  expect totals(tab)[0] == "$0.00"
  tab.click("Day first")
  expect totals(tab)[0] == "$30.00"
  tab.click("Month first")
  expect totals(tab)[0] == "$20.00"
}

test "the page asks no order of dates under a heading that gives one, whatever was chosen earlier" {
  set_time_limit(120s)
  shift = "Ana, 03/04/2027, 13:00, 17:00, 20"
  tab = open_with_shifts([shift])
  if each(false, true) { tab.click("Month first") }

  // 3 April is a Saturday, and 4 March a Thursday.
  for (form, pay) in [("dd/mm/yyyy", "$120.00"), ("MM/DD/YYYY", "$80.00")] {
    tab.click("Clear")
    tab.paste("Shifts", "Worker, Date ({form}), Start, End, Rate\n{shift}")
    expect totals(tab) == [pay, pay]
    expect notice_texts(tab) == [] and not tab.is_visible("Month first")
  }
}

test "a dropped file replaces the timesheet, unless it isn't text" {
  tab = open_with_shifts([])
  tab.add_file(
    "week.csv",
    "text/csv",
    "\u{feff}Name,Dept,Date,In,Out,Rate\rAna,3,2027-03-30,8pm,11pm,20\r".bytes,
  )
  tab.add_file("week.xlsx", "application/zip", [0x50, 0x4b, 0xff, 0xfe])
  tab.drop_files(css(".drop-zone"), ["week.csv"])
  expect tab.is_visible("Read 1 shift for 1 worker. These columns aren't used: Dept.")
  tab.drop_files(css(".drop-zone"), ["week.xlsx"])
  expect tab.has_text(css(".toast"), "isn't UTF-8 text") and totals(tab) == evening_totals
}

test "of two files that are dropped together, neither is lost without a word" {
  tab = open_with_shifts([evening])
  tab.add_file("first.csv", "text/csv", "Bo,2027-03-30,9:00,10:00,20".bytes)
  tab.add_file("second.csv", "text/csv", "Cy,2027-03-30,9:00,10:00,30".bytes)
  tab.drop_files(css(".drop-zone"), ["first.csv", "second.csv"])
  expect tab.value("Shifts") == evening
  expect tab.has_text(css(".toast"), "Drop one file at a time")
}

test "whatever is dropped, the page says if it's refused or what it has replaced" {
  set_time_limit(120s)
  tab = open_with_shifts([evening])
  files = [("shifts", "Bo,2027-03-30,9:00,10:00,20"), ("letter", "Dear all,"), ("empty", "")]
  for (name, text) in files { tab.add_file(name, "text/plain", text.bytes) }
  (first, count) = (each(0..3), each(1..=3))
  dropped = List.filled_by(count, index => files[(first + index) % 3])
  tab.drop_files(css(".drop-zone"), dropped.map(file => file.0))
  if count == 1 {
    expect tab.value("Shifts") == dropped[0].1
    expect tab.has_text(css(".toast"), "“{dropped[0].0}” has replaced the timesheet. Undo takes")
    tab.click("Undo")
  } else {
    expect tab.has_text(css(".toast"), "Drop one file at a time")
  }

  expect tab.value("Shifts") == evening
}

test "with no shifts, the table says what to do" {
  tab = open_with_shifts([])
  tab.click("Who gains or loses")
  expect tab.is_visible("Paste a timesheet to see who gains or loses.")
}

test "the sample's shifts are marked as such, and can be removed from above pasted ones" {
  tab = open_tab("/")
  tab.click("Paste shifts")
  tab.paste("Shifts", evening)
  expect tab.is_visible("Sample shifts") and totals(tab)[0] == "$12,405.65"
  tab.click("Remove them")
  expect not tab.is_visible("Sample shifts") and totals(tab) == evening_totals
}

test "the sample's shifts are still marked, and can still be removed, once they've been edited" {
  tab = open_tab("/")
  tab.click("Paste shifts")
  tab.press("backspace")
  expect tab.is_visible("Sample shifts")
  for _ in 0..3 { tab.press("up") }
  tab.press("home")
  tab.paste("Shifts", "{evening}\n")
  expect tab.is_visible("Sample shifts") and totals(tab)[0] == "$12,405.65"
  tab.click("Remove them")
  expect not tab.is_visible("Sample shifts") and totals(tab) == evening_totals
}

test "a spreadsheet's rows are priced, or listed with what to mend" {
  set_time_limit(120s)
  tab = open_with_shifts([
    "Who,Day,Began,Ended,Pause,Pay",
    "Ana,2027-04-06,08:00,16:00,30,24",
    "Employee Name,Date,Start,End,Rate,Break (hh:mm),Note",
    "Bo,2027-04-06,06:00,18:00,20,0:10,late; bus; called; ok",
    "Cy,2027-04-06,06:00,18:00,20,10",
    "Robert \"Bob\" Lee\t10-Apr-2027\t08:00\t16:00\t20",
    "Di,4/10/27,08:00,16:00,20",
    "Ed,2027-04-06,08:00,16:00,20,,\"late\ncalled\"",
  ])
  expect tab.texts(css(".problems li")) == [
    "Line 1: This heading doesn't name the worker. Call that column “worker”.",
    "Line 2: The heading on line 1 has to be mended first.",
    "Line 5: “10” isn't a break in hours and minutes, such as 0:30.",
    "Line 7: “4/10/27” needs a year of four digits, such as 2027.",
    "Line 8: Lines 8 to 9 are one row. Take the line break out of its cell in quotes.",
    "Line 9: Lines 8 to 9 are one row. Take the line break out of its cell in quotes.",
  ]
  expect not tab.is_visible("Month first")
  tab.click("Who gains or loses")
  expect column_texts(tab, ".outcomes", 1) == ["Bo", "Robert \"Bob\" Lee"]
  expect column_texts(tab, ".outcomes", 3) == ["$236.67", "$240.00"]
}
