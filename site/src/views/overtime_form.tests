import csv
import test_tabs { BrowserTab, css }
import ../page_helpers { open_with_shifts, totals }

with test_tabs

// Both charts are the sample's current one. The shifts are Ana's, at $20, in April 2027, and each
// is its day of the month and its other cells.
fn open_with_ana(shifts: [(Int, Str)]) -> BrowserTab {
  lines = shifts.map(((day, times)) => "Ana, 2027-04-{day.zero_pad(2)}, {times}")
  tab = open_with_shifts([(["Worker, Date, Start, End, Break, Rate"] + lines).join("\n")])
  tab.click("Start over")
  tab.click("Copy the current chart to the proposal")
  tab
}

fn on_days(days: [Int], times: Str) -> List<(Int, Str)> { days.map(day => (day, times)) }

fn start_week(tab: BrowserTab, day: Str, time: Str) {
  tab.type("Pay week starts on", day)
  tab.type("Pay week starts at", time)
}

// The downloaded lines of the proposal, each as its week, what it's paid as, its minutes and its
// pay.
fn proposed_lines(tab: BrowserTab) -> List<Text> {
  for target in ["Who gains or loses", "Download", "Every payslip line (CSV)"] { tab.click(target) }
  file = tab.downloads().last() else panic("a file has been downloaded")
  rows = csv.rows(file.text(), ',').filter(row => row[1] == "Proposed")
  rows.map(row => "{row[2]} {row[3]} {row[5]} {row[7]}")
}

fn change_rows(tab: BrowserTab) -> List<Text> {
  tab.click("What each change costs")
  tab.texts(css(".changes tbody tr"))
}

test "the weekly count and a payslip's lines start again where the pay week does" {
  set_time_limit(120s)
  tab = open_with_ana(on_days([6, 7, 8, 9], "06:00, 16:00, 0, 20") + [(11, "22:00, 06:00, 0, 20")])
  start_week(tab, "Monday", "06:00")
  expect totals(tab) == ["$1,020.00", "$1,080.00"]
  expect proposed_lines(tab).all(line => line.starts_with("2027-04-05"))
  expect change_rows(tab) == ["Start of the pay week Monday 00:00 → Monday 06:00 1 0 +$60.00 Drop"]

  start_week(tab, "Sunday", "22:00")
  expect totals(tab) == ["$1,020.00", "$1,020.00"]
  expect proposed_lines(tab) == [
    "2027-04-04 Plain time 2400 800.00",
    "2027-04-11 Night 360 150.00",
    "2027-04-11 Night + Weekend 120 70.00",
  ]
  tab.click("Ana")
  expect tab.texts(css(".payslip.proposed .paid-as small")) == [
    "40h at $20.00, week of 4 Apr",
    "6h at $20.00, week of 11 Apr",
    "2h at $20.00, week of 11 Apr",
  ]
  expect tab.texts(css(".payslip.current .paid-as small"))[0] == "40h at $20.00, week of 5 Apr"
}

test "the dates on offer still run from Monday to Sunday" {
  tab = open_with_ana([(11, "08:00, 16:00, 0, 20")])
  start_week(tab, "Sunday", "00:00")
  expect tab.texts(css(".month label")) == ["5"]
}

test "the earliest shift that can be read is in a pay week of 1969" {
  tab = open_with_shifts(["Ana, 1970-01-01, 08:00, 09:00, 20"])
  start_week(tab, "Friday", "06:00")
  expect proposed_lines(tab) == ["1969-12-26 Plain time 60 20.00"]
  tab.click("Sharp shifts")
  expect tab.has_text(css(".found"), "0 of 1 shift")
}
