import csv
import test_tabs { BrowserTab, css, open_tab }
import ../page_helpers {
  column_texts, daily_field, download, enter, old_sample, open_saved, open_with_shifts,
  overtime_2_after_field, overtime_2_rate_field, pay_daily_overtime, pay_overtime_2, rest_field,
  sample_totals, totals, weekly_field,
}

with test_tabs

// Both charts are the sample's current one. The shifts are Ana's, at $20, in April 2027, and each
// is its day of the month and its other cells.
fn open_with_ana(shifts: [(Int, Str)]) -> BrowserTab {
  lines = shifts.map(((day, times)) => "Ana, 2027-04-{day.zero_pad(2)}, {times}")
  tab = open_with_shifts(["Worker, Date, Start, End, Break, Rate"] + lines)
  tab.click("Start over")
  tab.click("Copy the current chart to the proposal")
  tab
}

fn on_days(days: [Int], times: Str) -> List<(Int, Str)> { days.map(day => (day, times)) }

fn start_week(tab: BrowserTab, day: Str, time: Str) {
  tab.type("Pay week starts on", day)
  tab.type("Pay week starts at", time)
}

// The downloaded lines of the proposal, each as its week, what it's paid as, its minutes and its
// pay.
fn proposed_lines(tab: BrowserTab) -> List<Text> {
  rows = csv.rows(download(tab, :pay_lines), ',').filter(row => row[1] == "Proposed")
  rows.map(row => "{row[2]} {row[3]} {row[5]} {row[7]}")
}

// What each of the proposal's slices of Ana's last shift says when it's chosen.
fn explanations(tab: BrowserTab) -> List<Text> {
  for target in ["Who gains or loses", "Ana"] { tab.click(target) }
  slices = ".shift:nth-last-child(2) .track.proposed .slice"
  var texts = List<Text>()
  for index in 0..tab.count(css(slices)) {
    tab.click(css("{slices}:nth-child({index + 1})"))
    texts.append(tab.texts(css(".working")))
  }

  tab.click("Close")
  texts
}

fn change_rows(tab: BrowserTab) -> List<Text> {
  tab.click("What each change costs")
  tab.texts(css(".changes tbody tr"))
}

test "the weekly count and a payslip's lines start again where the pay week does" {
  set_time_limit(120s)
  tab = open_with_ana(on_days([6, 7, 8, 9], "06:00, 16:00, 0, 20") + [(11, "22:00, 06:00, 0, 20")])
  start_week(tab, "Monday", "06:00")
  expect totals(tab) == ["$1,020.00", "$1,080.00"]
  expect proposed_lines(tab).all(line => line.starts_with("2027-04-05"))
  expect change_rows(tab) == ["Start of the pay week Monday 00:00 → Monday 06:00 1 0 +$60.00 Drop"]

  start_week(tab, "Sunday", "22:00")
  expect totals(tab) == ["$1,020.00", "$1,020.00"]
  expect proposed_lines(tab) == [
    "2027-04-04 Plain time 2400 800.00",
    "2027-04-11 Night 360 150.00",
    "2027-04-11 Night + Weekend 120 70.00",
  ]
  tab.click("Ana")
  expect tab.texts(css(".payslip.proposed .paid-as small")) == [
    "40h at $20.00, week of 4 Apr",
    "6h at $20.00, week of 11 Apr",
    "2h at $20.00, week of 11 Apr",
  ]
  expect tab.texts(css(".payslip.current .paid-as small"))[0] == "40h at $20.00, week of 5 Apr"
}

test "the dates on offer run from Monday to Sunday, whenever the pay week starts" {
  tab = open_with_ana([(11, "08:00, 16:00, 0, 20")])
  start_week(tab, "Sunday", "00:00")
  expect tab.texts(css(".month label")) == ["5"]
}

test "the earliest shift that can be read is in a pay week of 1969" {
  tab = open_with_shifts(["Ana, 1970-01-01, 08:00, 09:00, 20"])
  start_week(tab, "Friday", "06:00")
  expect proposed_lines(tab) == ["1969-12-26 Plain time 60 20.00"]
  tab.click("Sharp shifts")
  expect tab.has_text(css(".found"), "0 of 1 shift")
}

test "twelve-hour shifts earn overtime by the day, and then Overtime 2 if its rate is higher" {
  set_time_limit(120s)
  tab = open_with_ana(on_days([6, 7, 8], "06:00, 18:00, 0, 20"))
  enter(tab, daily_field, "8")
  expect totals(tab) == ["$720.00", "$840.00"]
  expect change_rows(tab) == ["Daily overtime threshold None → 8 hours a day 1 0 +$120.00 Drop"]

  pay_overtime_2(tab)
  expect totals(tab) == ["$720.00", "$870.00"] and tab.count(css(".idle")) == 0
  expect change_rows(tab) == [
    "Daily overtime threshold None → 8 hours a day 1 0 +$120.00 Drop",
    "Overtime 2 None → 100% after 3 hours 1 0 +$30.00 Drop",
  ]
  expect proposed_lines(tab) == [
    "2027-04-05 Plain time 1440 480.00",
    "2027-04-05 Overtime 540 270.00",
    "2027-04-05 Overtime 2 180 120.00",
  ]
  tab.click("Ana")
  expect tab.texts(css(".payslip.proposed .premiums"))
    == ["Plain time", "Overtime +50%", "Overtime 2 +100%"]
  tab.click("Close")

  for rate in ["50", "40"] {
    enter(tab, overtime_2_rate_field, rate)
    expect totals(tab) == ["$720.00", "$840.00"]
    expect proposed_lines(tab)
      == ["2027-04-05 Plain time 1440 480.00", "2027-04-05 Overtime 720 360.00"]
    expect tab.texts(css(".idle"))
      == ["Overtime 2 has no effect until its rate is above Overtime's."]
  }
}

test "daily overtime doesn't count toward the week's threshold" {
  set_time_limit(120s)
  tab = open_with_ana(on_days([5, 6, 7, 8, 9], "07:00, 17:00, 0, 20"))
  enter(tab, daily_field, "8")
  expect totals(tab) == ["$1,100.00", "$1,100.00"]
  expect proposed_lines(tab)
    == ["2027-04-05 Plain time 2400 800.00", "2027-04-05 Overtime 600 300.00"]
  pay_overtime_2(tab)
  expect totals(tab) == ["$1,100.00", "$1,100.00"]
  enter(tab, daily_field, "")
  expect totals(tab) == ["$1,100.00", "$1,170.00"]
  expect explanations(tab) == [
    "07:00–10:00: Overtime +50%. The pay week made it overtime. 3h at $20.00 an hour comes to $90.0000.",
    "10:00–17:00: Overtime 2 +100%. The pay week made it overtime. 7h at $20.00 an hour comes to $280.0000.",
  ]
}

test "midnight, a break or a new pay week doesn't end a working day" {
  set_time_limit(120s)
  tab = open_with_ana(
    each(
      on_days([11], "18:00, 06:00, 60, 20"),
      on_days([11], "18:00, 23:30, 0, 20") + on_days([12], "00:30, 06:00, 0, 20"),
    )
  )
  enter(tab, daily_field, "8")
  expect totals(tab) == ["$310.00", "$340.00"]
  expect explanations(tab).last_items(2) == [
    "00:30–03:00: Night +25%. 2h 30m at $20.00 an hour comes to $62.5000.",
    "03:00–06:00: Night + Overtime +75%. The working day made it overtime. 3h at $20.00 an hour comes to $105.0000.",
  ]
}

test "a move that joins two working days is sharp, and so is one that parts them" {
  set_time_limit(120s)
  tab = open_with_ana([(6, "14:00, 22:00, 0, 20"), (7, "06:00, 14:00, 0, 20")])
  enter(tab, daily_field, "8")
  expect totals(tab) == ["$320.00", "$320.00"]
  tab.click("Sharp shifts")
  expect column_texts(tab, ".sharp", 2) == ["Tue 6 Apr, 14:00–22:00", "Wed 7 Apr, 06:00–14:00"]
  expect column_texts(tab, ".sharp", 4) == ["+$82.50 if 30 min later", "+$82.50 if 30 min earlier"]

  enter(tab, rest_field, "8.5")
  expect column_texts(tab, ".sharp", 4) == ["−$80.00 if 30 min earlier", "−$80.00 if 30 min later"]
  enter(tab, rest_field, "10")
  expect totals(tab) == ["$320.00", "$400.00"]
}

test "overtime that a rival replaced counts toward Overtime 2, which competes as Overtime does" {
  set_time_limit(120s)
  tab = open_with_ana([(10, "06:00, 18:00, 0, 20")])
  pay_daily_overtime(tab)
  expect totals(tab) == ["$360.00", "$370.00"]
  expect proposed_lines(tab) == ["2027-04-05 Weekend 660 330.00", "2027-04-05 Overtime 2 60 40.00"]
  expect explanations(tab)[1..] == [
    "14:00–17:00: Weekend +50%, replacing Overtime. The working day made it overtime. 3h at $20.00 an hour comes to $90.0000.",
    "17:00–18:00: Overtime 2 +100%, replacing Weekend. The working day made it overtime. 1h at $20.00 an hour comes to $40.0000.",
  ]
  tab.click("Weekend & Overtime: Add")
  expect totals(tab) == ["$360.00", "$410.00"]
}

test "half of Overtime 2 has no effect, and the page says what's missing" {
  set_time_limit(120s)
  tab = open_with_ana(on_days([5, 6, 7, 8, 9], "07:00, 17:00, 0, 20"))
  expect tab.count(css(".idle")) == 0
  (field, missing, detail) = each(
    (overtime_2_rate_field, "a rate", "After 3 hours, with no rate"),
    (overtime_2_after_field, "its hours", "100%, with no hours"),
  )
  pay_overtime_2(tab)
  enter(tab, field, " ")
  expect tab.texts(css(".idle")) == ["Overtime 2 has no effect until it has {missing}."]
  expect change_rows(tab) == ["Overtime 2 None → {detail} 0 0 $0.00 Drop"]
}

test "the page warns when Overtime 2 lowers pay" {
  tab = open_with_ana([])
  tab.click("Night & Overtime: Highest")
  pay_overtime_2(tab)
  expect tab.count(css(".setback")) == 0
  enter(tab, "Overtime rate", "40")
  enter(tab, overtime_2_rate_field, "60")
  expect tab.texts(css(".setback"))
    == ["Night + Weekend pays +75%, but that drops to +60% when Overtime 2 applies too."]
}

const usual: List<Text> = ["0", "0", "8", "", "", ""]

// The lists' values are a weekday, counted from Monday, and a half hour.
fn settings(tab: BrowserTab) -> List<Text> {
  fields = [
    "Pay week starts on",
    "Pay week starts at",
    rest_field,
    daily_field,
    overtime_2_rate_field,
    overtime_2_after_field,
  ]
  fields.map(field => tab.value(field))
}

// Takes each of those fields from its usual value to its changed one, in order.
fn change_settings(tab: BrowserTab) {
  start_week(tab, "Sunday", "22:30")
  for (field, text) in [
    (rest_field, "10,25"),
    (daily_field, "7.5"),
    (overtime_2_rate_field, "112.5%"),
    (overtime_2_after_field, "1"),
  ] {
    enter(tab, field, text)
  }
}

const changed: List<Text> = ["6", "45", "10.25", "7.5", "112.5", "1"]

test "the sample and an old save have the usual week and rest, and no daily overtime or Overtime 2" {
  tab = each(open_tab("/"), open_saved(old_sample))
  for chart in ["Current chart", "Proposed chart"] {
    tab.click(chart)
    expect settings(tab) == usual
  }
}

// The page saved this, so it has the names that people's saves have.
const plan_with_overtime_2: Str = embed "plan_with_overtime_2.json"
const overtime_2_totals: List<Text> = ["$290.00", "$382.00"]

test "an old save with every overtime setting opens with those settings and its totals" {
  tab = open_saved(plan_with_overtime_2)
  expect tab.value(weekly_field) == "37.5" and settings(tab) == ["2", "8", "10", "8", "100", "3"]
  expect totals(tab) == overtime_2_totals
}

test "every overtime setting is saved under the name that old saves have for it" {
  set_time_limit(120s)
  tab = open_with_shifts(["Ana, 2027-04-06, 06:00, 18:00, 20", "Ana, 2027-04-07, 03:00, 05:00, 20"])
  enter(tab, weekly_field, "37.5")
  enter(tab, rest_field, "10")
  pay_daily_overtime(tab)
  start_week(tab, "Wednesday", "04:00")
  expect totals(tab) == overtime_2_totals and tab.stored(:local, "plan") == plan_with_overtime_2
}

const day_hours_advice = "Enter from 0 to 24 hours, or leave it blank for none."

test "a bad entry is refused with a message, and changes nothing" {
  set_time_limit(5m)
  tab = open_tab("/")
  (field, highest, too_high, advice) = each(
    (rest_field, "12", ["13", "12.01", ""], "Enter a rest of 0 to 12 hours."),
    (daily_field, "24", ["25", "24.01", "8%"], day_hours_advice),
    (overtime_2_after_field, "24", ["25", "24.01", "8%"], day_hours_advice),
    (
      overtime_2_rate_field,
      "1000",
      ["1001", "1000.01", "%"],
      "Enter a percentage from 0 to 1000, or leave it blank for none.",
    ),
  )
  enter(tab, field, too_high[0])
  expect tab.has_text(css(".toast"), advice)
  expect settings(tab) == usual and totals(tab) == sample_totals and tab.is_disabled("Undo")
  for good in ["0", highest] {
    enter(tab, field, good)
    for bad in too_high.list() + ["-1", "lots", "7.125", "7:30"] {
      enter(tab, field, bad)
      expect tab.value(field) == good
    }
  }
}

test "the settings belong to their chart, and survive a reload" {
  set_time_limit(120s)
  tab = open_tab("/")
  change_settings(tab)
  pay = totals(tab)
  expect pay[0] == sample_totals[0] and pay[1] != sample_totals[1]
  tab.reload()
  expect settings(tab) == changed and totals(tab) == pay
  tab.click("Current chart")
  expect settings(tab) == usual
}

test "each setting can be undone, and copying the current chart puts them all back" {
  set_time_limit(120s)
  tab = open_tab("/")
  change_settings(tab)
  for target in ["Start over", "Copy the current chart to the proposal"] { tab.click(target) }
  expect settings(tab) == usual
  for kept in reverse 0..=changed.size {
    tab.click("Undo")
    expect settings(tab) == changed[..kept] + usual[kept..]
  }

  expect totals(tab) == sample_totals and tab.is_disabled("Undo")
}

test "the pay week, the rest, the daily threshold and Overtime 2 are each one change to drop" {
  set_time_limit(120s)
  tab = open_tab("/")
  change_settings(tab)
  tab.click("What each change costs")
  titles = column_texts(tab, ".changes", 1)

  // They come right after the weekly threshold.
  expect titles[3..] == [
    "Overtime threshold", "Start of the pay week", "Rest between working days",
    "Daily overtime threshold", "Overtime 2", "Night & Weekend",
  ]
  expect column_texts(tab, ".changes", 2)[4..8] == [
    "Monday 00:00 → Sunday 22:30",
    "8 → 10.25 hours",
    "None → 7.5 hours a day",
    "None → 112.5% after 1 hour",
  ]
  for title in titles[4..8] { tab.click("Drop {title}") }
  expect settings(tab) == usual and totals(tab) == sample_totals
}

test "every setting can be read in full, on a phone too" {
  set_time_limit(120s)
  tab = open_tab("/")
  tab.resize(each(320, 930), 740)
  change_settings(tab)
  enter(tab, weekly_field, "167.25")
  expect not tab.overflows_horizontally(css("html"))
  for field in [
    weekly_field,
    rest_field,
    daily_field,
    overtime_2_rate_field,
    overtime_2_after_field,
  ] {
    expect not tab.overflows_horizontally(field)
  }
}
