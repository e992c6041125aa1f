import test_tabs { BrowserTab, css, open_tab }
import time
import ../page_helpers { open_saved, open_with_shifts, totals }

with test_tabs

const both_charts: List<Text> = ["Current chart", "Proposed chart"]

// Paints Holiday from one day's midnight until this time. The form opens on Monday to Friday.
fn paint_holiday(tab: BrowserTab, charts: [Text], day: Str, until: Str = "00:00") {
  tab.click("Holiday")
  for chart in charts {
    tab.click(chart)
    tab.click("Set hours")
    for other in ["Mon", "Tue", "Wed", "Thu", "Fri", "Sat", "Sun"] {
      if tab.is_checked(other) != (other == day) { tab.click(other) }
    }

    tab.type("From", "00:00")
    tab.type("To", until)
    tab.click("Paint")
  }
}

fn offered_dates(tab: BrowserTab) -> List<Text> {
  var dates = List<Text>()
  for index, title in tab.texts(css(".month b")) {
    month = ".month:nth-child({index + 1})"
    for place, day in tab.texts(css("{month} label")) {
      box = css("{month} label:nth-of-type({place + 1}) input")
      date = tab.attribute(box, "aria-label") else panic("a box is named for its date")
      expect date[4..] == "{day} {title}"
      dates.push(date)
    }
  }

  dates
}

fn ticked_dates(tab: BrowserTab) -> List<Text> {
  offered_dates(tab).filter(date => tab.is_checked(date))
}

fn warnings(tab: BrowserTab) -> List<Text> { tab.texts(css(".unticked")) }

fn warning_of(days: Str) -> List<Text> {
  ["No {days} is ticked, so nobody is paid for the holiday hours on those days."]
}

const easter_dates: List<Text> = [
  "Mon 22 Mar 2027", "Fri 26 Mar 2027", "Mon 29 Mar 2027", "Fri 2 Apr 2027",
]

test "holiday hours are only paid on the dates that are ticked" {
  tab = open_tab("/")
  expect warnings(tab) == []

  // On the second Monday, Ines is paid for 5h 30m at $25.00, and Dev for 5h 38m at $26.40.
  tab.click("Mon 5 Apr 2027")
  expect totals(tab) == ["$12,626.87", "$12,637.61"]
  tab.click("Mon 5 Apr 2027")
  tab.click("Mon 29 Mar 2027")
  expect warnings(tab) == warning_of("Monday")
}

test "Good Friday and Easter Monday are paid as holidays, and the other Friday and Monday aren't" {
  set_time_limit(120s)
  days = "03-22 03-23 03-24 03-25 03-26 03-29 03-30 03-31 04-01 04-02".words().list()
  lines = days.map(day => "Ana, 2027-{day}, 08:00, 16:00, 20")
  tab = open_with_shifts(lines)
  paint_holiday(tab, both_charts, "Fri")
  expect offered_dates(tab) == easter_dates

  // The sample has ticked Easter Monday. The proposal adds $20 of overtime to a plain Friday.
  expect totals(tab) == ["$1,760.00", "$1,800.00"]
  tab.click("Fri 26 Mar 2027")
  expect totals(tab) == ["$1,920.00", "$1,940.00"]
  tab.reload()
  expect totals(tab) == ["$1,920.00", "$1,940.00"]
}

// The page saved this when it ticked weeks. It has the test above's charts and shifts.
const plan_by_weeks: Str = embed "plan_by_weeks.json"

test "a plan that was saved with its weeks ticked opens with all their dates ticked" {
  tab = open_saved(plan_by_weeks)
  expect ticked_dates(tab) == easter_dates and totals(tab) == ["$2,240.00", "$2,240.00"]
  for date in ["Mon 22 Mar 2027", "Fri 2 Apr 2027"] { tab.click(date) }
  expect totals(tab) == ["$1,920.00", "$1,940.00"]
  for _ in 0..2 { tab.click("Undo") }
  expect totals(tab) == ["$2,240.00", "$2,240.00"]

  // Now that it's saved with dates, they mustn't be taken for weeks.
  tab.click("Redo")
  tab.reload()
  expect ticked_dates(tab) == easter_dates[1..]

  // The dates that weren't on offer are ticked too.
  paint_holiday(tab, ["Current chart"], "Sun")
  expect tab.is_checked("Sun 28 Mar 2027") and tab.is_checked("Sun 4 Apr 2027")
}

test "holiday hours that run past midnight need the next date ticked too" {
  set_time_limit(120s)
  tab = open_with_shifts(["Ana, 2027-03-26, 22:00, 06:00, 20"])
  paint_holiday(tab, both_charts, "Fri")
  paint_holiday(tab, both_charts, "Sat", until: "06:00")
  tab.click("Fri 26 Mar 2027")
  expect totals(tab) == ["$300.00", "$248.00"]
  tab.click("Sat 27 Mar 2027")
  expect totals(tab) == ["$360.00", "$368.00"]
}

test "one chart's paint puts a date on offer, and each weekday with no tick is named" {
  set_time_limit(120s)
  tab = open_with_shifts(["Ana, 2027-04-09, 08:00, 16:00, 20"])
  paint_holiday(tab, ["Proposed chart"], "Fri")
  tab.click("Current chart")
  expect offered_dates(tab) == ["Mon 5 Apr 2027", "Fri 9 Apr 2027"] and ticked_dates(tab) == []
  expect warnings(tab) == warning_of("Monday or Friday") and totals(tab) == ["$160.00", "$160.00"]
  tab.click("Fri 9 Apr 2027")
  expect warnings(tab) == warning_of("Monday") and totals(tab) == ["$160.00", "$320.00"]
}

test "a tick is kept while its date has no shifts in its week, or no paint" {
  set_time_limit(120s)
  tab = open_with_shifts([])
  expect offered_dates(tab) == [] and warnings(tab) == []
  tab.paste("Shifts", "Ana, 2027-04-05, 08:00, 16:00, 20\n")
  tab.click("Mon 5 Apr 2027")
  for choice in ["Wipe the paint off the proposed chart", "Make the proposal the current chart"] {
    tab.click("Start over")
    tab.click(choice)
  }

  tab.reload()
  expect offered_dates(tab) == [] and warnings(tab) == []
  paint_holiday(tab, ["Current chart"], "Mon")
  tab.click("Paste shifts")
  tab.paste("Shifts", "Bo, 2027-03-30, 08:00, 16:00, 20")
  expect ticked_dates(tab) == ["Mon 29 Mar 2027", "Mon 5 Apr 2027"]
}

// Ana works every Friday of 2027.
fn open_with_a_year() -> BrowserTab {
  new_year = time.Date { year: 2027, month: 1, day: 1 }
  fridays = List.filled_by(53, week => time.Date.from_day_number(new_year.day_number() + week * 7))
  lines = fridays.map(date => "Ana, {date}, 08:00, 16:00, 20")
  open_with_shifts(lines)
}

test "a year's dates stand under their months and weekdays, and fit a phone" {
  set_time_limit(120s)
  tab = open_with_a_year()
  tab.resize(360, 740)
  paint_holiday(tab, ["Proposed chart"], "Fri")
  titles = tab.texts(css(".month b"))
  expect (titles.size, titles[0], titles[12]) == (13, "Dec 2026", "Dec 2027")
  expect tab.count(css(".month input")) == 106
  expect tab.bounding_box(css(".months")).height < 1000.0

  // January begins with a Friday, which has its row to itself.
  january = ".month:nth-child(2)"
  expect tab.texts(css("{january} small")) == ["Mon", "Fri"]
  expect tab.texts(css("{january} label"))[..3] == ["1", "4", "8"]
  titles_at = tab.bounding_boxes(css("{january} small")).map(box => box.x)
  boxes = tab.bounding_boxes(css("{january} label"))
  expect boxes[..3].map(box => box.x) == [titles_at[1], titles_at[0], titles_at[1]]
  expect boxes[0].y < boxes[1].y and boxes[1].y == boxes[2].y

  for day in ["Tue", "Wed", "Thu", "Sat", "Sun"] { paint_holiday(tab, ["Proposed chart"], day) }
  expect tab.count(css(".month input")) == 371
  expect not tab.overflows_horizontally(css("html"))
  expect not tab.overflows_horizontally(css("{january} .calendar"))
}

test "the overtime settings come between the rates and a year's calendar" {
  set_time_limit(120s)
  tab = open_with_a_year()
  for target in ["Holiday", "Set hours", "Sat", "Sun"] { tab.click(target) }
  for field in ["From", "To"] { tab.type(field, "00:00") }
  tab.click("Paint")
  expect tab.count(css(".month input")) == 371
  for width in [1280, 390] {
    tab.resize(width, 740)
    (rates, settings) = (tab.bounding_box(css(".rates")), tab.bounding_box(css(".overtime")))
    expect rates.y < settings.y < rates.y + 740.0
    expect settings.y + settings.height <= tab.bounding_box(css(".holiday-dates")).y
  }
}
