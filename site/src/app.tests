// The sample's figures were worked out apart from this program, a minute at a time.
import test_tabs { css, open_tab }
import ./page_helpers { column_texts, download, open_with_shifts, pay_daily_overtime, totals }

with test_tabs

test "the first screen has the sample factory's totals" {
  tab = open_tab("/")
  expect totals(tab) == ["$12,340.65", "$12,351.39"]
  expect tab.texts(css(".summary dd")) == [
    "$12,340.65", "52 shifts, 424h 45m paid",
    "$12,351.39", "+$10.74 (+0.1%)",
    "5 of 12", "Most: Grace Liu, +$79.62",
    "5 of 12", "Most: Dev Patel, −$100.03",
  ]
}

test "workers are listed from the largest gain to the largest loss" {
  tab = open_tab("/")
  expect column_texts(tab, ".outcomes", 5) == [
    "+$79.62", "+$69.75", "+$65.28", "+$32.87", "+$28.10", "$0.00",
    "$0.00", "−$21.43", "−$33.76", "−$49.16", "−$60.50", "−$100.03",
  ]
  expect tab.texts(css(".outcomes tbody tr:last-child td"))
    == ["Dev Patel", "33h 45m", "$1,331.55", "$1,231.52", "−$100.03", "−7.5%"]
  expect tab.texts(css(".outcomes strong .gain")).all(text => text.starts_with("+"))
  expect tab.count(css(".outcomes strong .gain")) == 5
  expect (tab.attribute(css(".outcomes tbody tr:first-child .bar.gain"), "style")
    else "").starts_with("width: 39.79")
  expect tab.attribute(css(".outcomes tbody tr:last-child .bar.loss"), "style") == "width: 50%;"
}

test "the Friday night in README.md's example loses $47.50" {
  tab = open_with_shifts(["Ana, 2027-04-09, 22:00, 06:00, 20, 30"])
  expect totals(tab) == ["$242.50", "$195.00"]
  expect tab.texts(css(".summary dd")).last() == "Most: Ana, −$47.50"
  for target in ["Who gains or loses", "Ana"] { tab.click(target) }
  expect tab.texts(css(".payslip .premiums"))
    == ["Night +25%", "Night + Weekend +75%", "Night +30%"]
  expect tab.texts(css(".paid-as small"))
    == ["2h at $20.00", "5h 30m at $20.00", "7h 30m at $20.00"]
  expect column_texts(tab, ".payslip", 2) == ["$50.00", "$192.50", "$195.00"]
}

test "every report and a payslip fit a phone" {
  set_time_limit(120s)
  tab = open_tab("/")
  tab.resize(360, 740)
  for report in ["What each change costs", "Sharp shifts", "Timesheet", "Who gains or loses"] {
    tab.click(report)
    expect not tab.overflows_horizontally(css("html"))
  }

  tab.click("Dev Patel")
  expect not tab.overflows_horizontally(css("dialog"))
  expect tab.bounding_boxes(css(".payslip td")).all(cell => cell.x + cell.width < 360.0)
}

test "on a phone, the summary keeps a minus sign with its amount" {
  set_time_limit(120s)
  tab = open_tab("/")
  pay_daily_overtime(tab)
  worse_off = ".summary > div:last-child"
  expect tab.texts(css("{worse_off} dd"))[1] == "Most: Ben Kowalski, −$60.50"

  // Where the line breaks depends on the font, so this tries the widths around 390 too.
  for width in 320..=420 by 5 {
    tab.resize(width, 740)
    expect tab.bounding_box(css("{worse_off} .loss")).height < 24.0
    expect not tab.overflows_horizontally(css(worse_off))
  }
}

// 250 workers each work Monday to Friday for four weeks, on one of three eight-hour shifts.
fn large_timesheet() -> Text {
  var text = ""
  for worker in 0..250 {
    times = ["06:00,14:00", "14:00,22:00", "22:00,06:00"][worker % 3]
    for day in 0..28 {
      if day % 7 < 5 {
        text.add("Worker {worker},2027-02-{(day + 1).zero_pad(2)},{times},20\n")
      }
    }
  }

  text
}

test "a month's timesheet for a large factory is priced in every report" {
  set_time_limit(5m)
  tab = open_tab("/")
  tab.click("Paste shifts")
  tab.click("Clear")
  tab.paste("Shifts", large_timesheet())

  // A week is $800 for 84 workers on mornings and 83 on afternoons, and $1,060 for 83 on nights.
  expect totals(tab)[0] == "$886,320.00"
  tab.press("x")
  expect tab.count(css(".problems li")) == 1
  tab.click("Who gains or loses")
  expect tab.count(css(".outcomes tbody tr")) == 25
  expect download(tab, :shifts).lines()[5000..] == [
    "Worker 249,2027-02-26,06:00,14:00,480,20.00,160.00,180.00,20.00",
    "",
    "These totals leave out 1 line of the timesheet.",
  ]
  tab.click("Night & Overtime: Highest")
  expect tab.count(css(".outcomes tbody tr")) == 25
  tab.click("What each change costs")
  expect tab.count(css(".changes tbody tr")) == 6
  tab.click("Sharp shifts")
  expect tab.has_text(css(".found"), "of 5,000 shifts")
}

test "random clicking and typing never breaks the page" {
  set_time_limit(5m)
  open_tab("/").run_random_steps(80)
}
