// The sample's figures were worked out apart from this program, a minute at a time.
import test_tabs { css, open_tab }
import ./page_helpers { column_texts, totals }

with test_tabs

test "the first screen has the sample factory's totals" {
  tab = open_tab("/")
  expect totals(tab) == ["$12,340.65", "$12,351.39"]
  expect tab.texts(css(".summary dd")) == [
    "$12,340.65", "52 shifts, 424h 45m paid",
    "$12,351.39", "+$10.74 (+0.1%)",
    "5 of 12", "Most: Grace Liu, +$79.62",
    "5 of 12", "Most: Dev Patel, −$100.03",
  ]
}

test "workers are listed from the largest gain to the largest loss" {
  tab = open_tab("/")
  expect column_texts(tab, ".outcomes", 5) == [
    "+$79.62", "+$69.75", "+$65.28", "+$32.87", "+$28.10", "$0.00",
    "$0.00", "−$21.43", "−$33.76", "−$49.16", "−$60.50", "−$100.03",
  ]
  expect tab.texts(css(".outcomes tbody tr:last-child td"))
    == ["Dev Patel", "33h 45m", "$1,331.55", "$1,231.52", "−$100.03", "−7.5%"]
  expect tab.attribute(css(".outcomes tbody tr:last-child .bar.loss"), "style") == "width: 50%;"
}

test "every report and a payslip fit a phone" {
  set_time_limit(120s)
  tab = open_tab("/")
  tab.resize(360, 740)
  for report in ["What each change costs", "Sharp shifts", "Timesheet", "Who gains or loses"] {
    tab.click(report)
    expect not tab.overflows_horizontally(css("html"))
  }

  tab.click("Dev Patel")
  expect not tab.overflows_horizontally(css("dialog"))
  expect tab.bounding_boxes(css(".payslip td")).all(cell => cell.x + cell.width < 360.0)
}
