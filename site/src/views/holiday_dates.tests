import test_tabs { BrowserTab }
import ../page_helpers { open_with_shifts, totals }

with test_tabs

const both_charts: List<Text> = ["Current chart", "Proposed chart"]

// Paints Holiday from one day's midnight until this time. The form opens on Monday to Friday.
fn paint_holiday(tab: BrowserTab, charts: [Text], day: Str, until: Str = "00:00") {
  tab.click("Holiday")
  for chart in charts {
    tab.click(chart)
    tab.click("Set hours")
    for other in ["Mon", "Tue", "Wed", "Thu", "Fri", "Sat", "Sun"] {
      if tab.is_checked(other) != (other == day) { tab.click(other) }
    }

    tab.type("From", "00:00")
    tab.type("To", until)
    tab.click("Paint")
  }
}

test "Good Friday and Easter Monday are paid as holidays, and the other Friday and Monday aren't" {
  set_time_limit(120s)
  days = "03-22 03-23 03-24 03-25 03-26 03-29 03-30 03-31 04-01 04-02".words().list()
  lines = days.map(day => "Ana, 2027-{day}, 08:00, 16:00, 20")
  tab = open_with_shifts([lines.join("\n")])
  paint_holiday(tab, both_charts, "Fri")

  // The sample has ticked Easter Monday. The proposal adds $20 of overtime to a plain Friday.
  expect totals(tab) == ["$1,760.00", "$1,800.00"]
  tab.click("Fri 26 Mar 2027")
  expect totals(tab) == ["$1,920.00", "$1,940.00"]
  tab.reload()
  expect totals(tab) == ["$1,920.00", "$1,940.00"]
}
