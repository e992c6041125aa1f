import test_tabs { css, open_tab }
import ../page_helpers { column_texts, open_with_shifts, totals }

with test_tabs

test "each change is priced on top of those above it" {
  // Ana works Saturday from 10:00 to 23:00, and Bo a Tuesday evening.
  tab = open_with_shifts(["Ana, 2027-04-03, 10:00, 23:00, 20", "Bo, 2027-03-30, 20:00, 21:00, 40"])
  tab.click("What each change costs")
  expect tab.texts(css(".changes tbody tr")) == [
    "Night hours 14h added 2 0 +$20.00 Drop",
    "Weekend hours 12h taken away 0 1 −$20.00 Drop",
    "Night rate 25% → 30% 2 0 +$5.00 Drop",
    "Overtime threshold 40 → 38 hours a week 0 0 $0.00 Drop",
    "Night & Weekend Added → highest only 0 1 −$18.00 Drop",
  ]
  expect tab.texts(css(".together strong")) == ["−$13.00"]
  expect totals(tab) == ["$435.00", "$422.00"]

  tab.click("Drop Weekend hours")
  expect totals(tab) == ["$435.00", "$442.00"]
}

test "dropping every change makes the charts the same" {
  tab = open_tab("/")
  tab.click("What each change costs")
  for title in column_texts(tab, ".changes", 1) { tab.click("Drop {title}") }
  expect totals(tab) == ["$12,340.65", "$12,340.65"]
  expect tab.has_text(css(".changes"), "The charts are the same.")
}
