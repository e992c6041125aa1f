import test_tabs { css }
import ../page_helpers { column_texts, open_with_shifts }

with test_tabs

// Bo runs into the weekend under the current chart only. Ana's Monday holiday ends at midnight.
const shifts: List<Text> = [
  "Cy, 2027-03-30, 09:00, 17:00, 20",
  "Bo, 2027-04-02, 20:00, 24:00, 20",
  "Ana, 2027-03-29, 22:00, 04:00, 20",
]

test "shifts are listed by how much a small move changes their pay" {
  tab = open_with_shifts(shifts)
  tab.click("Sharp shifts")
  expect column_texts(tab, ".sharp", 1) == ["Ana", "Bo"]
  expect column_texts(tab, ".sharp", 2) == ["Mon 29 Mar, 22:00–04:00", "Fri 2 Apr, 20:00–24:00"]
  expect column_texts(tab, ".sharp", 3) == ["−$10.00 if 30 min later", "+$7.50 if 30 min later"]
  expect column_texts(tab, ".sharp", 4) == ["+$10.00 if 30 min earlier", "−$3.00 if 30 min earlier"]

  bars = ".sharp tbody tr:first-child > :nth-child(3)"
  expect tab.attribute(css("{bars} svg"), "aria-label")
    == "30 min earlier: +$7.50, 15 min earlier: +$3.75, 15 min later: −$5.00, 30 min later: −$10.00"
  heights = tab.bounding_boxes(css("{bars} rect")).map(box => box.height)
  expect heights.map(height => (height * 1000.0 / heights[3]).round())
    == [750.0, 375.0, 500.0, 1000.0]
  expect tab.attribute(css("{bars} rect:last-child"), "y") == "0"
  expect tab.attribute(css("{bars} rect:nth-child(2)"), "x") == "-26.5"
}

test "the reach and the least change decide what counts as sharp" {
  tab = open_with_shifts(shifts)
  tab.click("Sharp shifts")
  tab.type("How much earlier or later", "15 minutes")
  expect column_texts(tab, ".sharp", 1) == ["Ana"]
  tab.type("Least change in pay", "3.75")
  expect column_texts(tab, ".sharp", 1) == ["Ana", "Bo"]
  tab.type("Least change in pay", "5.01")
  expect tab.is_visible("No shift's pay changes by that much.")
}

test "a shift that's hemmed in by the worker's others is counted, but never sharp" {
  tab = open_with_shifts([
    "Ana, 2027-03-30, 21:00, 22:00, 20",
    "Ana, 2027-03-30, 22:00, 23:00",
    "Ana, 2027-03-30, 23:00, 06:00",
  ])
  tab.click("Sharp shifts")
  tab.type("Least change in pay", "0.01")
  expect tab.has_text(css(".found"), "1 of 3 shifts")
  expect column_texts(tab, ".sharp", 2) == ["Tue 30 Mar, 23:00–06:00"]
  expect column_texts(tab, ".sharp", 3) == ["−$2.50 if 30 min later"]
}
