import test_tabs { becomes_true, css, open_tab }
import ../page_helpers { column_texts, open_with_shifts }

with test_tabs

test "a Sunday night is sliced across the end of the week, and its lines add up" {
  tab = open_with_shifts(["Ana, 2027-04-04, 19:00, 07:00, 20.01, 60"])
  tab.click("Who gains or loses")
  tab.click("Ana")

  // The break is from 00:30 to 01:30. The lines are worth 90.045, 70.035, 20.01 and 125.0625.
  expect tab.texts(css(".payslip.current .premiums"))
    == ["Weekend +50%", "Night + Weekend +75%", "Plain time", "Night +25%"]
  expect tab.texts(css(".payslip.current .paid-as small")) == [
    "3h at $20.01, week of 29 Mar",
    "2h at $20.01, week of 29 Mar",
    "1h at $20.01, week of 5 Apr",
    "5h at $20.01, week of 5 Apr",
  ]
  expect column_texts(tab, ".payslip.current", 2) == ["$90.05", "$70.04", "$20.01", "$125.06"]
  expect column_texts(tab, ".payslip.proposed", 2) == ["$150.08", "$20.01", "$130.07"]
  expect tab.texts(css(".total b")) == ["$305.16", "$300.16"]
  expect tab.texts(css(".verdict")) == ["−$5.00 under the proposal, for 11h"]

  // The half hour before the break is too narrow for a label.
  expect tab.count(css(".track.current .slice")) == 5 and tab.is_visible("00:00–00:30: Night +25%")
  expect tab.texts(css(".track.current .slice b")) == ["+50%", "+75%", "+25%", "Plain"]
  expect tab.texts(css(".track.proposed .slice b")) == ["+50%", "+50%", "+30%", "Plain"]
  tab.click("20:00–24:00: Weekend +50%, replacing Night")
  expect tab.texts(css(".working"))
    == ["20:00–24:00: Weekend +50%, replacing Night. 4h at $20.01 an hour comes to $120.0600."]
}

test "slices are drawn to scale, and overtime starts within a shift" {
  tab = open_tab("/")
  tab.click("Femi Adeyemi")

  // Three days of 10h 15m leave 7h 15m until 38 hours, and Friday's break is 45 minutes.
  overtime = tab.bounding_box("14:00–17:00: Overtime +50%")
  track = tab.bounding_box(css(".shift:nth-last-child(2) .track.proposed"))
  expect ((overtime.x - track.x) / track.width - 8.0 / 11.0).abs() < 0.005
  expect (overtime.width / track.width - 3.0 / 11.0).abs() < 0.005
  tab.press("escape")
  expect tab.count(css("dialog")) == 0 and tab.is_focused("Femi Adeyemi")
}

test "a worker whom another tab removes is closed for good" {
  first = open_tab("/")
  first.click("Dev Patel")
  expect first.count(css("dialog")) == 1
  second = open_with_shifts([])
  second.click("Undo")
  expect becomes_true(1s, () => first.is_visible("Dev Patel"))
  expect first.count(css("dialog")) == 0
}

test "every worker's payslips have the totals that the table lists" {
  set_time_limit(120s)
  tab = open_tab("/")
  listed = [1, 3, 4, 5].map(column => column_texts(tab, ".outcomes", column))
  expect listed[0].size == 12
  for row, name in listed[0] {
    tab.click(name)
    expect tab.texts(css(".total b")) == [listed[1][row], listed[2][row]]
    expect tab.texts(css(".verdict span")) == [listed[3][row]]
    tab.click("Close")
  }
}
