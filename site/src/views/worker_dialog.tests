import test_tabs { BrowserTab, becomes_true, css, open_tab }
import ../page_helpers {
  column_texts, enter, open_with_shifts, pay_daily_overtime, rest_field, shift_amounts,
  weekly_field,
}

with test_tabs

test "a Sunday night is sliced across the end of the week, and its lines add up" {
  tab = open_with_shifts(["Ana, 2027-04-04, 19:00, 07:00, 20.01, 60"])
  tab.click("Who gains or loses")
  tab.click("Ana")

  // The break is from 00:30 to 01:30. The lines are worth 90.045, 70.035, 20.01 and 125.0625.
  expect tab.texts(css(".payslip.current .premiums"))
    == ["Weekend +50%", "Night + Weekend +75%", "Plain time", "Night +25%"]
  expect tab.texts(css(".payslip.current .paid-as small")) == [
    "3h at $20.01, week of 29 Mar",
    "2h at $20.01, week of 29 Mar",
    "1h at $20.01, week of 5 Apr",
    "5h at $20.01, week of 5 Apr",
  ]
  expect column_texts(tab, ".payslip.current", 2) == ["$90.05", "$70.04", "$20.01", "$125.06"]
  expect column_texts(tab, ".payslip.proposed", 2) == ["$150.08", "$20.01", "$130.07"]
  expect tab.texts(css(".total b")) == ["$305.16", "$300.16"]
  expect tab.texts(css(".verdict")) == ["−$5.00 under the proposal, for 11h"]

  // The half hour before the break is too narrow for a label.
  expect tab.count(css(".track.current .slice")) == 5 and tab.is_visible("00:00–00:30: Night +25%")
  expect tab.texts(css(".track.current .slice b")) == ["+50%", "+75%", "+25%", "Plain"]
  expect tab.texts(css(".track.proposed .slice b")) == ["+50%", "+50%", "+30%", "Plain"]
  tab.click("20:00–24:00: Weekend +50%, replacing Night")
  expect tab.texts(css(".working"))
    == ["20:00–24:00: Weekend +50%, replacing Night. 4h at $20.01 an hour comes to $120.0600."]
}

test "slices are drawn to scale, and overtime starts within a shift" {
  tab = open_tab("/")
  tab.click("Femi Adeyemi")

  // Three days of 10h 15m leave 7h 15m until 38 hours, and Friday's break is 45 minutes.
  overtime = tab.bounding_box("14:00–17:00: Overtime +50%")
  track = tab.bounding_box(css(".shift:nth-last-child(2) .track.proposed"))
  expect ((overtime.x - track.x) / track.width - 8.0 / 11.0).abs() < 0.005
  expect (overtime.width / track.width - 3.0 / 11.0).abs() < 0.005
  tab.press("escape")
  expect tab.count(css("dialog")) == 0 and tab.is_focused("Femi Adeyemi")
}

test "a worker whom another tab removes is closed for good" {
  first = open_tab("/")
  first.click("Dev Patel")
  expect first.count(css("dialog")) == 1
  second = open_with_shifts([])
  second.click("Undo")
  expect becomes_true(1s, () => first.is_visible("Dev Patel"))
  expect first.count(css("dialog")) == 0
}

test "every worker's payslips have the totals that the table lists" {
  set_time_limit(120s)
  tab = open_tab("/")
  listed = [1, 3, 4, 5].map(column => column_texts(tab, ".outcomes", column))
  expect listed[0].size == 12
  for row, name in listed[0] {
    tab.click(name)
    expect tab.texts(css(".total b")) == [listed[1][row], listed[2][row]]
    expect tab.texts(css(".verdict span")) == [listed[3][row]]
    tab.click("Close")
  }
}

fn amounts_for_ana(tab: BrowserTab) -> List<Text> {
  for target in ["Who gains or loses", "Ana"] { tab.click(target) }
  amounts = shift_amounts(tab)
  tab.click("Close")
  amounts
}

test "each shift has its pay under both charts, and a difference that's signed and colored" {
  tab = open_with_shifts([
    "Ana, 2027-04-10, 06:00, 14:00, 20",
    "Ana, 2027-04-06, 14:00, 22:00, 20",
    "Ana, 2027-04-07, 08:00, 16:00, 20, 30",
  ])
  for target in ["Who gains or loses", "Ana"] { tab.click(target) }
  expect tab.texts(css(".when b")) == ["Tue 6 Apr", "Wed 7 Apr", "Sat 10 Apr"]
  expect shift_amounts(tab)
    == ["$160.00 $172.00 +$12.00", "$150.00 $150.00 $0.00", "$240.00 $180.00 −$60.00"]
  expect tab.texts(css(".shift .pay"))[..2] == ["Current $160.00", "Proposed $172.00"]
  expect tab.texts(css(".shift .gain")) == ["+$12.00"]
  expect tab.texts(css(".shift .loss")) == ["−$60.00"]
}

test "a shift across midnight and the start of a pay week has one amount for each chart" {
  tab = open_with_shifts(["Ana, 2027-04-11, 22:00, 06:00, 20"])
  expect amounts_for_ana(tab) == ["$220.00 $216.00 −$4.00"]
}

test "the week's overtime belongs to the shifts in which it's worked" {
  lines = [5, 6, 7, 8, 9].map(day => "Ana, 2027-04-0{day}, 07:00, 17:00, 20")
  expect amounts_for_ana(open_with_shifts(lines)) == [
    "$200.00 $200.00 $0.00",
    "$200.00 $200.00 $0.00",
    "$200.00 $200.00 $0.00",
    "$200.00 $220.00 +$20.00",
    "$300.00 $300.00 $0.00",
  ]
}

test "when a longer rest joins two shifts, the day's overtime belongs to the one it's worked in" {
  set_time_limit(120s)
  tab = open_with_shifts(["Ana, 2027-04-06, 14:00, 22:00, 20", "Ana, 2027-04-07, 06:00, 14:00, 20"])
  pay_daily_overtime(tab)
  apart: List<Text> = ["$160.00 $172.00 +$12.00", "$160.00 $160.00 $0.00"]
  expect amounts_for_ana(tab) == apart
  enter(tab, rest_field, "10")
  expect amounts_for_ana(tab) == ["$160.00 $172.00 +$12.00", "$160.00 $290.00 +$130.00"]
  tab.click("Undo")
  expect amounts_for_ana(tab) == apart
}

test "a shift's pay follows its date's tick" {
  tab = open_with_shifts(["Ana, 2027-03-29, 08:00, 16:00, 20"])
  expect amounts_for_ana(tab) == ["$320.00 $320.00 $0.00"]
  tab.click("Mon 29 Mar 2027")
  expect amounts_for_ana(tab) == ["$160.00 $160.00 $0.00"]
}

test "an open dialog follows another tab's changes to the timesheet, a holiday and a chart" {
  set_time_limit(120s)
  editor = open_with_shifts(["Ana, 2027-03-30, 14:00, 22:00, 20", ""])
  reader = open_tab("/")
  reader.click("Ana")
  evening = "$160.00 $172.00 +$12.00"
  expect shift_amounts(reader) == [evening]
  editor.paste("Shifts", "Ana, 2027-03-29, 08:00, 16:00, 30\n")
  expect becomes_true(1s, () => shift_amounts(reader) == ["$480.00 $480.00 $0.00", evening])
  editor.click("Mon 29 Mar 2027")
  expect becomes_true(1s, () => shift_amounts(reader) == ["$240.00 $240.00 $0.00", evening])
  enter(editor, weekly_field, "15")
  expect becomes_true(1s, () => shift_amounts(reader)[1] == "$160.00 $182.00 +$22.00")
}

test "even the largest amounts can be read in full on a phone" {
  set_time_limit(120s)
  tab = open_with_shifts(["Ana, 2027-04-10, 00:00, 24:00, 100000"])
  enter(tab, "Weekend rate", "1000")
  tab.resize(each(320, 390), 740)
  for target in ["Who gains or loses", "Ana"] { tab.click(target) }
  expect shift_amounts(tab) == ["$3,800,000.00 $14,580,000.00 +$10,780,000.00"]
  expect not tab.overflows_horizontally(css("dialog"))
  row = tab.bounding_box(css(".shift"))
  for amount in tab.bounding_boxes(css(".shift .pay b, .shift .change span")) {
    expect row.x <= amount.x and amount.x + amount.width < row.x + row.width + 0.5
    expect amount.height < 24.0
  }
}
