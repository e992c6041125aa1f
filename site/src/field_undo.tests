import test_tabs { css, open_tab }
import ./page_helpers { enter, totals }

with test_tabs

const weekly = "Overtime after, in hours a week"

test "Ctrl+Z after Clear leaves a rate as it was entered" {
  set_time_limit(120s)
  tab = open_tab("/")
  enter(tab, "Night rate", "35")
  for target in ["Paste shifts", "Clear"] { tab.click(target) }
  for _ in 0..3 { tab.press("ctrl+z") }
  tab.click("Shifts")
  expect tab.value("Night rate") == "35"
  tab.paste("Shifts", "Ana, 2027-04-06, 22:00, 06:00, 20")
  expect totals(tab)[1] == "$216.00"
  tab.reload()
  expect totals(tab)[1] == "$216.00"
}

test "so does Ctrl+Z in Search" {
  set_time_limit(120s)
  tab = open_tab("/")
  enter(tab, "Night rate", "35")
  tab.press_in("Search", "ctrl+z")
  expect tab.value("Night rate") == "35" and tab.is_focused("Search")
}

test "Ctrl+Z after the sample is removed, or a file is opened, leaves a threshold" {
  set_time_limit(120s)
  tab = open_tab("/")
  enter(tab, weekly, "35")
  tab.click("Paste shifts")
  if each(false, true) {
    tab.click("Remove them")
  } else {
    tab.add_file("week.csv", "text/csv", "Ana,2027-04-06,22:00,06:00,20".bytes)
    tab.drop_files(css(".drop-zone"), ["week.csv"])
  }

  tab.press("ctrl+z")
  expect tab.value(weekly) == "35"
}

test "Ctrl+Z takes back a letter in the timesheet, and one too many does nothing" {
  set_time_limit(120s)
  tab = open_tab("/")
  enter(tab, "Night rate", "35")
  for target in ["Paste shifts", "Clear"] { tab.click(target) }
  tab.press("x")
  expect tab.value("Shifts") == "x"
  for _ in 0..2 { tab.press("ctrl+z") }
  expect (tab.value("Shifts"), tab.value("Night rate")) == ("", "35")
  tab.press("ctrl+shift+z")
  expect tab.value("Shifts") == "x"
}
