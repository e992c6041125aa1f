import test_tabs { BrowserTab, css, open_tab }
import ./page_helpers {
  daily_field, enter, overtime_2_after_field, overtime_2_rate_field, rest_field, totals,
  weekly_field,
}

with test_tabs

test "Ctrl+Z after Clear leaves a rate as it was entered" {
  set_time_limit(120s)
  tab = open_tab("/")
  enter(tab, "Night rate", "35")
  for target in ["Paste shifts", "Clear"] { tab.click(target) }
  for _ in 0..3 { tab.press("ctrl+z") }
  tab.click("Shifts")
  expect tab.value("Night rate") == "35"
  tab.paste("Shifts", "Ana, 2027-04-06, 22:00, 06:00, 20")
  expect totals(tab)[1] == "$216.00"
  tab.reload()
  expect totals(tab)[1] == "$216.00"
}

test "Ctrl+Z in Search leaves a rate as it was entered" {
  set_time_limit(120s)
  tab = open_tab("/")
  enter(tab, "Night rate", "35")
  tab.press_in("Search", "ctrl+z")
  expect tab.value("Night rate") == "35" and tab.is_focused("Search")
}

test "Ctrl+Z after the sample is removed, or a file is opened, leaves a threshold as it was entered" {
  set_time_limit(120s)
  tab = open_tab("/")
  enter(tab, weekly_field, "35")
  tab.click("Paste shifts")
  if each(false, true) {
    tab.click("Remove them")
  } else {
    tab.add_file("week.csv", "text/csv", "Ana,2027-04-06,22:00,06:00,20".bytes)
    tab.drop_files(css(".drop-zone"), ["week.csv"])
  }

  tab.press("ctrl+z")
  expect tab.value(weekly_field) == "35"
}

test "Ctrl+Z takes back a letter in the timesheet, and one too many does nothing" {
  set_time_limit(120s)
  tab = open_tab("/")
  enter(tab, "Night rate", "35")
  for target in ["Paste shifts", "Clear"] { tab.click(target) }
  tab.press("x")
  expect tab.value("Shifts") == "x"
  for _ in 0..2 { tab.press("ctrl+z") }
  expect (tab.value("Shifts"), tab.value("Night rate")) == ("", "35")
  tab.press("ctrl+shift+z")
  expect tab.value("Shifts") == "x"
}

const settings: List<Text> = [
  "Night rate",
  "Weekend rate",
  "Holiday rate",
  "Overtime rate",
  overtime_2_rate_field,
  weekly_field,
  daily_field,
  rest_field,
  overtime_2_after_field,
]

const text_fields = "textarea, input:not([type=checkbox], [type=file])"

// Presses a key in one field, and expects another to keep its text and not to get the focus.
fn expect_no_reach(tab: BrowserTab, pressed: Str, key: Str, other: Str) {
  before = tab.value(other)
  tab.press_in(pressed, key)
  expect tab.value(other) == before and tab.is_focused(pressed)
}

test "undo and redo keys in any field never change any other" {
  set_time_limit(5m)
  (report, own_field) = each(
    ("Who gains or loses", "Search"),
    ("Sharp shifts", "Least change in pay"),
    ("Timesheet", "Shifts"),
  )
  tab = open_tab("/")
  tab.click(report)

  // A field that's added to the page has to be added here.
  fields = settings + [own_field]
  expect tab.count(css(text_fields)) == fields.size

  for place, edited in fields {
    for pressed in [fields[(place + 1) % fields.size], own_field].filter(it => it != edited) {
      tab.press_in(edited, "ctrl+a")
      tab.press("7")
      expect_no_reach(tab, pressed, "ctrl+z", edited)

      // This leaves a step to redo.
      tab.press_in(edited, "ctrl+a")
      for key in ["9", "ctrl+z"] { tab.press(key) }
      expect tab.value(edited) == "7"
      for key in ["ctrl+y", "ctrl+shift+z"] { expect_no_reach(tab, pressed, key, edited) }
    }
  }

  tab.reload()
  expect settings.all(field => tab.value(field) == "7")
}

test "typing in the timesheet is still undone after a setting has been entered" {
  set_time_limit(120s)
  tab = open_tab("/")
  for target in ["Paste shifts", "Clear"] { tab.click(target) }
  tab.press("x")
  enter(tab, "Night rate", "35")
  enter(tab, weekly_field, "36")
  tab.press_in("Shifts", "ctrl+z")
  expect ["Shifts", "Night rate", weekly_field].map(field => tab.value(field)) == ["", "35", "36"]
}

test "once the timesheet has been replaced, the keys undo only what's been typed since" {
  set_time_limit(120s)
  tab = open_tab("/")
  tab.click("Paste shifts")
  replacer = each("Clear", "Remove them", "Undo")
  if replacer != "Remove them" {
    for key in ["ctrl+a", "backspace"] { tab.press(key) }
  }

  tab.paste("Shifts", "Ana,2027-04-06,8:00,9:00,20\nBo,2027-04-06,8:00,9:00,20")
  for key in ["x", "ctrl+z"] { tab.press(key) }
  tab.press("y")
  tab.click(replacer)
  replaced = tab.value("Shifts")
  for key in ["ctrl+y", "ctrl+z", "ctrl+z", "ctrl+z", "ctrl+y", "ctrl+y", "ctrl+y"] {
    tab.press_in("Shifts", key)
    expect tab.value("Shifts") == replaced
  }

  for key in ["z", "ctrl+z", "ctrl+z", "ctrl+z"] { tab.press(key) }
  expect tab.value("Shifts") == replaced

  // Typing that happens to end at the same text can still be undone.
  for key in ["ctrl+a", "z", "ctrl+a"] { tab.press(key) }
  if replaced.is_empty() { tab.press("backspace") } else { tab.paste("Shifts", replaced) }
  tab.press("ctrl+z")
  expect tab.value("Shifts") == "z"
}
