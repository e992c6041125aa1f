import test_tabs { BrowserTab, css, open_tab }
import ./page_helpers {
  daily_field, enter, open_saved, overtime_2_after_field, overtime_2_rate_field, rest_field,
  sample_totals, totals, weekly_field,
}

with test_tabs

test "changes are undone and redone one at a time, by button or by key" {
  tab = open_tab("/")
  expect tab.is_disabled("Undo") and tab.is_disabled("Redo")
  enter(tab, "Night rate", "40")
  after_rate = totals(tab)
  tab.click("Night & Weekend: Add")
  tab.click("Night & Weekend: Add")
  tab.press("ctrl+z")
  expect totals(tab) == after_rate
  tab.click("Undo")
  expect totals(tab) == sample_totals and tab.value("Night rate") == "30"
  expect tab.is_disabled("Undo")
  tab.click("Redo")
  expect totals(tab) == after_rate and after_rate != sample_totals
}

test "with the focus on a tick, Ctrl+Z undoes the tick and then the rate before it" {
  tab = open_tab("/")
  monday = "Mon 5 Apr 2027"
  enter(tab, "Night rate", "35")
  tab.click(monday)
  expect tab.is_checked(monday) and tab.is_focused(monday)
  tab.press("ctrl+z")
  expect not tab.is_checked(monday) and tab.value("Night rate") == "35"
  tab.press("ctrl+z")
  expect tab.value("Night rate") == "30" and totals(tab) == sample_totals
}

test "the plan is still there after a reload" {
  tab = open_tab("/")
  enter(tab, "Night rate", "40")
  changed = totals(tab)
  tab.reload()
  expect tab.value("Night rate") == "40" and totals(tab) == changed
}

test "two tabs share the plan, and neither can undo the other's work" {
  (first, second) = (open_tab("/"), open_tab("/"))
  enter(first, "Night rate", "40")
  enter(second, "Weekend rate", "45")
  expect (second.value("Night rate"), first.value("Weekend rate")) == ("40", "45")
  expect totals(first) == totals(second)
  expect first.is_disabled("Undo") and second.is_enabled("Undo")
}

// Edits what's saved as another tab would while this one is frozen, and so doesn't hear of it.
fn change_unheard(tab: BrowserTab, from: Str, to: Str) {
  stored = tab.stored(:local, "plan") else panic("the plan has been saved")
  expect stored.contains(from)
  tab.store(:local, "plan", stored.replace(from, to), is_heard: false)
}

test "a tab that slept through another's change doesn't erase it" {
  tab = open_tab("/")
  enter(tab, "Night rate", "12.34")
  change_unheard(tab, "12.34", "43.21")
  enter(tab, "Weekend rate", "45")
  tab.reload()
  expect (tab.value("Night rate"), tab.value("Weekend rate")) == ("43.21", "45")
}

// Each way that the page has of changing a part of the plan.
const ways_to_change: List<List<Text>> = [
  ["Undo"],
  ["Redo"],
  ["Night & Holiday: Highest"],
  ["Mon 5 Apr 2027"],
  ["Set hours", "Erase"],
  ["What each change costs", "Drop Night hours"],
  ["Start over", "Copy the current chart to the proposal"],
  ["Start over", "Make the proposal the current chart"],
  ["Start over", "Wipe the paint off the proposed chart"],
]

test "no kind of change in a tab that slept, nor undoing it, erases another tab's work" {
  set_time_limit(5m)
  tab = open_tab("/")
  for rate in ["40", "41"] { enter(tab, "Night rate", rate) }
  tab.click("Undo")
  change_unheard(tab, "Lena Novak", "Lena Horvat")
  for target in each(ways_to_change) { tab.click(target) }
  expect tab.stored(:local, "plan")?.contains("Lena Horvat") == true
  while tab.is_enabled("Undo") { tab.click("Undo") }
  expect tab.stored(:local, "plan")?.contains("Lena Horvat") == true
}

test "if a tab that slept goes back to the sample, Undo brings back the change that it missed" {
  tab = open_tab("/")
  enter(tab, "Night rate", "12.34")
  change_unheard(tab, "12.34", "43.21")
  for target in ["Start over", "Go back to the sample factory", "Undo"] { tab.click(target) }
  expect tab.value("Night rate") == "43.21"
}

test "typing in a tab that slept is kept, unless another tab has since changed the timesheet" {
  set_time_limit(120s)
  tab = open_tab("/")
  enter(tab, "Night rate", "12.34")
  tab.click("Paste shifts")
  (from, to, is_kept) = each(("12.34", "43.21", true), ("Lena Novak", "Lena Horvat", false))
  change_unheard(tab, from, to)
  tab.paste("Shifts", "Zed")
  stored = tab.stored(:local, "plan") else panic("the plan has been saved")
  expect stored.contains(to) and stored.contains("Zed") == is_kept
  expect tab.value("Shifts").contains("Zed") == is_kept
  expect tab.has_text(css(".toast"), "Another tab had changed the plan")
}

test "the page goes on working when nothing can be saved" {
  tab = open_tab("/")
  tab.set_storage_full(true)
  enter(tab, "Night rate", "40")
  enter(tab, "Weekend rate", "45")
  tab.click("Current chart")
  tab.click("Proposed chart")
  expect (tab.value("Night rate"), tab.value("Weekend rate")) == ("40", "45")

  // The older plan that's still saved isn't taken for another tab's change.
  tab.set_storage_full(false)
  enter(tab, "Holiday rate", "90")
  for _ in 0..2 { tab.click("Undo") }
  tab.reload()
  expect (tab.value("Night rate"), tab.value("Weekend rate")) == ("40", "50")
}

test "a damaged save gives way to the sample, and the page says so" {
  tab = open_saved(`{"current": 1}`)
  expect tab.has_text(css(".alert"), "couldn't be read")
  expect totals(tab) == sample_totals
}

test "a save whose rate or hours are out of range gives way to the sample" {
  set_time_limit(120s)
  tab = open_tab("/")
  (field, too_high) = each(
    ("Night rate", "1000.01"),
    (weekly_field, "168.01"),
    (rest_field, "12.01"),
    (daily_field, "24.01"),
    (overtime_2_rate_field, "1000.01"),
    (overtime_2_after_field, "24.01"),
  )
  enter(tab, field, "11.34")
  stored = tab.stored(:local, "plan") else panic("the plan has been saved")
  tab.store(:local, "plan", stored.replace("11.34", too_high))
  tab.reload()
  expect tab.has_text(css(".alert"), "couldn't be read")
  expect totals(tab) == sample_totals
}

test "each way of starting over does what it says, and can be undone" {
  tab = open_tab("/")
  (choice, expected) = each(
    ("Copy the current chart to the proposal", "$12,340.65"),
    ("Make the proposal the current chart", "$12,351.39"),
  )
  tab.click("Start over")
  tab.click(choice)
  expect totals(tab) == [expected, expected]
  expect tab.texts(css(".summary .figure"))[2..] == ["0 of 12", "0 of 12"]
  tab.click("Undo")
  expect totals(tab) == sample_totals
}

test "wiping a chart leaves the other, and the sample can be brought back" {
  tab = open_tab("/")
  tab.click("Start over")
  tab.click("Wipe the paint off the proposed chart")
  expect tab.count(css(".block")) == 0 and totals(tab)[0] == sample_totals[0]
  tab.click("Start over")
  tab.click("Go back to the sample factory")
  expect totals(tab) == sample_totals
}
