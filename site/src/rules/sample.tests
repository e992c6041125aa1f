import ./clock { week_text }
import ./timesheet { read_timesheet }

test "the sample reads cleanly, and its holiday is in its first week" {
  sheet = read_timesheet(sample_plan().timesheet, none)
  expect sheet.problems == [] and sheet.workers.size == 12
  expect sheet.weeks().map(week_text) == ["Mon 29 Mar 2027", "Mon 5 Apr 2027"]
  expect sample_plan().holiday_weeks == sheet.weeks()[..1]
}
