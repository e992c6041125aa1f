// The page's state: the plan, which is kept in the browser, and all that follows from it.
import storage
import extra/undo
import ./rules/chart { Chart }
import ./rules/comparison { compare }
import ./rules/plan { Plan, Side }
import ./rules/sample { has_sample_shifts, sample_plan }
import ./rules/timesheet { read_timesheet }

var history = undo.History<Plan>.new(max_steps: 200)
var is_typing = false

// Undoing past another tab's change would erase its work.
live saved = storage.slot("plan", sample_plan(), on.outside_change: forget_history())

pub live plan = @saved.value
pub live is_save_unreadable = @saved.is_unreadable
pub live can_undo = @history.can_undo()
pub live can_redo = @history.can_redo()

// Each part of the plan is a value of its own, so that painting doesn't read the timesheet again.
pub live timesheet_text = @plan.timesheet
pub live date_order = @plan.date_order
pub live current = @plan.rules(:current)
pub live proposed = @plan.rules(:proposed)

pub live timesheet = read_timesheet(@timesheet_text, @date_order)
pub live has_sample = has_sample_shifts(@timesheet_text)
pub live weeks = @timesheet.weeks()
pub live comparison = compare(@current, @proposed, @timesheet.workers)

fn forget_history() {
  @history.clear()
  stop_typing()
}

fn save(next: Plan) {
  stop_typing()
  if next != @plan { @saved.set(next) }
}

// Makes a change that can be undone.
pub fn change(make_change: fn(edit Plan)) {
  var next = copy @plan
  @history.change(edit next, make_change)
  save(next)
}

pub fn undo_change() {
  var next = copy @plan
  if @history.undo(edit next) { save(next) }
}

pub fn redo_change() {
  var next = copy @plan
  if @history.redo(edit next) { save(next) }
}

pub fn change_chart(side: Side, make_change: fn(edit Chart)) {
  change(it => make_change(edit it.chart(side)))
}

pub fn set_holiday_week(week: Int, has_holiday: Bool) {
  change(it => {
    it.holiday_weeks.retain(other => other != week)
    if has_holiday { it.holiday_weeks.push(week) }
  })
}

// A run of typing is one step to undo.
pub fn type_timesheet(text: Str) {
  if not @is_typing { @history.record(@plan) }
  @is_typing = true
  @saved.set(Plan { ..@plan, timesheet: text })
}

pub fn stop_typing() { @is_typing = false }
