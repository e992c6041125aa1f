// The page's state: the plan, which is kept in the browser, and all that follows from it.
import storage
import extra/undo
import widgets/toasts
import ./rules/chart { Chart }
import ./rules/comparison { compare }
import ./rules/plan { Plan, Side }
import ./rules/sample { has_sample_shifts, sample_plan }
import ./rules/timesheet { read_timesheet }

var history = undo.History<Plan>.new(max_steps: 200)
var is_typing = false

// Undoing past another tab's change would erase its work.
live saved = storage.slot("plan", sample_plan(), on.outside_change: forget_history())

pub live plan = @saved.value
pub live is_save_unreadable = @saved.is_unreadable
pub live can_undo = @history.can_undo()
pub live can_redo = @history.can_redo()

// Each part of the plan is a value of its own, so that painting doesn't read the timesheet again.
pub live timesheet_text = @plan.timesheet
pub live date_order = @plan.date_order
pub live current = @plan.rules(:current)
pub live proposed = @plan.rules(:proposed)

pub live timesheet = read_timesheet(@timesheet_text, @date_order)
pub live has_sample = has_sample_shifts(@timesheet_text)
pub live weeks = @timesheet.weeks()
pub live comparison = compare(@current, @proposed, @timesheet.workers)

fn forget_history() {
  @history.clear()
  stop_typing()
}

// Every save is a change to the newest plan. That isn't the one on show if the browser had frozen
// this tab while another was used. Returns the plan that was changed.
fn save(make_change: pure fn(edit Plan)) -> Plan {
  shown = copy @plan
  before = @saved.change(it => {
    newest = copy it
    make_change(edit it)
    newest
  })

  if before != shown {
    forget_history()
    toasts.show(
      "Another tab had changed the plan. This one has caught up, so check your last change."
    )
  }

  before
}

// Makes a change that can be undone, and returns whether it made any difference.
pub fn change(make_change: pure fn(edit Plan)) -> ignorable Bool {
  stop_typing()
  before = save(make_change)
  if @plan == before { return false }
  @history.record(before)
  true
}

pub fn undo_change() {
  var next = copy @plan
  if @history.undo(edit next) { restore(next) }
}

pub fn redo_change() {
  var next = copy @plan
  if @history.redo(edit next) { restore(next) }
}

// A step from the history is a whole plan, so it may only replace the one that it was a step from.
fn restore(step: Plan) {
  stop_typing()
  shown = copy @plan
  _ = save(it => if it == shown { it = step })
}

pub fn change_chart(side: Side, make_change: pure fn(edit Chart)) {
  change(it => make_change(edit it.chart(side)))
}

pub fn set_holiday(day: Int, is_ticked: Bool) { change(it => it.set_holiday(day, is_ticked)) }

// A run of typing is one step to undo. The text is an edit of the timesheet on show, and so can't
// replace any other.
pub fn type_timesheet(text: Str) {
  shown = copy @timesheet_text
  before = save(it => if it.timesheet == shown { it.timesheet = text })
  if @plan == before { return }
  if not @is_typing { @history.record(before) }
  @is_typing = true
}

pub fn stop_typing() { @is_typing = false }
