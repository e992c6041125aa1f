import ./cells { DateOrder }
import ./clock { day_text, span_text }
import ./timesheet { read_timesheet }

// Each shift that's read, with its paid minutes and its rate, as in
// "Ana Mon 29 Mar 06:00–14:00 480 20.00".
pub fn described(text: Str, order: DateOrder? = none) -> List<Text> {
  read_timesheet(text, order).workers.flat_map(worker => worker.rota.shifts.map(shift => {
    when = "{day_text(shift.start)} {span_text(shift.start, shift.end)}"
    "{worker.name} {when} {shift.paid_minutes()} {shift.wage}"
  }))
}

// Each line that's left out, as in "3: The rate is missing."
pub fn problems(text: Str) -> List<Text> {
  read_timesheet(text, none).problems.map(problem => "{problem.line}: {problem.message}")
}

pub fn lines_left_out(text: Str) -> List<Int> {
  read_timesheet(text, none).problems.map(problem => problem.line)
}
