// Where shifts are pasted, with what's wrong with any of them.
import icons { Icon }
import uploads
import extra/code_view { CodeField, Mark }
import widgets/toasts
import ../field_undo { forget_steps_of }
import ../results
import ../rules/cells { DateOrder }
import ../rules/clock { length_text }
import ../rules/notices { long_shifts, longest_likely_hours, notices }
import ../rules/sample { without_sample_shifts }
import ../rules/timesheet { Problem }
import ../workspace

// A wrong file can have thousands of problems, and the first few say enough.
const most_problems_listed = 20

pub view TimesheetEditor() {
  <div class="timesheet">
    if workspace.has_sample { <SampleNotice/> }
    <uploads.DropZone class="entry" on.files={open_file(value)}>
      <TimesheetField/>
    </uploads.DropZone>
    <div class="stack">
      <div class="row">
        <uploads.FileButton accept=".csv,.tsv,.txt" multiple={false} on.files={open_file(value)}>
          <Icon name={icons.upload}/>"Open a CSV file"
        </uploads.FileButton>
        <button disabled={workspace.timesheet_text.is_empty()} on.click={clear()}>"Clear"</button>
      </div>
      if workspace.timesheet.needs_date_order { <DateOrderChoice/> }
      <Reading/>
      <LongShifts/>
      <Guide/>
    </div>
  </div>
}

// Shifts that are pasted under the sample's would otherwise be added up with them unnoticed.
view SampleNotice() {
  fn remove_sample() {
    workspace.change(it => it.timesheet = without_sample_shifts(it.timesheet))
    Window.focus("timesheet")
  }

  <p class="alert notice sample">
    <span>"The timesheet has the sample factory's made-up shifts in it."</span>
    <button class="link" on.click={remove_sample()}>"Remove them"</button>
  </p>
}

view TimesheetField() {
  var text = workspace.timesheet_text
  live marks = mark_lines(workspace.timesheet_text, workspace.timesheet.problems)

  // Undo, a file or another tab can change the timesheet from outside the field.
  task follow_plan {
    restart on workspace.timesheet_text

    if @text == workspace.timesheet_text { return }
    @text = workspace.timesheet_text
    forget_steps_of("timesheet")
  }

  <CodeField
    id="timesheet"
    aria-label="Shifts"
    placeholder="Ana Silva, 2027-03-29, 22:00, 06:00, 24.50, 30"
    indent={"\t"}
    marks={@marks}
    value={edit @text}
    on.input={workspace.type_timesheet(@text)}
    on.blur={workspace.stop_typing()}
  />
}

fn mark_lines(text: Str, problems: [Problem]) -> List<Mark> {
  lines = text.lines()
  problems.map(it => Mark { line: it.line, start: 0, end: lines[it.line - 1].size })
}

expect mark_lines("a\n\nbad", [Problem { line: 3, message: "" }])
  == [Mark { line: 3, start: 0, end: 3 }]

fn clear() {
  workspace.change(it => it.timesheet = "")
  Window.focus("timesheet")
}

// Files aren't joined, since one with no heading would be read under the other's.
action open_file(files: List<File>) {
  queue if running

  if files.size > 1 {
    return toasts.show(
      "Drop one file at a time. To add more shifts, paste their rows.",
      kind: :error,
    )
  }

  file = files.first() else return
  text = await Files.read_text(file) else return toasts.show(
    "That file isn't UTF-8 text. Save it as “CSV UTF-8”, or paste its rows.",
    kind: :error,
  )

  workspace.change(it => it.timesheet = text.replace("\r\n", "\n").replace("\r", "\n"))
  toasts.show("“{Files.name(file)}” has replaced the timesheet. Undo takes this back.")
}

view DateOrderChoice() {
  <div class="row">
    "Dates like 03/04/2027 have the"
    <div class="segmented">
      for order in DateOrder.all key order {
        <button
          aria-pressed={workspace.date_order == order}
          on.click={workspace.change(it => it.date_order = order)}
        >
          {order.label}
        </button>
      }
    </div>
  </div>
}

view Reading() {
  sheet = workspace.timesheet
  unlisted = sheet.problems.size - most_problems_listed

  <p class="reading" role="status">
    "Read {sheet.shift_count().with_noun("shift", "shifts")} for {sheet.workers.size.with_noun("worker", "workers")}."
    if not sheet.unused_columns.is_empty() {
      " These columns aren't used: {sheet.unused_columns.join(", ")}."
    }
  </p>
  if sheet.problems.is_empty() { return }
  <ul class="problems">
    for problem in sheet.problems[..min(sheet.problems.size, most_problems_listed)] {
      <li><b>"Line {problem.line}: "</b>{problem.message}</li>
    }
    if unlisted > 0 { <li>"And {unlisted} more."</li> }
  </ul>
}

view LongShifts() {
  live shifts = long_shifts(workspace.timesheet)

  if @shifts.is_empty() { return }

  <div class="long-shifts">
    <p id="long-shifts">
      "These last over {longest_likely_hours} hours, and are priced as written. Check their times."
    </p>
    <ul tabindex="0" aria-labelledby="long-shifts">
      for shift in @shifts {
        <li><b>"Line {shift.line}: "</b>{length_text(shift.end - shift.start)}</li>
      }
    </ul>
  </div>
}

view Guide() {
  <ul class="guide">
    <li>
      "Each line is a shift: "
      <b>"worker, date, start, end, hourly rate, unpaid break in minutes"</b>
      ". Rows from a spreadsheet paste as they are."
    </li>
    <li>"With a heading, the columns can be in any order."</li>
    <li>"An end that's before the start is on the next day."</li>
    <li>"A break is taken from the middle of its shift. To put it elsewhere, write two lines."</li>
    <li>
      "A blank rate is the one on that worker's last line above, unless that line is left out."
    </li>
    <li>"The timesheet is kept in this browser, and isn't sent anywhere."</li>
  </ul>
}

// These go beside the totals, since each is a reason to doubt them.
pub view Notices() {
  for place, notice in notices(workspace.timesheet) key place {
    <p class="alert warning notice">
      <span>{notice.text()}</span>
      <button class="link" on.click={results.edit_timesheet()}>
        match notice {
          :left_out(_) => "See why"
          :long_shifts(_) => "See which"
          :unused_columns(_) => "See the timesheet"
        }
      </button>
    </p>
  }
}
