// The week as seven rows of half hours, with a chart's bands painted on them.
import ../painter
import ../rules/chart { Chart }
import ../rules/clock { Weekday, day_names, minutes_a_slot, slots_a_day, span_text }
import ../rules/premiums { percent_text }
import ../rules/week { blocks_on, shifts_by_slot, uplift_at }
import ../workspace
import ./parts { Stripes, percent }

pub view WeekGrid() {
  live crew = shifts_by_slot(workspace.timesheet.workers)

  <div class="week">
    <div class="ruler" aria-hidden="true">
      for hour in 0..24 by 3 { <span>"{hour.zero_pad(2)}:00"</span> }
    </div>
    <div class="day-names" aria-hidden="true">
      for day in 0..7 { <span>{day_names[day]}</span> }
    </div>
    <div class="hours">
      for day in 0..7 {
        <div class="day" data-day={day}>
          <Blocks chart={painter.chart} day={day}/>
          <Crew crew={@crew} day={day}/>
        </div>
      }
    </div>
  </div>
  <Legend/>
}

view Blocks(chart: Chart, day: Weekday) {
  <div class="blocks">
    for block in blocks_on(chart, day) {
      paid = chart.terms.paid(block.bands)
      <div
        class="block"
        style.left="{percent(block.first, slots_a_day)}%"
        style.width="{percent(block.length, slots_a_day)}%"
      >
        <Stripes earned={block.bands} paid={paid}/>
        <b>"+{percent_text(chart.terms.uplift(paid))}"</b>
        <small>
          {span_text(block.first * minutes_a_slot, (block.first + block.length) * minutes_a_slot)}
        </small>
      </div>
    }
  </div>
}

// A bar under each half hour. Its height is how many shifts are on, and its color is whether the
// proposal pays more or less for it.
view Crew(crew: List<Int>, day: Weekday) {
  busiest = crew.max() else 0

  <div class="crew">
    for slot in day * slots_a_day..(day + 1) * slots_a_day {
      rise = uplift_at(workspace.proposed.chart, slot) - uplift_at(workspace.current.chart, slot)
      <span
        class.gain={rise > 0}
        class.loss={rise < 0}
        style.height="{percent(crew[slot], busiest)}%"
      ></span>
    }
  </div>
}

view Legend() {
  <p class="legend">
    <span><i class="hatched"></i>"Replaced by a higher premium"</span>
    <span><i></i>"Shifts at work"</span>
    <span><i class="gain"></i>"Proposal pays more"</span>
    <span><i class="loss"></i>"Proposal pays less"</span>
  </p>
}
