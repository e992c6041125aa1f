// The week as seven rows of half hours, with a chart's bands painted on them.
import ../painter
import ../rules/chart { Cell, Chart }
import ../rules/clock { Weekday, day_names, slots_a_day, slots_text }
import ../rules/premiums { percent_text }
import ../rules/week { WeekKind, blocks_on, shifts_by_slot, uplift_at }
import ../workspace
import ./parts { Stripes, percent }

live crew = shifts_by_slot(workspace.timesheet.workers)
live current = painter.week_kind.picture(workspace.current.chart)
live proposed = painter.week_kind.picture(workspace.proposed.chart)

pub view WeekGrid() {
  <div class="week">
    <div class="ruler" aria-hidden="true">
      for hour in 0..24 by 3 { <span>"{hour.zero_pad(2)}:00"</span> }
    </div>
    <div class="day-names" aria-hidden="true">
      for day in 0..7 { <span>{day_names[day]}</span> }
    </div>
    <div
      class="hours"
      tabindex="0"
      role="application"
      aria-label="The week. Arrow keys move, and Space starts or ends a stroke."
      on.pointerdown={if event.button == 0 { painter.press(cell_under(event), event.id) }}
      on.pointermove={painter.point_at(cell_under(event), event.id)}
      on.pointerup={painter.release(event.id)}
      on.pointercancel={painter.leave()}
      on.pointerleave={painter.stop_pointing()}
      on.keydown={use_key(event)}
      on.blur={painter.leave()}
    >
      for day in 0..7 {
        <div class="day" data-day={day}>
          <Blocks chart={painter.preview} day={day}/>
          <Crew crew={@crew} day={day}/>
        </div>
      }
      <Marquee/>
    </div>
  </div>
  <p class="readout" role="status">{@readout}</p>
  <div class="row key">
    <WeekSwitch/>
    <Legend/>
  </div>
}

view WeekSwitch() {
  <div class="segmented" role="group" aria-label="Week to picture">
    for kind in WeekKind.all key kind {
      <button
        class="small"
        aria-pressed={painter.week_kind == kind}
        on.click={painter.show_week(kind)}
      >
        {kind.label}
      </button>
    }
  </div>
}

// A pointer that has been dragged off the week is taken to be at its edge.
fn cell_under(event: PointerEvent) -> Cell {
  Cell {
    day: (event.y * 7.0 / event.height).floor().to_int_clamped(0, 6),
    slot: (event.x * F64(slots_a_day) / event.width).floor().to_int_clamped(0, slots_a_day - 1),
  }
}

fn use_key(event: KeyEvent) {
  match event.key {
    "ArrowLeft" => painter.step(0, -1)
    "ArrowRight" => painter.step(0, 1)
    "ArrowUp" => painter.step(-1, 0)
    "ArrowDown" => painter.step(1, 0)
    " " | "Enter" => if not event.repeat { painter.start_or_finish() }
    "Escape" => painter.cancel()
    else => return
  }

  event.prevent_default()
}

// Outlines the stroke that's being made, or else the half hour under the cursor.
view Marquee() {
  area = painter.area else return

  <div
    class="marquee"
    style.left="{percent(area.first, slots_a_day)}%"
    style.width="{percent(area.length, slots_a_day)}%"
    style.top="{percent(area.days[0], 7)}%"
    style.height="{percent(area.days.size, 7)}%"
  ></div>
}

live readout = describe_cursor()

fn describe_cursor() -> Text {
  layer = painter.band.premium.label
  area = painter.area else return "Drag to paint {layer} hours. Start on one of them to erase."
  when = "{days_text(area.days)} {slots_text(area.first, area.length)}"
  if painter.is_stroking {
    return "{if area.is_erasing { "Erasing" } else { "Painting" }} {layer}: {when}"
  }

  slot = area.days[0] * slots_a_day + area.first
  pay = painter.chart.terms.explain(painter.preview.bands_at(slot))
  "{when}: {pay}. {@crew[slot].with_noun("shift", "shifts")} at work."
}

// For example, "Tue" or "Tue–Fri".
fn days_text(days: [Weekday]) -> Text {
  (first, last) = (day_names[days[0]], day_names[days[days.size - 1]])
  if first == last { first } else { "{first}–{last}" }
}

view Blocks(chart: Chart, day: Weekday) {
  <div class="blocks">
    for block in blocks_on(chart, day) {
      paid = chart.terms.paid(block.bands)
      <div
        class="block"
        style.left="{percent(block.first, slots_a_day)}%"
        style.width="{percent(block.length, slots_a_day)}%"
      >
        <Stripes earned={block.bands} paid={paid}/>
        <b>"+{percent_text(chart.terms.uplift(paid))}"</b>
        <small>{slots_text(block.first, block.length)}</small>
      </div>
    }
  </div>
}

// A bar under each half hour. Its height is how many shifts are on, and its color is whether the
// proposal pays more or less for it.
view Crew(crew: List<Int>, day: Weekday) {
  busiest = crew.max() else 0

  <div class="crew">
    for slot in day * slots_a_day..(day + 1) * slots_a_day {
      rise = uplift_at(@proposed, slot) - uplift_at(@current, slot)
      <span
        class.gain={rise > 0}
        class.loss={rise < 0}
        style.height="{percent(crew[slot], busiest)}%"
      ></span>
    }
  </div>
}

view Legend() {
  <p class="legend">
    <span><i class="hatched"></i>"Replaced by a higher premium"</span>
    <span><i></i>"Shifts at work"</span>
    <span><i class="gain"></i>"Proposal pays more"</span>
    <span><i class="loss"></i>"Proposal pays less"</span>
  </p>
}
