// Paints hours that are chosen from lists. That's exact on a small screen, and can cross midnight.
import icons { Icon }
import widgets/menus { Popover, close_popover }
import ../painter
import ../rules/chart { Stroke }
import ../rules/clock { DaySlot, day_names, every_day, slots_a_day }
import ./parts { HalfHourOptions }

pub view HoursButton() {
  <Popover popup_label="Set hours" class="ghost end">
    view label() { <Icon name={icons.clock}/>"Set hours" }
    <HoursForm/>
  </Popover>
}

view HoursForm() {
  var is_chosen = [true, true, true, true, true, false, false]
  var from: DaySlot = 44
  var to: DaySlot = 12
  live days = every_day.filter(day => @is_chosen[day])

  // Equal times make a whole day.
  live length = if @to > @from { @to - @from } else { @to + slots_a_day - @from }

  fn apply(is_erasing: Bool) {
    stroke = Stroke { band: painter.band, days: @days, first: @from, length: @length, is_erasing }
    painter.change_chart(it => it.paint(stroke))
    painter.reveal_layer()
    close_popover()
  }

  <form class="stack" on.submit={apply(false)}>
    <strong>"{painter.band.premium.label} hours on the {painter.side.name} chart"</strong>
    <div class="days" role="group" aria-label="Days that they start on">
      for day in every_day {
        <label><input type="checkbox" checked={edit @is_chosen[day]}/>{day_names[day]}</label>
      }
    </div>
    <div class="times">
      <TimeChoice label="From" slot={edit @from}/>
      <TimeChoice label="To" slot={edit @to}/>
    </div>
    <small class="muted">
      if @from + @length > slots_a_day {
        "These hours run on into the next day."
      } else {
        "These hours end on the day that they start."
      }
    </small>
    <div class="row">
      <button class="primary" disabled={@days.is_empty()}>"Paint"</button>
      <button type="button" disabled={@days.is_empty()} on.click={apply(true)}>"Erase"</button>
    </div>
  </form>
}

view TimeChoice(label: Str, edit slot: DaySlot) {
  <label>
    {label}
    <select aria-label={label} value={edit @slot}>
      <HalfHourOptions/>
    </select>
  </label>
}
