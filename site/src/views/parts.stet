// Small pieces that several views draw.
import ../results
import ../rules/clock { minutes_a_slot, slots_a_day, time_text }
import ../rules/money { Money, change_text }
import ../rules/premiums { Premiums }

// A difference in pay, with its sign and its color.
pub view Difference(amount: Money) {
  <span class="signed" class.gain={amount > 0} class.loss={amount < 0}>{change_text(amount)}</span>
}

// How far `part` is through `whole`, for a width or a position in CSS.
pub fn percent(part: Int, whole: Int) -> F64 {
  if whole == 0 { 0.0 } else { F64(part) * 100.0 / F64(whole) }
}

// Fills its parent with a stripe for each premium that was earned. One that isn't paid is hatched.
pub view Stripes(earned: Premiums, paid: Premiums) {
  <span class="stripes">
    for premium in earned.list() key premium {
      <span class="stripe premium-{premium.name}" class.replaced={not paid.has(premium)}></span>
    }
  </span>
}

// Opens a worker's payslips. In a table, it takes a click anywhere on its row.
pub view WorkerButton(name: Str) {
  <button class="link row-link" on.click={results.open_worker(name)}>{name}</button>
}

// The options of a list whose value is a DaySlot.
pub view HalfHourOptions() {
  for slot in 0..slots_a_day {
    <option value={slot}>{time_text(slot * minutes_a_slot)}</option>
  }
}
