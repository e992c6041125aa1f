// One worker's two payslips, and the shifts and slices that they were made from.
import icons { Icon }
import widgets/dialog
import ../results
import ../rules/clock { day_text, length_text, span_text }
import ../rules/comparison { compare_shifts }
import ../rules/money { money_text }
import ../rules/payslip { payslip }
import ../rules/plan { Side }
import ../rules/premiums { Premiums, Terms, percent_text }
import ../rules/rota { Rota }
import ../rules/slices { Slice, slice }
import ../rules/timesheet { Worker }
import ../workspace
import ./parts { Difference, Stripes, percent }
import ./payslip_table { PayslipTable }

pub view WorkerDialog(worker: Worker) {
  live current_slices = slice(workspace.current, worker.rota)
  live proposed_slices = slice(workspace.proposed, worker.rota)
  live current = payslip(workspace.current, worker.rota)
  live proposed = payslip(workspace.proposed, worker.rota)

  <dialog.Dialog class="worker" aria-label={worker.name} on.close={results.close_worker()}>
    <div class="heading">
      <h2>{worker.name}</h2>
      <p class="verdict">
        <Difference amount={@proposed.total - @current.total}/>
        " under the proposal, for {length_text(worker.rota.paid_minutes())}"
      </p>
      <button class="ghost icon end" aria-label="Close" on.click={results.close_worker()}>
        <Icon name={icons.x}/>
      </button>
    </div>
    <div class="payslips">
      <PayslipTable side={:current} chart={workspace.current.chart} slip={@current}/>
      <PayslipTable side={:proposed} chart={workspace.proposed.chart} slip={@proposed}/>
    </div>
    <SlicedShifts rota={worker.rota} current={@current_slices} proposed={@proposed_slices}/>
  </dialog.Dialog>
}

view SlicedShifts(rota: Rota, current: List<Slice>, proposed: List<Slice>) {
  var chosen: (Side, Int)? = none
  live longest = rota.shifts.map(shift => shift.end - shift.start).max() else 0
  live outcomes = compare_shifts(workspace.current, workspace.proposed, rota)

  <h3>"Shifts, slice by slice"</h3>
  <p class="muted">
    "Gaps are unpaid breaks, and hatching is a premium that's replaced. Choose a slice for its price. "
    "The shifts add up to the payslips, so rounding can move a cent from one shift to another."
  </p>
  for outcome in @outcomes key outcome.shift.line {
    shift = outcome.shift
    <div class="shift">
      <header>
        <p class="when"><b>{day_text(shift.start)}</b>" {span_text(shift.start, shift.end)}"</p>
        <p class="change"><small>"Difference "</small><Difference amount={outcome.difference}/></p>
      </header>
      for side in Side.all key side {
        terms = workspace.plan.chart(side).terms
        slices =
          (if side == :current { current } else { proposed }).filter(it => it.line == shift.line)
        pay = if side == :current { outcome.current } else { outcome.proposed }
        <p class="pay"><small>"{side.label} "</small><b>{money_text(pay)}</b></p>
        <div class="track {side.name}">
          for piece in slices {
            <SliceButton
              piece={piece}
              terms={terms}
              left={percent(piece.start - shift.start, @longest)}
              width={percent(piece.minutes(), @longest)}
              is_chosen={@chosen == (side, piece.start)}
              on.choose={@chosen = (side, piece.start)}
            />
          }
        </div>
        if slices.first_where(it => @chosen == (side, it.start)) is some(piece) {
          <p class="working" role="status">{working(terms, piece)}</p>
        }
      }
    </div>
  }
}

view SliceButton(piece: Slice, terms: Terms, left: F64, width: F64, is_chosen: Bool, on.choose) {
  paid = terms.paid(piece.earned)
  times = span_text(piece.start, piece.end)

  <button
    class="plain slice"
    style.left="{left}%"
    style.width="{width}%"
    aria-label="{times}: {terms.explain(piece.earned)}"
    aria-pressed={is_chosen}
    on.click={on.choose()}
  >
    <Stripes earned={piece.earned} paid={paid}/>
    <b>
      if paid == Premiums {} { "Plain" } else { "+{percent_text(terms.uplift(paid))}" }
    </b>
    <span class="times">{times}</span>
  </button>
}

// A slice's price is shown finer than cents, since only the payslip's line is rounded.
fn working(terms: Terms, piece: Slice) -> Text {
  factor = 1.0 + F64(terms.uplift(terms.paid(piece.earned)).units) / 10_000.0
  worth = F64(piece.minutes()) / 60.0 * F64(piece.wage.units) / 100.0 * factor
  reason = match piece.cause {
    none => ""
    some(:day) => "The working day made it overtime. "
    some(:week) => "The pay week made it overtime. "
  }

  "{span_text(piece.start, piece.end)}: {terms.explain(piece.earned)}. {reason}"
    + "{length_text(piece.minutes())} at {money_text(piece.wage)} an hour comes to ${worth.to_fixed(4)}."
}
