// Prices every worker under both charts.
import fields
import ./money { Money }
import ./payslip { pay_by_shift, payslip }
import ./rota { Rota, Shift }
import ./slices { Rules }
import ./timesheet { Worker }

pub data Outcome { name: Text, minutes: Int, current: Money, proposed: Money, difference: Money }
pub Outcome is fields.Fields

pub data Comparison { outcomes: List<Outcome>, current: Money, proposed: Money }

pub fn Comparison.difference(self) -> Money {
  claim @current.units + result.units == @proposed.units

  @proposed - @current
}

pub fn Comparison.gainers(self) -> List<Outcome> { @outcomes.filter(it => it.difference > 0) }

pub fn Comparison.losers(self) -> List<Outcome> { @outcomes.filter(it => it.difference < 0) }

pub fn compare(current: Rules, proposed: Rules, workers: [Worker]) -> Comparison {
  // Each worker is listed with the totals of their two payslips.
  claim result.outcomes.size == workers.size
  claim every index, outcome in result.outcomes {
    outcome.name == workers[index].name
      and outcome.minutes == workers[index].rota.paid_minutes()
      and outcome.current == payslip(current, workers[index].rota).total
      and outcome.proposed == payslip(proposed, workers[index].rota).total
      and outcome.difference.units == outcome.proposed.units - outcome.current.units
  }

  // The workers' figures add up to the factory's, to the cent.
  claim result.current.units == result.outcomes.sum(it => it.current.units)
  claim result.proposed.units == result.outcomes.sum(it => it.proposed.units)
  claim result.proposed.units - result.current.units
    == result.outcomes.sum(it => it.difference.units)

  var comparison = Comparison { outcomes: [], current: 0, proposed: 0 }
  for worker in workers {
    outcome = outcome_for(current, proposed, worker)
    comparison.current += outcome.current
    comparison.proposed += outcome.proposed
    comparison.outcomes.push(outcome)
  }

  comparison
}

fn outcome_for(current: Rules, proposed: Rules, worker: Worker) -> Outcome {
  (before, after) = (payslip(current, worker.rota).total, payslip(proposed, worker.rota).total)
  Outcome {
    name: worker.name,
    minutes: worker.rota.paid_minutes(),
    current: before,
    proposed: after,
    difference: after - before,
  }
}

pub data ShiftOutcome { shift: Shift, current: Money, proposed: Money, difference: Money }

pub fn compare_shifts(current: Rules, proposed: Rules, rota: Rota) -> List<ShiftOutcome> {
  // Each shift is listed once, in order of time, with its pay under each chart.
  claim result.size == rota.shifts.size
  claim every index, outcome in result {
    outcome.shift == rota.shifts[index]
      and outcome.current == pay_by_shift(current, rota)[index]
      and outcome.proposed == pay_by_shift(proposed, rota)[index]
      and outcome.difference.units == outcome.proposed.units - outcome.current.units
  }

  // The shifts account for every cent that the worker gains or loses.
  claim result.sum(it => it.difference.units)
    == payslip(proposed, rota).total.units - payslip(current, rota).total.units

  (before, after) = (pay_by_shift(current, rota), pay_by_shift(proposed, rota))
  List.filled_by(rota.shifts.size, index => ShiftOutcome {
    shift: rota.shifts[index],
    current: before[index],
    proposed: after[index],
    difference: after[index] - before[index],
  })
}

// For example, "+2.5%". It's blank if there was no pay to compare with.
pub fn share_text(difference: Money, whole: Money) -> Text {
  if whole == 0 { return "" }
  share = F64(difference.units.abs()) * 100.0 / F64(whole.units)
  if 0.0 < share < 0.05 { return "<0.1%" }
  "{if difference > 0 { "+" } else if difference < 0 { "−" } else { "" }}{share.to_fixed(1)}%"
}
