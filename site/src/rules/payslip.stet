// Prices a worker's slices. Those that are paid alike in a week share a line, and each line is
// rounded once, so it makes no difference how many slices its minutes came in.
import fields
import ./clock { minutes_a_week, week_of }
import ./money { Money, Wage }
import ./premiums { Percent, Premiums, Terms }
import ./rota { Rota }
import ./slices { Rules, Slice, slice }

// What the slices on one line have in common.
pub data Heading { week: Int, wage: Wage, paid: Premiums }

pub data PayLine { key heading: Heading, minutes: Int, uplift: Percent, pay: Money }
pub PayLine is fields.Fields

pub type Payslip { pub readonly lines: List<PayLine>, pub readonly total: Money }
  claim @total.units == @lines.sum(line => line.pay.units)

// Minutes times cents an hour times hundredths of a percent is exact pay, in parts of a cent.
const whole_wage = 100 * 100
const parts_a_cent = 60 * whole_wage

// Pay for some minutes, to the nearest cent. Half a cent goes to the worker.
fn rounded_pay(minutes: Size, wage: Wage, uplift: Percent) -> Money {
  require uplift >= 0
  claim is_nearest_cent(result, minutes, wage, uplift)

  // No premium brings pay below the plain wage for those minutes, give or take the rounding.
  claim result.units * 60 + 30 > minutes * wage.units

  exact = minutes * wage.units * (whole_wage + uplift.units)
  Money.units((exact + parts_a_cent / 2) / parts_a_cent)
}

spec fn is_nearest_cent(pay: Money, minutes: Int, wage: Wage, uplift: Percent) -> Bool {
  excess = pay.units * 600_000 - minutes * wage.units * (10_000 + uplift.units)
  -300_000 < excess <= 300_000
}

// Whether a slice belongs under this heading. It doesn't call `heading_of`, so that a slip there
// can't pass.
spec fn Heading.takes(self, terms: Terms, piece: Slice) -> Bool {
  @week * minutes_a_week <= piece.start < (@week + 1) * minutes_a_week
    and @wage == piece.wage
    and @paid == terms.paid(piece.earned)
}

fn heading_of(terms: Terms, piece: Slice) -> Heading {
  claim every heading: Heading { heading.takes(terms, piece) == (heading == result) }

  Heading { week: week_of(piece.start), wage: piece.wage, paid: terms.paid(piece.earned) }
}

spec fn minutes_under(heading: Heading, terms: Terms, slices: [Slice]) -> Int {
  slices.sum(piece => if heading.takes(terms, piece) { piece.end - piece.start } else { 0 })
}

fn minutes_by_heading(terms: Terms, slices: [Slice]) -> Map<Heading, Size> {
  claim result.values().sum() == slices.sum(piece => piece.minutes())
  claim every _, minutes in result { minutes > 0 }
  claim every heading: Heading {
    (result.get(heading) else 0) == minutes_under(heading, terms, slices)
  }

  var minutes = Map<Heading, Size>()
  for index, piece in slices {
    invariant minutes.values().sum() == slices[..index].sum(done => done.minutes())
    invariant every heading: Heading {
      (minutes.get(heading) else 0) == minutes_under(heading, terms, slices[..index])
    }

    minutes.get_or_insert(heading_of(terms, piece), 0) += piece.minutes()
  }

  minutes
}

pub fn price(terms: Terms, slices: [Slice]) -> Payslip {
  // Each line has all the minutes that are paid its way, and no minute is left off or counted
  // twice.
  claim every line in result.lines { line.minutes == minutes_under(line.heading, terms, slices) }
  claim result.lines.sum(line => line.minutes) == slices.sum(piece => piece.minutes())

  // There's a line for each heading that has any minutes, and for no other.
  claim every heading: Heading {
    (any line in result.lines { line.heading == heading })
      == (minutes_under(heading, terms, slices) > 0)
  }

  // Minutes that are paid alike are never split over two lines, to be rounded twice.
  claim every i, a in result.lines {
    every j, b in result.lines { i == j or a.heading != b.heading }
  }

  // A line's pay is its exact worth, rounded once.
  claim every line in result.lines {
    line.uplift == terms.uplift(line.heading.paid)
      and is_nearest_cent(line.pay, line.minutes, line.heading.wage, line.uplift)
  }

  var lines = minutes_by_heading(terms, slices).map((heading, minutes) => {
    uplift = terms.uplift(heading.paid)
    PayLine { heading, minutes, uplift, pay: rounded_pay(minutes, heading.wage, uplift) }
  })

  lines.sort_by(line => (line.heading.week, line.uplift.units, line.heading.wage.units))
  Payslip { lines, total: Money.units(lines.sum(line => line.pay.units)) }
}

pub fn payslip(rules: Rules, rota: Rota) -> Payslip {
  claim result.lines.sum(line => line.minutes) == rota.paid_minutes()

  price(rules.chart.terms, slice(rules, rota))
}
