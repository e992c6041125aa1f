// A payslip's lines and their total.
import extra/data_table { column }
import ../rules/clock { day_text, length_text, minutes_a_week }
import ../rules/money { money_text }
import ../rules/payslip { PayLine, Payslip }
import ../rules/plan { Side }
import ../rules/premiums { percent_text }

pub view PayslipTable(side: Side, slip: Payslip) {
  live has_weeks = slip.lines.any(line => line.heading.week != slip.lines[0].heading.week)
  live columns = [
    column("heading.week", "Week of", sortable: false, hidden: not @has_weeks),
    column("paid_as", "Paid as", has_data: false),
    column("minutes", "Time", sortable: false),
    column("heading.wage", "Rate", sortable: false),
    column("pay", "Pay", sortable: false),
  ]
  live table = data_table.table(slip.lines, line_id, @columns, is_paged: false)

  <section class="payslip {side.name}">
    <h3>"{side.label} payslip"</h3>
    <data_table.Table table={@table} label="{side.label} payslip" cards={false}>
      view cell(line, field) {
        match field {
          "heading.week" => "{day_text(line.heading.week * minutes_a_week)[4..]}"
          "paid_as" => <PaidAs line={line}/>
          "minutes" => "{length_text(line.minutes)}"
          "heading.wage" => "{money_text(line.heading.wage)}"
          else => "{money_text(line.pay)}"
        }
      }
    </data_table.Table>
    <p class="total"><span>"Total"</span><b>{money_text(slip.total)}</b></p>
  </section>
}

fn line_id(line: PayLine) -> Text {
  "{line.heading.week} {line.heading.wage} {line.heading.paid.label()}"
}

view PaidAs(line: PayLine) {
  paid = line.heading.paid.list()

  for premium in paid key premium { <i class="swatch premium-{premium.name}"></i> }
  if paid.is_empty() { <i class="swatch"></i> }
  <span class="label">{line.heading.paid.label()}</span>
  if not paid.is_empty() { <span class="muted">" +{percent_text(line.uplift)}"</span> }
}
