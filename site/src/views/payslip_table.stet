// A payslip's lines and their total.
import extra/data_table { column }
import ../rules/chart { Chart }
import ../rules/clock { date_text, length_text }
import ../rules/money { money_text }
import ../rules/payslip { PayLine, Payslip }
import ../rules/plan { Side }
import ../rules/premiums { percent_text }

pub view PayslipTable(side: Side, chart: Chart, slip: Payslip) {
  live has_weeks = slip.lines.any(line => line.basis.week != slip.lines[0].basis.week)
  live columns = [
    column("paid_as", "Paid as", cell_class: "wrap", has_data: false),
    column("pay", "Pay", sortable: false, width: 110),
  ]
  live table = data_table.table(slip.lines, line_id, @columns, is_paged: false)

  <section class="payslip {side.name}">
    <h3>"{side.label} payslip"</h3>
    <data_table.Table table={@table} label="{side.label} payslip" cards={false}>
      view cell(line, field) {
        if field == "pay" {
          "{money_text(line.pay)}"
        } else {
          <PaidAs chart={chart} line={line} shows_week={@has_weeks}/>
        }
      }
    </data_table.Table>
    <p class="total"><span>"Total"</span><b>{money_text(slip.total)}</b></p>
  </section>
}

fn line_id(line: PayLine) -> Text {
  "{line.basis.week} {line.basis.wage} {line.basis.paid.label()}"
}

view PaidAs(chart: Chart, line: PayLine, shows_week: Bool) {
  paid = line.basis.paid.list()

  <span class="paid-as">
    <span class="premiums">
      for premium in paid key premium { <i class="swatch premium-{premium.name}"></i> }
      if paid.is_empty() { <i class="swatch"></i> }
      <span class="label">{line.basis.paid.label()}</span>
      if not paid.is_empty() { " +{percent_text(line.uplift)}" }
    </span>
    <small class="muted">
      "{length_text(line.minutes)} at {money_text(line.basis.wage)}"
      if shows_week {
        ", week of {date_text(chart.start_of_week(line.basis.week))}"
      }
    </small>
  </span>
}
