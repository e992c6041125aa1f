// The chart's rates, its overtime threshold, and which premiums add together.
import ../painter
import ../rules/chart { Threshold }
import ../rules/premiums { Pair, Premium, Rate, percent_text }
import ../rules/week { find_setback }

pub view TermsForm() {
  <div class="terms">
    <section>
      <h3>"On top of the hourly rate"</h3>
      <div class="rates">
        for premium in Premium.all key premium { <RateField premium={premium}/> }
      </div>
      <ThresholdField/>
    </section>
    <section>
      <h3>"When two apply at once"</h3>
      for pair in Pair.all key pair { <PairChoice pair={pair}/> }
      <SetbackWarning/>
    </section>
  </div>
}

view RateField(premium: Premium) {
  fn set_rate(rate: Rate) {
    painter.change_chart(it => it.terms.rates[Int(premium)] = rate)
  }

  <label>
    <span class="name"><i class="swatch premium-{premium.name}"></i>{premium.label}</span>
    <span class="input">
      <input
        inputmode="decimal"
        aria-label="{premium.label} rate"
        value={painter.chart.terms.rate(premium)}
        on.change={set_rate(value)}
      />
      <span>"%"</span>
    </span>
  </label>
}

view ThresholdField() {
  fn set_threshold(hours: Threshold) { painter.change_chart(it => it.overtime_after = hours) }

  <label>
    "Overtime after"
    <span class="input">
      <input
        inputmode="decimal"
        aria-label="Overtime after, in hours a week"
        value={painter.chart.overtime_after}
        on.change={set_threshold(value)}
      />
      <span>"hours a week"</span>
    </span>
  </label>
}

view PairChoice(pair: Pair) {
  live competes = painter.chart.terms.competes(pair)

  fn choose(is_competing: Bool) {
    painter.change_chart(it => it.terms.is_competing[Int(pair)] = is_competing)
  }

  <div class="pair">
    <span class="name">
      <span class="swatches">
        <i class="swatch premium-{pair.first.name}"></i>
        <i class="swatch premium-{pair.second.name}"></i>
      </span>
      {pair.label()}
    </span>
    <div class="segmented">
      <button
        class="small"
        aria-label="{pair.label()}: Add"
        aria-pressed={not @competes}
        on.click={choose(false)}
      >
        "Add"
      </button>
      <button
        class="small"
        aria-label="{pair.label()}: Highest"
        aria-pressed={@competes}
        on.click={choose(true)}
      >
        "Highest"
      </button>
    </div>
  </div>
}

view SetbackWarning() {
  setback = find_setback(painter.chart) else return
  terms = painter.chart.terms
  before = terms.paid(setback.before)
  after = terms.paid(setback.before.plus(setback.added))

  <p class="alert warning setback">
    "{before.label()} pays +{percent_text(terms.uplift(before))}, but that drops to "
    "+{percent_text(terms.uplift(after))} when {setback.added.label} applies too."
  </p>
}
