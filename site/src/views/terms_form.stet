// The chart's rates, and which premiums add together.
import ../painter
import ../rules/premiums { MainPremium, Pair, main_premiums, percent_text }
import ../rules/setting_text { read_rate }
import ../rules/week { find_setback }
import ./number_field { NumberField, set_from }

pub view TermsForm() {
  <div class="terms">
    <section>
      <h3>"On top of the hourly rate"</h3>
      <div class="rates">
        for premium in main_premiums key premium { <RateField premium={premium}/> }
      </div>
    </section>
    <section>
      <h3>"When two apply at once"</h3>
      for pair in Pair.all key pair { <PairChoice pair={pair}/> }
      <SetbackWarning/>
    </section>
  </div>
}

view RateField(premium: MainPremium) {
  <NumberField
    name="{premium.label} rate"
    unit="%"
    number={painter.chart.terms.rate(premium)}
    on.enter={set_from(value, read_rate, (it, rate) => it.terms.rates[Int(premium)] = rate)}
  >
    <i class="swatch premium-{premium.name}"></i>{premium.label}
  </NumberField>
}

view PairChoice(pair: Pair) {
  live competes = painter.chart.terms.competes(pair)

  fn choose(is_competing: Bool) {
    index = Int(pair)
    painter.change_chart(it => it.terms.is_competing[index] = is_competing)
  }

  <div class="pair">
    <span class="name">
      <span class="swatches">
        <i class="swatch premium-{pair.first.name}"></i>
        <i class="swatch premium-{pair.second.name}"></i>
      </span>
      {pair.label()}
    </span>
    <div class="segmented">
      <button
        class="small"
        aria-label="{pair.label()}: Add"
        aria-pressed={not @competes}
        on.click={choose(false)}
      >
        "Add"
      </button>
      <button
        class="small"
        aria-label="{pair.label()}: Highest"
        aria-pressed={@competes}
        on.click={choose(true)}
      >
        "Highest"
      </button>
    </div>
  </div>
}

view SetbackWarning() {
  setback = find_setback(painter.chart) else return
  terms = painter.chart.terms
  before = terms.paid(setback.before)
  after = terms.paid(setback.after())

  <p class="alert warning setback">
    "{before.label()} pays +{percent_text(terms.uplift(before))}, but that drops to "
    "+{percent_text(terms.uplift(after))} when {setback.added.label} applies too."
  </p>
}
