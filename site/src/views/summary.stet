// The whole factory's figures, which stay near the chart as it's painted.
import ../rules/clock { length_text }
import ../rules/comparison { Outcome, share_text }
import ../rules/money { money_text }
import ../workspace
import ./parts { Difference }

pub view Summary() {
  comparison = workspace.comparison
  minutes = comparison.outcomes.sum(it => it.minutes)

  <dl class="summary">
    <div>
      <dt>
        "Current pay" if workspace.has_sample { <span class="badge">"Sample shifts"</span> }
      </dt>
      <dd class="figure">{money_text(comparison.current)}</dd>
      <dd>
        "{workspace.timesheet.shift_count().with_noun("shift", "shifts")}, {length_text(minutes)} paid"
      </dd>
    </div>
    <div>
      <dt>"Proposed pay"</dt>
      <dd class="figure">{money_text(comparison.proposed)}</dd>
      <dd>
        <Difference amount={comparison.difference()}/>
        if comparison.difference() != 0 {
          " ({share_text(comparison.difference(), comparison.current)})"
        }
      </dd>
    </div>
    <Group title="Better off" outcomes={comparison.gainers()} everyone={comparison.outcomes.size}/>
    <Group title="Worse off" outcomes={comparison.losers()} everyone={comparison.outcomes.size}/>
  </dl>
}

view Group(title: Str, outcomes: List<Outcome>, everyone: Int) {
  <div>
    <dt>{title}</dt>
    <dd class="figure">"{outcomes.size} " <small>"of {everyone}"</small></dd>
    <dd>
      if outcomes.max_by(it => it.difference.units.abs()) is some(most) {
        "Most: {most.name}, "
        <Difference amount={most.difference}/>
      } else {
        "Nobody"
      }
    </dd>
  </div>
}
