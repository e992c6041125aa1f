// The field for each of a chart's rates and hours.
import widgets/toasts
import ../painter
import ../rules/chart { Chart }
import ../rules/numbers { short_text }
import ../rules/setting_text { BadSetting }

// It's empty for none, and sends what was typed.
pub view NumberField<D: Decimal>(
  children: view(),
  name: Str,
  unit: Str,
  number: D?,
  on.enter: Text,
) {
  <label>
    <span class="name">children()</span>
    <span class="input">
      <input
        inputmode="decimal"
        aria-label={name}
        placeholder={if number is none { "None" } else { "" }}
        value={number.map(it => short_text(it)) else ""}
        on.change={on.enter(value)}
      />
      <span>{unit}</span>
    </span>
  </label>
}

// Changes a setting of the chart on show, or says what to enter if its text can't be read.
pub fn set_from<T>(
  text: Str,
  read_text: fn(Str) -> T fails BadSetting,
  set: pure fn(edit Chart, T),
) {
  number = read_text(text) catch bad { return toasts.show(bad.advice, kind: :error) }
  painter.change_chart(it => set(edit it, number))
}
