// The fields for numbers. They hold text, since a browser's own number field throws letters away,
// and would take "120 cm" for 120.
import browser
import ../rules/design { Hundredths }
import ../rules/entry { Limits, Refusal }

// Why each field's last entry was refused, by its label.
var refusals = Map<Text, Text>()

fn dismiss(label: Str) { @refusals.retain((other, _) => other != label) }

fn explain(refusal: Refusal, limits: Limits) -> Text {
  match refusal {
    :not_a_number => "Enter just a number, with no unit."
    :below(low) => "Value must be greater than or equal to {low}."
    :above(high) => "Value must be less than or equal to {high}."
    :too_fine if limits.places == 0 => "Enter a whole number."
    :too_fine => "Enter at most {limits.places} decimal places."
  }
}

// A notice stays until it's dismissed or she types in its field again, since she may have gone on
// to the next without looking up.
pub view Refusals() {
  <div class="refusals screen-only">
    for label, why in @refusals {
      <p role="alert">
        <span>"{label}: {why}"</span>
        <button class="link" on.click={dismiss(label)}>"Dismiss"</button>
      </p>
    }
  </div>
}

// `on.change` is given none for a blank. After a refusal, the field goes back to `shown`.
pub view NumberField(label: Str, shown: Text, limits: Limits, on.change: Hundredths?, ...input) {
  fn take_entry(typed: Str) {
    figure = entry.read(typed, limits) catch refusal {
      @refusals[label] = explain(refusal, limits)
      return
    }

    on.change(figure)
  }

  // An `on.input` would put `shown` back after each key, so the field gets a plain listener.
  <input
    aria-label={label}
    inputmode={if limits.places == 0 { "numeric" } else { "decimal" }}
    value={shown}
    on.mount={element.on_input(_ => dismiss(label))}
    on.change={take_entry(value)}
    ...
  />
}

// Without `on.clear`, a blank leaves the number as it was.
pub view WholeField(
  label: Str,
  shown: Int?,
  low: Int? = none,
  high: Int? = none,
  on.change: Int,
  on.clear,
  ...input,
) {
  <NumberField
    label={label}
    shown={if shown is some(number) { "{number}" } else { "" }}
    limits={Limits { low: low.map(it => F64(it)), high: high.map(it => F64(it)), places: 0 }}
    on.change={if value is some(figure) { on.change(figure.units / 100) } else { on.clear() }}
    ...
  />
}
