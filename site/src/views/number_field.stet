// The fields for numbers, and every way in which they refuse an entry. They hold text, since a
// browser's own number field throws letters away, and would take "120 cm" for 120.
import browser
import widgets/toasts
import ../rules/design { Kilograms, Offset, Position, max_length }
import ../rules/entry { Refusal }

// Why each field's last entry was refused, by its label.
var refusals = Map<Text, Text>()

fn dismiss(label: Str) { @refusals.retain((other, _) => other != label) }

// A place that's out of range gets a toast, and every other refusal a notice in `Refusals`.
fn refuse(label: Str, refusal: Refusal) {
  why = explain(refusal)
  if refusal is :off_every_face {
    toasts.show("{label}: {why}", kind: :error)
  } else {
    @refusals[label] = why
  }
}

fn explain(refusal: Refusal) -> Text {
  match refusal {
    :not_a_number => "Enter just a number, with no unit."
    :below(low) => "Value must be greater than or equal to {low}."
    :above(high) => "Value must be less than or equal to {high}."
    :too_fine(0) => "Enter a whole number."
    :too_fine(places) => "Enter at most {places} decimal places."
    :off_every_face => "Value must be from 0 to {max_length}."
  }
}

// A notice stays until it's dismissed or she types in its field again, since she may have gone on
// to the next without looking up.
pub view Refusals() {
  <div class="refusals screen-only">
    for label, why in @refusals {
      <p role="alert">
        <span>"{label}: {why}"</span>
        <button class="link" on.click={dismiss(label)}>"Dismiss"</button>
      </p>
    }
  </div>
}

// What's written by a field: its label, above or before it, or else a shorter word after it.
pub type Caption = above | before | after(Text)

// Without `on.clear`, a blank leaves the number as it was.
pub view WholeField(
  label: Str,
  caption: Caption = :above,
  low: Int,
  high: Int,
  shown: Int?,
  on.change: Int,
  on.clear,
  ...input,
) {
  <NumberField
    label={label}
    caption={caption}
    shown={if shown is some(number) { "{number}" } else { "" }}
    read={typed => entry.read_whole(typed, low: low, high: high)}
    on.change={on.change(value)}
    on.clear={on.clear()}
    ...
  />
}

pub view WeightField(label: Str, shown: Kilograms, on.change: Kilograms) {
  <NumberField
    label={label}
    inputmode="decimal"
    shown="{shown}"
    read={entry.read_weight}
    on.change={on.change(value)}
  />
}

// It shows wherever a turn has left an area, but takes only a place that could be on a face.
pub view PlaceField(label: Str, shown: Position, on.change: Offset) {
  <NumberField label={label} shown="{shown}" read={entry.read_place} on.change={on.change(value)}/>
}

// After a refusal, the field goes back to `shown`.
view NumberField<T: Owned + Copy>(
  label: Str,
  caption: Caption = :above,
  shown: Text,
  read: fn(Str) -> T? fails Refusal,
  on.change: T,
  on.clear,
  ...input,
) {
  fn take_entry(typed: Str) {
    figure = read(typed) catch refusal { return refuse(label, refusal) }
    if figure is some(number) { on.change(number) } else { on.clear() }
  }

  <label class.beside={caption != :above}>
    if caption is :above | :before { {label} }
    // An `on.input` would put `shown` back after each key, so the field gets a plain listener.
    <input
      aria-label={label}
      inputmode="numeric"
      value={shown}
      on.mount={element.on_input(_ => dismiss(label))}
      on.change={take_entry(value)}
      ...
    />
    if caption is :after(word) { {word} }
  </label>
}
