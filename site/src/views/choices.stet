// A row of cards, of which one is chosen.

pub view Choices<T: Key + Owned + Copy>(
  legend: Str,
  items: [T],
  chosen: T,
  on.choose: T,
  card: view(T),
) {
  <fieldset class="choices">
    <legend>{legend}</legend>
    <div>
      for item in items key item {
        <button class="plain" aria-pressed={item == chosen} on.click={on.choose(item)}>
          card(item)
        </button>
      }
    </div>
  </fieldset>
}
