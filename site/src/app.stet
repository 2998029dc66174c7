// A crate configurator for museum registrars.
import ./examples
import ./rules/crate
import ./views/cutaway_view { Cutaway, Hatching }

view Page() {
  <div class="app light">
    <Hatching/>
    <header class="masthead">
      <hgroup>
        <h1>"Museum Travel Crate"</h1>
        <p>"Built outward from the object, and checked at every door."</p>
      </hgroup>
    </header>
    <main>
      <section class="result" aria-label="The crate">
        <Cutaway of={crate.build(examples.clock)}/>
      </section>
    </main>
  </div>
}
