// A crate configurator for museum registrars.
import widgets/shortcuts { Command }
import widgets/tabs
import widgets/toasts
import widgets/tooltips
import ./selection { Step }
import ./views/foam_step { FoamStep }
import ./views/cutaway_view { Cutaway, Hatching }
import ./views/number_field { Refusals }
import ./views/object_step { ObjectStep }
import ./views/summary { Figures, Findings }
import ./views/toolbar { Toolbar }
import ./views/crate_step { CrateStep }
import ./views/route_step { RouteStep }
import ./views/cutting_step { CuttingStep }
import ./words
import ./workshop

type Shortcut = undo | redo

const commands = [
  Command { id: Shortcut.undo, label: "Undo", keys: "mod+z" },
  Command { id: Shortcut.redo, label: "Redo", keys: "mod+shift+z" },
]

view Page() {
  var listener = shortcuts.Listener()

  fn press(key: KeyEvent) {
    match @listener.press(key, commands) else return {
      :undo => workshop.step_back()
      :redo => workshop.step_forward()
    }
  }

  <div class="app light" on.keydown={press(event)}>
    <header class="masthead">
      <hgroup>
        <h1>"Museum Travel Crate"</h1>
        <p>"Built outward from the object, and checked at every door."</p>
      </hgroup>
      <Toolbar/>
    </header>
    if workshop.is_save_unreadable {
      <p class="alert warning" role="alert">
        "The saved design couldn't be read, so this is an example."
      </p>
    }
    <main>
      <section class="result" aria-label="The crate">
        <h2>
          {workshop.plan.object.title()}
          if workshop.plan.object.keeps_upright { <span class="stencil">"↑↑ This way up"</span> }
        </h2>
        if words.how_packed(workshop.plan.object.turn) is some(how) { <p class="packed">{how}</p> }
        <Cutaway of={workshop.built}/>
        <Figures of={workshop.built}/>
        <Findings of={workshop.built}/>
      </section>
      <section id="bench" class="bench" aria-label="The design"><Steps/></section>
    </main>
    <Hatching/>
    <Refusals/>
    <toasts.ToastList/>
    <tooltips.Tooltips/>
  </div>
}

view Steps() {
  <tabs.Tabs
    id="steps"
    aria-label="Steps"
    items={Step.all}
    selected={selection.step}
    on.select={selection.show_step(value)}
  >
    view label(step) {
      <small class="wide-only">"{Int(step) + 1}"</small><span>{step.label}</span>
    }
  </tabs.Tabs>
  <tabs.Panel id="steps">
    match selection.step {
      :object => <ObjectStep/>
      :foam => <FoamStep/>
      :crate => <CrateStep/>
      :route => <RouteStep/>
      :cutting => <CuttingStep/>
    }
  </tabs.Panel>
}
