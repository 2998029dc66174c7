// The commands that act on the whole design.
import browser
import icons { Icon }
import json
import uploads
import widgets/menus
import widgets/toasts
import ../examples
import ../rules/design { Design }
import ../words
import ../workshop

fn start_from(chosen: Design) {
  if chosen == workshop.plan { return }
  workshop.replace_with(chosen)
  toasts.show("Opened “{chosen.object.title()}”. Undo brings back the last design.")
}

action open_file(file: File) {
  queue if running

  text = await Files.read_text(file)
  if json.try_decode<Design>(text else "") is some(opened) {
    start_from(opened)
  } else {
    toasts.show("That file isn't a crate design.", kind: :error)
  }
}

fn save_file() {
  Files.download(File([json.encode(workshop.plan)], "crate.json"))
}

pub view Toolbar() {
  <div class="row toolbar screen-only">
    <menus.Menu class="primary">
      view label() { "Start from" <Icon name={icons.chevron_down}/> }
      for example in examples.all key example.object.name {
        <menus.MenuItem on.click={start_from(example)}>{example.object.title()}</menus.MenuItem>
      }
      for at, earlier in workshop.set_aside key at {
        <menus.MenuItem on.click={start_from(earlier)}>
          "Back to {earlier.object.title()}, {words.size(earlier.object.block())} mm"
        </menus.MenuItem>
      }
    </menus.Menu>
    <uploads.FileButton
      class="ghost"
      accept=".json"
      multiple={false}
      on.files={for file in value { open_file(file) }}
    >
      <Icon name={icons.folder_open}/>"Open"
    </uploads.FileButton>
    <button class="ghost" on.click={save_file()}><Icon name={icons.save}/>"Save"</button>
    <button
      class="ghost icon"
      aria-label="Undo"
      data-tip="Undo"
      disabled={not workshop.can_undo}
      on.click={workshop.step_back()}
    >
      <Icon name={icons.undo_2}/>
    </button>
    <button
      class="ghost icon"
      aria-label="Redo"
      data-tip="Redo"
      disabled={not workshop.can_redo}
      on.click={workshop.step_forward()}
    >
      <Icon name={icons.redo_2}/>
    </button>
  </div>
}
