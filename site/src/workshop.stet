// The design that's being worked on. It's saved in the browser after each change.
import storage
import extra/undo
import ./examples
import ./rules/crate
import ./rules/design { Design, Door, Zone }

const max_set_aside = 10

var history = undo.History<Design>.new(max_steps: 200)

// Undo mustn't take back what was done in another tab.
live store = storage.slot("design", examples.clock, on.outside_change: @history.clear())

// Undo's history goes at a reload, so the designs that were replaced are kept here, latest first.
live shelf = storage.slot("set-aside", List<Design>())

pub live plan = @store.value
pub live built = crate.build(@plan)
pub live set_aside = @shelf.value
pub live can_undo = @history.can_undo()
pub live can_redo = @history.can_redo()
pub live is_save_unreadable = @store.is_unreadable

// Makes a change as one step that can be undone.
pub fn change(make_change: fn(edit Design)) {
  var changed = copy @plan
  make_change(edit changed)
  if changed == @plan { return }
  @history.record(@plan)
  @store.set(changed)
}

pub fn change_zone(id: u32, make_change: fn(edit Zone)) {
  change(it => change_first(edit it.object.zones, zone => zone.id == id, make_change))
}

pub fn change_door(id: u32, make_change: fn(edit Door)) {
  change(it => change_first(edit it.route.doors, door => door.id == id, make_change))
}

// Does nothing if the item has gone, as when another tab has removed it.
fn change_first<T>(edit items: List<T>, is_wanted: fn(T) -> Bool, make_change: fn(edit T)) {
  if edit items.first_where(is_wanted) is some(item) { make_change(edit item) }
}

pub fn replace_with(chosen: Design) {
  replaced = copy @plan
  if not examples.all.has(replaced) {
    @shelf.change(kept => {
      kept.retain(other => other != replaced)
      kept.insert(0, copy replaced)
      kept.truncate(max_set_aside)
    })
  }

  change(it => it = chosen)
}

pub fn step_back() {
  var earlier = copy @plan
  if @history.undo(edit earlier) { @store.set(earlier) }
}

pub fn step_forward() {
  var later = copy @plan
  if @history.redo(edit later) { @store.set(later) }
}
