// The object's untouchable areas, a face at a time.
import icons { Icon }
import ../rules/design { Zone, max_length, max_zones }
import ../rules/rect { Rect }
import ../selection
import ../workshop { change_zone }
import ./face_editor { FaceEditor }
import ./faces { FacePicker }
import ./number_field { PlaceField, WholeField }

pub view Zones() {
  live face = selection.face
  live object = workshop.plan.object
  live zones = @object.zones_on(@face)

  fn add_in_middle() {
    (chosen, outline) = (@face, @object.block().outline(@face))
    (width, height) = (outline.width / 3, outline.height / 3)
    workshop.change(it => it.object.add_zone(chosen, Rect { x: width, y: height, width, height }))
  }

  <hgroup>
    <h3>"Untouchable areas"</h3>
    <p>"Drag on a face to mark an area, or drag an area to move it. The pads make way."</p>
  </hgroup>
  <FacePicker/>
  <div class="halves">
    <FaceEditor face={@face}/>
    <div class="zones" tabindex="-1">
      for at, zone in @zones { <ZoneFields zone={zone} number={at + 1}/> }
      if @zones.is_empty() {
        <p class="muted">"Pads may rest anywhere on the {@face.name} face."</p>
      }
      if not @zones.is_empty() {
        <small class="muted">"In mm, from the drawing's bottom left corner."</small>
      }
      <button disabled={not @object.has_room_for_zone()} on.click={add_in_middle()}>
        <Icon name={icons.plus}/>"Add an area"
      </button>
      if not @object.has_room_for_zone() {
        <p class="danger">
          "No more can be marked, since an object can have at most {max_zones} areas."
        </p>
      }
    </div>
  </div>
}

view ZoneFields(zone: Zone, number: Int) {
  fn remove() {
    workshop.change(it => it.object.zones.retain(other => other.id != zone.id))
  }

  <div class="zone" role="group" aria-label={zone.title()}>
    <header>
      <b>"{number}"</b>
      <input
        aria-label="Name of area {number}"
        placeholder="What's here?"
        value={zone.name}
        on.change={change_zone(zone.id, it => it.name = value)}
      />
      <button class="ghost icon" aria-label="Remove {zone.title()}" on.click={remove()}>
        <Icon name={icons.x}/>
      </button>
    </header>
    <div class="fields">
      <PlaceField
        label="Across"
        shown={zone.x}
        on.change={change_zone(zone.id, it => it.x = value)}
      />
      <PlaceField label="Up" shown={zone.y} on.change={change_zone(zone.id, it => it.y = value)}/>
      <WholeField
        label="Wide"
        low={1}
        high={max_length}
        shown={zone.width}
        on.change={change_zone(zone.id, it => it.width = value)}
      />
      <WholeField
        label="High"
        low={1}
        high={max_length}
        shown={zone.height}
        on.change={change_zone(zone.id, it => it.height = value)}
      />
    </div>
  </div>
}
