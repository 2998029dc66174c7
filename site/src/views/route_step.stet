// The doors that the crate has to pass.
import icons { Icon }
import extra/sortable { Sortable }
import ../rules/design { Door, max_drop, max_length, max_opening, min_drop, min_opening }
import ../workshop { change_door }
import ./doorway { Doorways }
import ./number_field { WholeField }

pub view RouteStep() {
  live route = workshop.plan.route

  <hgroup>
    <h3>"The journey"</h3>
    <p>
      if workshop.plan.object.keeps_upright {
        "This crate is kept upright. It may be turned to pass a door, but is never tipped."
      } else {
        "This crate may be tipped, but only where it won't pass upright."
      }
      " Give each door's clear opening in mm. For a lift or a lorry, give the clear depth behind it too."
    </p>
  </hgroup>
  <Doorways of={workshop.built}/>
  if @route.doors.is_empty() {
    <p class="empty">"Add each door, lift and vehicle between the store and the gallery."</p>
  }
  <Sortable
    items={@route.doors}
    id={door => door.id}
    name={door => door.title()}
    label="Doors"
    by_handle_only={true}
    class="doors"
    on.move={workshop.change(it => value.apply(edit it.route.doors, door => door.id))}
  >
    view row(door) { <DoorFields door={door}/> }
  </Sortable>
  <div class="spread">
    <button on.click={workshop.change(it => it.route.add_door())}>
      <Icon name={icons.plus}/>"Add a door"
    </button>
    <WholeField
      label="Trolley height, mm"
      caption={:before}
      low={0}
      high={max_length}
      shown={@route.trolley}
      on.change={workshop.change(it => it.route.trolley = value)}
    />
    <WholeField
      label="Drop height, mm"
      caption={:before}
      low={min_drop}
      high={max_drop}
      shown={@route.drop}
      on.change={workshop.change(it => it.route.drop = value)}
    />
  </div>
}

view DoorFields(door: Door) {
  fn remove() {
    workshop.change(it => it.route.doors.retain(other => other.id != door.id))
  }

  <div class="door" role="group" aria-label={door.title()}>
    <input
      aria-label="Name of {door.title()}"
      placeholder={door.title()}
      value={door.name}
      on.change={change_door(door.id, it => it.name = value)}
    />
    <div>
      <WholeField
        label="Width of {door.title()}"
        caption={:after("wide")}
        low={min_opening}
        high={max_opening}
        shown={door.width}
        on.change={change_door(door.id, it => it.width = value)}
      />
      <WholeField
        label="Height of {door.title()}"
        caption={:after("high")}
        low={min_opening}
        high={max_opening}
        shown={door.height}
        on.change={change_door(door.id, it => it.height = value)}
      />
      <WholeField
        label="Depth of {door.title()}"
        caption={:after("deep")}
        placeholder="No limit"
        low={min_opening}
        high={max_opening}
        shown={door.depth}
        on.change={change_door(door.id, it => it.depth = value)}
        on.clear={change_door(door.id, it => it.depth = none)}
      />
      <button class="ghost icon" aria-label="Remove {door.title()}" on.click={remove()}>
        <Icon name={icons.x}/>
      </button>
    </div>
  </div>
}
