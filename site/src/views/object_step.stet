// The object's size and weight, and how it lies.
import icons { Icon }
import ../rules/design { Sketch, max_fragility, max_length, min_fragility, min_length }
import ../rules/turning
import ../workshop { change }
import ./number_field { WeightField, WholeField }
import ./zones { Zones }

table sketch_label(sketch: Sketch) -> Str {
  :plain    => "A plain block"
  :clock    => "A clock"
  :painting => "A painting"
  :relief   => "A relief"
  :beetle   => "A specimen case"
}

pub view ObjectStep() {
  live object = workshop.plan.object

  <div class="fields">
    <label class="triple">
      "Name" <input value={@object.name} on.change={change(it => it.object.name = value)}/>
    </label>
    <label>
      "Drawn as"
      <select value={@object.sketch} on.change={change(it => it.object.sketch = value)}>
        for sketch in Sketch.all {
          <option value={sketch.name}>{sketch_label(sketch)}</option>
        }
      </select>
    </label>
    <WholeField
      label="Width, mm"
      low={min_length}
      high={max_length}
      shown={@object.width}
      on.change={change(it => it.object.width = value)}
    />
    <WholeField
      label="Depth, mm"
      low={min_length}
      high={max_length}
      shown={@object.depth}
      on.change={change(it => it.object.depth = value)}
    />
    <WholeField
      label="Height, mm"
      low={min_length}
      high={max_length}
      shown={@object.height}
      on.change={change(it => it.object.height = value)}
    />
    <WeightField
      label="Weight, kg"
      shown={@object.weight}
      on.change={change(it => it.object.weight = value)}
    />
  </div>
  <div class="explained screen-only">
    <button
      aria-describedby="turn-note"
      disabled={@object.keeps_upright}
      on.click={change(it => it = turning.quarter_turn(it))}
    >
      <Icon name={icons.rotate_cw}/>"Quarter turn"
    </button>
    <small id="turn-note" class="muted">
      if @object.keeps_upright {
        "Switch off Keep upright to turn it."
      } else {
        "Turns it clockwise in its crate, as seen from the front."
      }
    </small>
  </div>
  <div class="explained">
    <WholeField
      label="Fragility, G"
      caption={:before}
      placeholder="None"
      aria-describedby="fragility-samples"
      low={min_fragility}
      high={max_fragility}
      shown={@object.fragility}
      on.change={change(it => it.object.fragility = value)}
      on.clear={change(it => it.object.fragility = none)}
    />
    <small id="fragility-samples" class="muted">
      "The most shock that it can take. Sample figures: 25 for very fragile, 50 for fragile, 85 for sturdy."
    </small>
  </div>
  <label>
    <input
      type="checkbox"
      role="switch"
      checked={@object.keeps_upright}
      on.change={change(it => it.object.keeps_upright = checked)}
    />
    "Keep upright"
  </label>
  <Zones/>
}
