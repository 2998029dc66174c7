// The layers outside the pads.
import ../rules/materials { InnerBox, Insulation, Material, Plywood, Skids }
import ../words
import ../workshop { change }
import ./choices { Choices }
import ./layer_table { LayerTable }

pub view CrateStep() {
  live packing = workshop.plan.packing

  <Choices
    legend="Inner box"
    items={InnerBox.all}
    chosen={@packing.inner_box}
    on.choose={change(it => it.packing.inner_box = value)}
  >
    view card(it) {
      <Card label={it.label} material={it.material} mm={it.mm}/>
    }
  </Choices>
  <Choices
    legend="Insulation"
    items={Insulation.all}
    chosen={@packing.insulation}
    on.choose={change(it => it.packing.insulation = value)}
  >
    view card(it) {
      <Card label={it.label} material={:polystyrene} mm={it.mm}/>
    }
  </Choices>
  <Choices
    legend="Plywood shell"
    items={Plywood.all}
    chosen={@packing.plywood}
    on.choose={change(it => it.packing.plywood = value)}
  >
    view card(it) {
      <Card label={it.label} material={:plywood} mm={it.mm}/>
    }
  </Choices>
  <Choices
    legend="Skids"
    items={Skids.all}
    chosen={@packing.skids}
    on.choose={change(it => it.packing.skids = value)}
  >
    view card(it) { <Card label={it.label} material={:pine} mm={it.mm}/> }
  </Choices>
  <h3>"How the layers add up"</h3>
  <LayerTable plan={workshop.plan} of={workshop.built}/>
}

view Card(label: Str, material: Material?, mm: Int) {
  <span>
    if mm > 0 and material is some(kind) { <i class="swatch paint-{kind.name}"></i> }
    <b>{label}</b>
    if mm > 0 { <small>" {words.mm(mm)}"</small> }
  </span>
}
