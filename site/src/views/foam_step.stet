// The choice of foam, and what it does for each face.
import ../findings
import ../rules/crate { Crate }
import ../rules/cushioning { Cushion }
import ../rules/foam { Foam, Thickness }
import ../selection
import ../words
import ../workshop { change }
import ./chooser { Chooser }
import ./choices { Choices }
import ./curve { Curve }
import ./faces { FacePicker }
import ./pad_table { PadTable }

pub view FoamStep() {
  live packing = workshop.plan.packing
  live cushion = workshop.built.cushion_on(selection.face)

  <Chooser/>
  <Choices
    legend="Foam, and the load that it works under"
    items={Foam.all}
    chosen={@packing.foam}
    on.choose={change(it => it.packing.use_foam_everywhere(value))}
  >
    view card(kind) {
      <b><i class="swatch paint-{kind.name}"></i>{kind.label}</b>
      <small>"{kind.feel}, {words.range(foam.rating(kind, @packing.thickness))}"</small>
    }
  </Choices>
  <Choices
    legend="Pad thickness"
    items={Thickness.all}
    chosen={@packing.thickness}
    on.choose={change(it => it.packing.use_thickness_everywhere(value))}
  >
    view card(thickness) { <b>{words.mm(thickness.mm)}</b> }
  </Choices>
  <hgroup>
    <h3>"More foam isn't safer"</h3>
    <p>
      "Too much is too stiff to give, and too little is crushed flat. These are sample figures."
    </p>
  </hgroup>
  <FacePicker/>
  <div class="halves">
    <Curve
      cushion={@cushion}
      drop={workshop.built.drop}
      fragility={workshop.plan.object.fragility}
    />
    <div class="stack verdict">
      <Verdict cushion={@cushion} of={workshop.built}/><FaceFoam cushion={@cushion}/>
    </div>
  </div>
  <PadTable of={workshop.built}/>
}

view Verdict(cushion: Cushion, of: Crate) {
  if cushion.load() is some(pascals) and cushion.shock(of.drop) is some(felt) {
    <p>
      "The {cushion.face.name} rests on {cushion.pads().size.with_noun("pad", "pads")} at {words.kpa(pascals)}, "
      "and would feel about {felt} G."
    </p>
  }
  for at, finding in findings.about_face(cushion, of) key at {
    <p class={finding.severity.name}><strong>{finding.headline}</strong>" {finding.detail}"</p>
  }
  <p class="muted">{words.if_lined(cushion.need)}</p>
}

view FaceFoam(cushion: Cushion) {
  fn use_here(kind: Foam) { change(it => it.packing.face_foams[cushion.face] = kind) }

  <label>
    "Foam on this face"
    <select value={cushion.foam} on.change={use_here(value)}>
      for kind in Foam.all { <option value={kind.name}>{kind.label}</option> }
    </select>
  </label>
  <label>
    "Thickness on this face"
    <select
      value={workshop.plan.packing.thickness_for(cushion.face)}
      on.change={change(it => it.packing.face_thicknesses[cushion.face] = value)}
    >
      for thickness in Thickness.all {
        <option value={thickness.name}>{words.mm(thickness.mm)}</option>
      }
    </select>
  </label>
  if cushion.is_flagged() {
    if cushioning.foam_that_works(workshop.plan.object, workshop.plan.packing, cushion.face)
        is some(kind) {
      <button class="primary" on.click={use_here(kind)}>"Use {kind.label} here"</button>
    } else {
      <p>"No foam in the tables works here at this thickness."</p>
    }
  }
}
