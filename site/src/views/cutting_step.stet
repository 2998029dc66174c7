// What the workshop needs to build the crate.
import browser
import fields
import icons { Icon }
import extra/data_table { Query, column }
import ../drawing/frame { Frame }
import ../exports
import ../rules/crate { Crate }
import ../rules/cushioning { Cushion }
import ../rules/cutting { Cut }
import ../words
import ../workshop
import ./faces { EdgeLabels, FaceMap }

data Row { id: Int, layer: Text, faces: Text, count: Int, length: Int, width: Int, thickness: Int }
pub Row is fields.Fields

fn row(id: Int, cut: Cut) -> Row {
  cutting.Piece { layer, length, width, thickness, .. } = cut.piece
  Row {
    id,
    layer: layer.label,
    faces: words.faces(cut.faces),
    count: cut.faces.size,
    length,
    width,
    thickness,
  }
}

pub view CuttingStep() {
  live built = workshop.built
  live flagged = @built.cushions.filter(it => it.is_flagged()).map(it => it.face)

  <div class="spread">
    <hgroup>
      <h3>"{@built.parts.size} pieces to cut"</h3>
      <p>
        "Finished sizes in mm. The front and back lap the ends, and the top and bottom lap all four."
      </p>
    </hgroup>
    <div class="row screen-only">
      <button on.click={Files.download(File([exports.cutting_csv(@built)], "cutting-list.csv"))}>
        <Icon name={icons.download}/>"Download CSV"
      </button>
      <button on.click={Window.print()}><Icon name={icons.printer}/>"Print"</button>
    </div>
  </div>
  if not @flagged.is_empty() {
    <p class="alert danger">
      "This list is incomplete. Flagged faces have no pads in it: {words.faces(@flagged)}."
    </p>
  }
  <CuttingTable of={@built}/>
  <hgroup>
    <h3>"Where the pads go"</h3>
    <p>
      "Each pad's size, and how far across and up it starts. Measure on the object, seen from outside."
    </p>
  </hgroup>
  <div class="pad-plans">
    for cushion in @built.cushions { <PadPlan cushion={cushion} of={@built}/> }
  </div>
}

view CuttingTable(of: Crate) {
  // One page holds every line, so that none is missed on the screen or on paper.
  var query = Query { page_size: 10_000 }

  live cuts = cutting.list(of.parts)
  live rows = List.filled_by(@cuts.size, at => row(at, @cuts[at]))
  live columns = [
    column("layer", "Layer"),
    column("material", "Material", has_data: false),
    column("faces", "For", cell_class: "wrap"),
    column("count", "Qty"),
    column("length", "Length"),
    column("width", "Width"),
    column("thickness", "Thick"),
  ]
  live table = data_table.table(@rows, it => "{it.id}", @columns, @query, on.query: @query = value)

  <data_table.Table table={@table} label="Cutting list" class="cutting-table">
    view cell(it, field) {
      if field == "material" and @cuts.get(it.id) is some(cut) {
        <i class="swatch paint-{cut.piece.stock.code()}"></i>{cut.piece.stock.label()}
        if cut.piece.needs_join() { <span class="warning">", needs a join"</span> }
      } else {
        {@table.cell_text(it, field)}
      }
    }
  </data_table.Table>
}

view PadPlan(cushion: Cushion, of: Crate) {
  fit = Frame(cushion.need.face, 200.0, 170.0, 20.0)

  <figure>
    <svg viewBox="0 0 200 170" aria-hidden="true">
      <FaceMap cushion={cushion} fit={fit}/>
      <EdgeLabels face={cushion.face} outline={cushion.need.face} fit={fit}/>
    </svg>
    <figcaption>
      <b>"{cushion.face.label}, {words.mm(cushion.need.thickness)} of {cushion.foam.label}"</b>
      for at, pad in cushion.pads() key at {
        <span>"{pad.width} × {pad.height} at {pad.x} across, {pad.y} up"</span>
      }
      if cushion.is_flagged() { <span class="danger">"Flagged, with no pads"</span> }
      if of.is_over_fragility(cushion) { <span class="danger">"Too much shock"</span> }
    </figcaption>
  </figure>
}
