// Each face's pads, and the load on them.
import fields
import extra/data_table { column }
import ../rules/block { Face }
import ../rules/crate { Crate }
import ../rules/cushioning { Cushion }
import ../words

data Row {
  face: Face,
  foam: Text,
  thickness: Int,
  pads: Int,
  area: Int,
  load: F64?,
  range: Text,
  shock: Int?,
}

pub Row is fields.Fields

fn row(cushion: Cushion, of: Crate) -> Row {
  Row {
    face: cushion.face,
    foam: cushion.foam.label,
    thickness: cushion.need.thickness,
    pads: cushion.pads().size,
    area: cushion.area(),
    load: cushion.load(),
    range: words.range(cushion.need.rating),
    shock: cushion.shock(of.drop),
  }
}

pub view PadTable(of: Crate) {
  live columns = [
    column("face", "Face"),
    column("foam", "Foam"),
    column("thickness", "Thick"),
    column("pads", "Pads"),
    column("area", "Area"),
    column("load", "Load"),
    column("range", "Range", sortable: false, numeric: true),
    column("shock", "Shock"),
  ]
  live table = data_table.table(of.cushions.map(it => row(it, of)), it => it.face.name, @columns)

  <data_table.Table table={@table} label="Pads on each face" class="pad-table">
    view cell(it, field) {
      match field {
        "face" => "{it.face.label}"
        "thickness" => "{words.mm(it.thickness)}"
        "area" => "{words.square_cm(it.area)}"
        "load" => if it.load is some(pascals) {
          {words.kpa(pascals)}
        } else {
          <b class="danger">"Flagged"</b>
        }
        "shock" => if it.shock is some(felt) {
          <span class.danger={not of.object.can_take(felt)}>"{felt} G"</span>
        } else {
          "–"
        }
        else => "{@table.cell_text(it, field)}"
      }
    }
  </data_table.Table>
}
