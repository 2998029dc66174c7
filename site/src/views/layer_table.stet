// What each layer adds to the crate's size and weight.
import fields
import extra/data_table { column }
import ../rules/crate { Crate }
import ../rules/design { Design }
import ../rules/layers { Layer }
import ../words

data Row { layer: Text, width: Text, depth: Text, height: Text, weight: Text }
pub Row is fields.Fields

fn layer_row(plan: Design, of: Crate, layer: Layer) -> Row {
  Row {
    layer: layer.label,
    width: words.mm(layers.added(plan.object, plan.packing, layer, :width)),
    depth: words.mm(layers.added(plan.object, plan.packing, layer, :depth)),
    height: words.mm(layers.added(plan.object, plan.packing, layer, :height)),
    weight: words.kg(of.weight_of(layer)),
  }
}

fn total_row(of: Crate) -> Row {
  Row {
    layer: "Outside",
    width: words.mm(of.stack.outside.length(:width)),
    depth: words.mm(of.stack.outside.length(:depth)),
    height: words.mm(of.stack.outside.length(:height)),
    weight: words.kg(of.gross_weight()),
  }
}

// The rows run from the inside out and end with their total, so they can't be sorted.
pub view LayerTable(plan: Design, of: Crate) {
  live columns = [
    column("layer", "Layer", sortable: false),
    column("width", "Width", sortable: false, numeric: true),
    column("depth", "Depth", sortable: false, numeric: true),
    column("height", "Height", sortable: false, numeric: true),
    column("weight", "Weight", sortable: false, numeric: true),
  ]
  live rows = Layer.all.map(layer => layer_row(plan, of, layer)) + [total_row(of)]
  live table = data_table.table(@rows, it => it.layer, @columns)

  <data_table.Table table={@table} label="Layers" class="layer-table" cards={false}/>
}
