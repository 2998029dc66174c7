// The cutting list, which has a line for each size of piece.
import ./block { Face }
import ./layers { Layer }
import ./parts { Part, Stock }

pub const sheet_length = 2440
pub const sheet_width = 1220

pub data Piece { layer: Layer, stock: Stock, length: Int, width: Int, thickness: Int }

// `faces` has an entry for each piece that's to be cut.
pub data Cut { piece: Piece, faces: List<Face> }

fn piece_for(part: Part) -> Piece {
  outline = part.block.outline(part.face)
  Piece {
    layer: part.layer,
    stock: part.stock,
    length: max(outline.width, outline.height),
    width: outline.short_side(),
    thickness: part.block.length(part.face.axis),
  }
}

// Whether it's a panel that can't be cut from one standard sheet.
pub fn Piece.needs_join(self) -> Bool {
  @layer is :inner_box | :insulation | :shell and (@length > sheet_length or @width > sheet_width)
}

pub fn list(of: [Part]) -> List<Cut> {
  var faces = Map<Piece, List<Face>>()
  for part in of { faces.get_or_insert(piece_for(part), []).push(part.face) }
  faces.map((piece, found) => Cut { piece, faces: found })
}
