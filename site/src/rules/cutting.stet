// The cutting list, which has a line for each size of piece.
import ./block { Block, Face }
import ./layers { Layer }
import ./parts { Part, Stock }

pub const sheet_length = 2440
pub const sheet_width = 1220

pub data Piece { layer: Layer, stock: Stock, length: Int, width: Int, thickness: Int }

// `faces` has an entry for each piece that's to be cut.
pub data Cut { piece: Piece, faces: List<Face> }

// Whether cutting this piece gives that part. Its thickness is what stands out from the face.
spec fn Piece.makes(self, part: Part) -> Bool {
  Block { x, y, z } = part.block
  (wide, deep, high) = (x.to - x.from, y.to - y.from, z.to - z.from)
  (one_way, other_way, outward) = match part.face {
    :front | :back => (wide, high, deep)
    :left | :right => (deep, high, wide)
    :top | :bottom => (wide, deep, high)
  }

  @layer == part.layer
    and @stock == part.stock
    and @thickness == outward
    and @length == max(one_way, other_way)
    and @width == min(one_way, other_way)
}

fn piece_for(part: Part) -> Piece {
  claim result.makes(part)

  outline = part.block.outline(part.face)
  Piece {
    layer: part.layer,
    stock: part.stock,
    length: max(outline.width, outline.height),
    width: outline.short_side(),
    thickness: part.block.length(part.face.axis),
  }
}

// Whether it's a panel that can't be cut from one standard sheet.
pub fn Piece.needs_join(self) -> Bool {
  @layer is :inner_box | :insulation | :shell and (@length > sheet_length or @width > sheet_width)
}

spec fn faces_served(piece: Piece, of: [Part]) -> [Face] {
  of.filter(part => piece.makes(part)).map(part => part.face)
}

pub fn list(of: [Part]) -> List<Cut> {
  // Each part is on one line, and only one.
  claim every part in of {
    any cut in result { cut.piece.makes(part) }
  }

  claim every at, cut in result {
    every earlier in 0..at { result[earlier].piece != cut.piece }
  }

  // A line has a piece for each part that it makes, and for no other.
  claim every cut in result {
    cut.faces.size > 0 and cut.faces == faces_served(cut.piece, of)
  }

  claim result.sum(cut => cut.faces.size) == of.size

  var faces = Map<Piece, List<Face>>()
  for at, part in of {
    invariant every done in of[..at] { faces.has(piece_for(done)) }
    invariant every piece, found in faces {
      found.size > 0 and found == faces_served(piece, of[..at])
    }

    invariant faces.values().sum(found => found.size) == at

    piece = piece_for(part)
    prove faces.has(piece) or faces_served(piece, of[..at]).size == 0
    faces.get_or_insert(piece, []).push(part.face)
  }

  faces.map((piece, found) => Cut { piece, faces: found })
}

test "a panel needs a join once it's too long or too wide for a sheet, and timber never does" {
  sheet = Piece { layer: :shell, stock: :rigid(:plywood), length: 2440, width: 1220, thickness: 12 }
  expect not sheet.needs_join()
  expect Piece { ..sheet, length: 2441 }.needs_join()
    and Piece { ..sheet, width: 1221 }.needs_join()
  joined = Layer.all.filter(layer => Piece { ..sheet, layer, length: 3000 }.needs_join())
  expect joined == [:inner_box, :insulation, :shell]
}
