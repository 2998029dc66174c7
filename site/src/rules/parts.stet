// Every piece of a crate, in its place. The drawings, the weights and the cutting list all come
// from these, so they can't disagree.
import ./block { Block, Face, Point }
import ./design { Packing }
import ./foam { Foam }
import ./layers { Layer, Stack }
import ./materials { Material, batten_thickness, batten_width, skid_width }
import ./rect { Rect }

part proofs/parts

// A frame gets one more upright, and the base one more skid, for each of these lengths.
const batten_spacing = 900
const skid_spacing = 1200

pub type Stock = soft(Foam) | rigid(Material)

pub fn Stock.label(self) -> Text {
  match self {
    :soft(kind) => kind.label
    :rigid(material) => material.label
  }
}

// A name for the style sheet.
pub fn Stock.code(self) -> Literal {
  match self {
    :soft(kind) => kind.name
    :rigid(material) => material.name
  }
}

pub fn Stock.density(self) -> Int {
  match self {
    :soft(kind) => kind.density
    :rigid(material) => material.density
  }
}

pub data Part { layer: Layer, face: Face, stock: Stock, block: Block }

// The parts of this layer fill the space between two blocks, with no gap and no overlap.
spec fn closes(among: [Part], layer: Layer, inner: Block, outer: Block) -> Bool {
  every point: Point {
    among.count(part => part.layer == layer and part.block.fills(point))
      == if outer.fills(point) and not inner.fills(point) { 1 } else { 0 }
  }
}

pub spec fn has_every_panel(among: [Part], stack: Stack) -> Bool {
  closes(among, :inner_box, stack.pads, stack.inner_box)
    and closes(among, :insulation, stack.inner_box, stack.insulation)
    and closes(among, :shell, stack.insulation, stack.shell)
}

// Everything outside the pads.
pub fn casing(stack: Stack, packing: Packing) -> List<Part> {
  proved require stack.is_nested(packing)
  claim has_every_panel(result, stack)
  claim every part in result { part.block.is_between(stack.pads, stack.outside) }
  claim every part in result {
    part.layer is not (:object | :pads) and part.stock is :rigid(_)
  }

  inner_box: List<Part> = if packing.inner_box.material is some(material) {
    panels(:inner_box, material, stack.pads, packing.inner_box.mm)
  } else {
    []
  }

  insulation: List<Part> = if packing.insulation != :without {
    panels(:insulation, :polystyrene, stack.inner_box, packing.insulation.mm)
  } else {
    []
  }

  shell = panels(:shell, :plywood, stack.insulation, packing.plywood.mm)
  frame = timberwork(stack, packing)
  proof layers_join(stack, packing, inner_box, insulation, shell, frame)
  inner_box + insulation + shell + frame
}

fn timberwork(stack: Stack, packing: Packing) -> List<Part> {
  proved require stack.is_nested(packing)
  claim is_timberwork(result, stack)

  var parts = Face.all.filter(face => face != :bottom).flat_map(face => battens(stack.shell, face))
  if packing.skids != :without { parts += skids(stack.shell, packing.skids.mm) }
  parts
}

fn panels(layer: Layer, material: Material, inside: Block, thickness: Int) -> List<Part> {
  claim is_box(result, layer, inside, inside.grown(thickness))

  inside.walls(thickness)
    .map(((face, wall)) => Part { layer, face, stock: :rigid(material), block: wall })
}

// A frame of two rails with uprights between them. The frames lap each other as the panels do.
fn battens(shell: Block, face: Face) -> List<Part> {
  proved require shell.x.from < shell.x.to
    and shell.y.from < shell.y.to
    and shell.z.from < shell.z.to
  claim every part in result {
    part.layer == :battens
      and part.stock == :rigid(:pine)
      and (face == :bottom or hugs(part.block, shell))
  }

  outline = shell.wall_outline(face, batten_thickness)
  width = min(batten_width, outline.short_side() / 4)
  rail = Rect { ..outline, height: width }
  between_rails = Rect { ..outline, y: outline.y + width, height: outline.height - 2 * width }

  var frame: List<Rect> = [rail, Rect { ..rail, y: between_rails.top() }]
  frame += strips(between_rails, width, batten_spacing)
  frame.map(strip => timber(:battens, face, shell.slab(face, strip, batten_thickness)))
}

// Skids run from front to back, so that forks go in from the front.
fn skids(shell: Block, height: Int) -> List<Part> {
  proved require shell.x.from < shell.x.to
  claim every part in result {
    part.layer == :skids
      and part.stock == :rigid(:pine)
      and part.block.y == shell.y
      and shell.x.from <= part.block.x.from
      and part.block.x.to <= shell.x.to
      and part.block.z.to == shell.z.from
      and part.block.z.from == shell.z.from - height
  }

  base = shell.outline(:bottom)
  runners = strips(base, min(skid_width, base.width / 4), skid_spacing)
  runners.map(strip => timber(:skids, :bottom, shell.slab(:bottom, strip, height)))
}

fn timber(layer: Layer, face: Face, piece: Block) -> Part {
  Part { layer, face, stock: :rigid(:pine), block: piece }
}

// A strip up each side of an area, and any others spaced evenly between them.
fn strips(area: Rect, width: Int, spacing: Int) -> List<Rect> {
  proved require 0 <= width <= area.width and spacing > 0
  claim every strip in result {
    strip.y == area.y
      and strip.height == area.height
      and area.x <= strip.x
      and strip.x + strip.width <= area.x + area.width
  }

  gaps = 1 + area.width / spacing
  List.filled_by(gaps + 1, at => Rect {
    ..area,
    x: area.x + (area.width - width) * at / gaps,
    width,
  })
}
