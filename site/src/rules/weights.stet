// What each layer weighs, and the whole crate.
part of crate

// A cubic millimetre weighs a microgram for each kilogram that a cubic metre does.
spec fn exact_micrograms(part: Part) -> Int {
  Block { x, y, z } = part.block
  density = match part.stock {
    :soft(kind) => kind.density
    :rigid(material) => material.density
  }

  (x.to - x.from) * (y.to - y.from) * (z.to - z.from) * density
}

fn micrograms(part: Part) -> Int {
  claim result == exact_micrograms(part)

  part.block.volume() * part.stock.density()
}

spec fn in_micrograms(kilograms: Hundredths) -> Int { kilograms.units * 10 * 1000 * 1000 }

// A layer's weight in kilograms. It's rounded up, so that the gross weight is never understated.
pub fn Crate.weight_of(self, layer: Layer) -> Hundredths {
  spec exact = @parts.filter(part => part.layer == layer).sum(exact_micrograms)
  claim if layer == :object {
    result == @object.weight
  } else {
    0 <= in_micrograms(result) - exact < 10_000_000
  }

  if layer == :object { return @object.weight }
  pieces = @parts.filter(part => part.layer == layer)
  Hundredths.units(pieces.sum(micrograms).ceil_div(10_000_000))
}

pub fn Crate.gross_weight(self) -> Hundredths {
  // It's the object and every part, never understated, and over by less than 60 g.
  spec exact = in_micrograms(@object.weight) + @parts.sum(exact_micrograms)
  claim 0 <= in_micrograms(result) - exact < 60_000_000

  proof layers_hold_every_part(@parts)
  Layer.all.sum(layer => @weight_of(layer))
}

spec fn layer_micrograms(of: [Part], layer: Layer) -> Int {
  of.filter(part => part.layer == layer).sum(exact_micrograms)
}

proof fn layers_hold_every_part(of: [Part]) {
  require every part in of { part.layer != :object }
  claim of.sum(exact_micrograms)
    == layer_micrograms(of, :pads)
      + layer_micrograms(of, :inner_box)
      + layer_micrograms(of, :insulation)
      + layer_micrograms(of, :shell)
      + layer_micrograms(of, :battens)
      + layer_micrograms(of, :skids)
}
