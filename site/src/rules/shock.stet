// What the object would feel from the route's drop, over all six faces.
part of crate

// A flagged face has no shock, so it's never over.
pub fn Crate.is_over_fragility(self, on: Cushion) -> Bool {
  on.shock(@drop) is some(felt) and not @object.can_take(felt)
}

// This face would feel this much, none of the others more, and none that comes before it as much.
spec fn Crate.is_worst(self, face: Face, most: Int) -> Bool {
  @cushions[Int(face)].shock(@drop) == most and every it in @cushions {
    it.shock(@drop) is some(felt) and (felt < most or (felt == most and Int(it.face) >= Int(face)))
  }
}

// The face that would feel the most, and how much. It isn't known while any face is flagged.
pub fn Crate.worst_shock(self) -> (Face, Int)? {
  claim (result is none) == any it in @cushions { it.padding is :flagged(_) }
  claim if result is some((face, most)) { @is_worst(face, most) }

  shocks = @cushions.map(it => it.shock(@drop))
  var worst = 0, most = try shocks[0]
  for at, shock in shocks {
    // It's the first of the highest so far.
    invariant 0 <= worst <= at and worst < shocks.size and shocks[worst] == most
    invariant every earlier in 0..at {
      shocks[earlier] is some(felt) and (felt < most or (felt == most and earlier >= worst))
    }

    felt = try shock
    if felt > most { (worst, most) = (at, felt) }
  }

  (@cushions[worst].face, most)
}
