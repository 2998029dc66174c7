// Chooses each face's foam and thickness, for what the object can take.
import ./block { Face }
import ./cushioning
import ./design { Design, Fragility, Packing }
import ./foam { Foam, Thickness }

// What comes of padding one face with one foam, at one thickness.
pub data Trial { foam: Foam, thickness: Thickness, shock: Int, has_warning: Bool }

// There's none if the face would be flagged.
pub fn trial(plan: Design, face: Face, kind: Foam, thickness: Thickness) -> Trial? {
  spec by_hand = cushioning.cushion_of(plan.object, face, kind, thickness)
  claim (result is none) == (by_hand.padding is :flagged(_))
  claim if result is some(it) {
    (it.foam, it.thickness) == (kind, thickness)
      and by_hand.shock(plan.route.drop) == it.shock
      and it.has_warning == (by_hand.is_lopsided() or by_hand.has_narrow_stance())
  }

  tried = cushioning.cushion_of(plan.object, face, kind, thickness)
  shock = try tried.shock(plan.route.drop)
  has_warning = tried.is_lopsided() or tried.has_narrow_stance()
  Trial { foam: kind, thickness, shock, has_warning }
}

const all_pairs: List<(Foam, Thickness)> =
  Foam.all.flat_map(kind => Thickness.all.map(thickness => (kind, thickness)))

fn trials(plan: Design, face: Face) -> List<Trial> {
  claim every it in result { trial(plan, face, it.foam, it.thickness) == it }
  claim every kind: Foam {
    every thickness: Thickness {
      trial(plan, face, kind, thickness) returns _
        and if trial(plan, face, kind, thickness) is some(it) { result.has(it) }
    }
  }

  prove every kind: Foam {
    every thickness: Thickness {
      all_pairs[4 * Int(kind) + Int(thickness)] == (kind, thickness)
    }
  }

  all_pairs.filter_map(((kind, thickness)) => trial(plan, face, kind, thickness))
}

// The order of preference, one question at a time.
pub spec fn Trial.beats(self, other: Trial, limit: Fragility) -> Bool {
  is_within = @shock <= limit
  if is_within != (other.shock <= limit) { return is_within }
  if is_within and @has_warning != other.has_warning { return other.has_warning }
  if is_within and @thickness != other.thickness { return @thickness.mm < other.thickness.mm }
  if @shock != other.shock { return @shock < other.shock }
  if @thickness != other.thickness { return @thickness.mm < other.thickness.mm }
  Int(@foam) < Int(other.foam)
}

// None of the sixteen pairs beats this one. If they're all flagged, it's the one that the face had.
pub spec fn is_preferred_pair(
  plan: Design,
  limit: Fragility,
  face: Face,
  pair: (Foam, Thickness),
) -> Bool {
  chosen = trial(plan, face, pair.0, pair.1)
  (chosen is not none or pair == (plan.packing.foam_for(face), plan.packing.thickness_for(face)))
    and every kind: Foam {
      every thickness: Thickness {
        trial(plan, face, kind, thickness) returns _
          and if trial(plan, face, kind, thickness) is some(other) {
            chosen is some(it) and not other.beats(it, limit)
          }
      }
    }
}

// The lowest is preferred.
fn Trial.rank(self, limit: Fragility) -> (Int, Int, Int, Int) {
  if @shock > limit { return (2, @shock, @thickness.mm, Int(@foam)) }
  (if @has_warning { 1 } else { 0 }, @thickness.mm, @shock, Int(@foam))
}

fn pair_for(plan: Design, limit: Fragility, face: Face) -> (Foam, Thickness) {
  claim is_preferred_pair(plan, limit, face, result)

  best = trials(plan, face).min_by(it => it.rank(limit))
    else return (plan.packing.foam_for(face), plan.packing.thickness_for(face))
  (best.foam, best.thickness)
}

// The choice for all the faces, and those that differ from it. That choice stays as it was unless
// all six agree.
fn main_and_own<T: Equal + Copy + Owned>(by_face: [T], take before: T) -> (T, Map<Face, T>) {
  proved require by_face.size == Face.all.size
  claim every face: Face { (result.1.get(face) else result.0) == by_face[Int(face)] }
  claim if every it in by_face { it == by_face[0] } { result.0 == by_face[0] }

  main = if by_face.all(it => it == by_face[0]) { copy by_face[0] } else { before }
  var own = Map<Face, T>()
  for at, face in Face.all {
    invariant every other: Face {
      own.get(other)
        == if Int(other) < at and by_face[Int(other)] != main {
          some(by_face[Int(other)])
        } else {
          none
        }
    }

    if by_face[at] != main { own[face] = copy by_face[at] }
  }

  (main, own)
}

// They differ in nothing but their foams and thicknesses.
pub spec fn have_same_casing(a: Packing, b: Packing) -> Bool {
  (a.inner_box, a.insulation, a.plywood, a.skids) == (b.inner_box, b.insulation, b.plywood, b.skids)
}

// The design's packing, with a foam and a thickness chosen for each face. With no fragility to go
// by, it's unchanged.
pub fn choose(plan: Design) -> Packing {
  claim have_same_casing(result, plan.packing)
  claim match plan.object.fragility {
    none => identical(result, plan.packing)
    some(limit) => every face: Face {
      is_preferred_pair(plan, limit, face, (result.foam_for(face), result.thickness_for(face)))
    }
  }

  // Where all six faces agree, so does the choice for them all.
  claim if plan.object.fragility is not none {
    (result.foam == result.foam_for(:front)
        or any face: Face { result.foam_for(face) != result.foam_for(:front) })
      and (result.thickness == result.thickness_for(:front)
        or any face: Face { result.thickness_for(face) != result.thickness_for(:front) })
  }

  limit = plan.object.fragility else return plan.packing
  pairs = Face.all.map(face => pair_for(plan, limit, face))
  (kind, face_foams) = main_and_own(pairs.map(it => it.0), plan.packing.foam)
  (thickness, face_thicknesses) = main_and_own(pairs.map(it => it.1), plan.packing.thickness)
  Packing { ..plan.packing, foam: kind, face_foams, thickness, face_thicknesses }
}
