// Chooses each face's foam and thickness, for what the object can take.
import ./block { Face }
import ./crate
import ./design { Design, DropHeight, Fragility, Object, Packing }
import ./foam { Foam, Thickness }

// What comes of padding one face with one foam, at one thickness.
data Trial { foam: Foam, thickness: Thickness, shock: Int, has_warning: Bool }

// There's none if the face would be flagged.
fn trial(object: Object, drop: DropHeight, face: Face, kind: Foam, thickness: Thickness) -> Trial? {
  tried = crate.cushion(object, Packing { foam: kind, thickness }, face)
  shock = try tried.shock(drop)
  Trial {
    foam: kind,
    thickness,
    shock,
    has_warning: tried.is_lopsided() or tried.has_narrow_stance(),
  }
}

// The lowest is preferred.
fn Trial.rank(self, limit: Fragility) -> (Int, Int, Int, Int) {
  if @shock > limit { return (2, @shock, @thickness.mm, Int(@foam)) }
  (if @has_warning { 1 } else { 0 }, @thickness.mm, @shock, Int(@foam))
}

fn best_trial(object: Object, drop: DropHeight, limit: Fragility, face: Face) -> Trial? {
  Thickness.all
    .flat_map(thickness => Foam.all.filter_map(kind => trial(object, drop, face, kind, thickness)))
    .min_by(it => it.rank(limit))
}

// A face that's flagged with every pair keeps the one that it has.
fn pair_for(plan: Design, limit: Fragility, face: Face) -> (Foam, Thickness) {
  best = best_trial(plan.object, plan.route.drop, limit, face)
    else return (plan.packing.foam_for(face), plan.packing.thickness_for(face))
  (best.foam, best.thickness)
}

// The choice for all the faces, and those that differ from it. That choice stays as it was unless
// all six agree.
fn main_and_own<T: Equal + Copy + Owned>(by_face: [T], take before: T) -> (T, Map<Face, T>) {
  main = if by_face.all(it => it == by_face[0]) { copy by_face[0] } else { before }
  var own = Map<Face, T>()
  for face in Face.all {
    if by_face[Int(face)] != main { own[face] = copy by_face[Int(face)] }
  }

  (main, own)
}

// The design's packing, with a foam and a thickness chosen for each face. With no fragility to go
// by, it's unchanged.
pub fn choose(plan: Design) -> Packing {
  limit = plan.object.fragility else return plan.packing
  pairs = Face.all.map(face => pair_for(plan, limit, face))
  (kind, face_foams) = main_and_own(pairs.map(it => it.0), plan.packing.foam)
  (thickness, face_thicknesses) = main_and_own(pairs.map(it => it.1), plan.packing.thickness)
  Packing { ..plan.packing, foam: kind, face_foams, thickness, face_thicknesses }
}
