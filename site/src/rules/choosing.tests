import random
import ../findings
import ./crate { Crate }
import ./design { Door, DropHeight, Hundredths, Kilograms, Length, Object, Route }
import ./fixtures { add_random_zone, plain_object }

fn cube(side: Length, weight: Kilograms) -> Object { plain_object(side, side, side, weight) }

// An object of up to 900 mm and 160 kg, with a few areas. Small and light ones are the likeliest.
fn random_object(seed: u32) -> Object {
  var rng = random.new(seed)
  sizes = List.filled_by(3, _ => Length(10 + rng.below(300 * (1 + rng.below(3)))))
  weight = Kilograms(Hundredths.units(1 + rng.below(16 << rng.below(11))))
  var object = plain_object(sizes[0], sizes[1], sizes[2], weight)
  for _ in 0..rng.below(6) {
    face = Face.all[rng.below(6)]
    add_random_zone(edit object, face, edit rng)
  }

  object
}

// What the registrar reads of one face, after she has chosen a pair for them all.
data Seen { pair: (Foam, Thickness), shock: Int, is_warned: Bool }

// The crate for each of the sixteen pairs, from the softest foam to the firmest.
fn by_hand(plan: Design) -> List<((Foam, Thickness), Crate)> {
  Foam.all.flat_map(kind => Thickness.all.map(thickness => {
    (
      (kind, thickness),
      crate.build(Design { ..copy plan, packing: Packing { foam: kind, thickness } }),
    )
  }))
}

fn seen_on(face: Face, tries: [((Foam, Thickness), Crate)]) -> List<Seen> {
  tries.filter_map(((pair, built)) => {
    said = findings.about_face(built.cushion_on(face), built)
    shock = try built.cushion_on(face).shock(built.drop)
    Seen { pair, shock, is_warned: said.any(it => it.severity == :warning) }
  })
}

fn keep_least(edit seen: List<Seen>, measure: fn(Seen) -> Int) {
  least = seen.map(measure).min()
  seen.retain(it => measure(it) == least)
}

test "each face gets the pair that she'd settle on after trying all sixteen" (
  seed: u32,
  packing: Packing,
  drop: DropHeight,
  limit: Fragility,
) {
  object = Object { ..random_object(seed), fragility: limit }
  plan = Design { object, packing, route: Route { doors: [], drop } }
  (chosen, tries) = (choose(plan), by_hand(plan))
  for face in Face.all {
    var left = seen_on(face, tries)
    if left.any(it => it.shock <= limit) {
      left.retain(it => it.shock <= limit)
      if left.any(it => not it.is_warned) { left.retain(it => not it.is_warned) }
      keep_least(edit left, it => it.pair.1.mm)
      keep_least(edit left, it => it.shock)
    } else {
      keep_least(edit left, it => it.shock)
      keep_least(edit left, it => it.pair.1.mm)
    }

    expected = left.first()?.pair else (packing.foam_for(face), packing.thickness_for(face))
    expect (chosen.foam_for(face), chosen.thickness_for(face)) == expected
  }

  if Face.all.all(face => chosen.foam_for(face) == chosen.foam_for(:top)) {
    expect chosen.foam == chosen.foam_for(:top) and chosen.face_foams.is_empty()
  }

  if Face.all.all(face => chosen.thickness_for(face) == chosen.thickness_for(:top)) {
    expect chosen.thickness == chosen.thickness_for(:top) and chosen.face_thicknesses.is_empty()
  }

  expect choose(Design { ..plan, packing: chosen }) == chosen
}

// The pads are drawn first, and then a fragility and a lift that only just allow them.
test "if some foams and thicknesses earn the all-clear, the choice does too" (seed: u32) {
  var rng = random.new(seed)
  var plan = Design { object: random_object(seed), packing: Packing {}, route: Route { doors: [] } }
  tries = by_hand(plan)
  for face in Face.all {
    steady = seen_on(face, tries).filter(it => not it.is_warned)
    if steady.is_empty() { return }
    (kind, thickness) = steady[rng.below(steady.size)].pair
    plan.packing.face_foams[face] = kind
    plan.packing.face_thicknesses[face] = thickness
  }

  built = crate.build(plan)
  (_, worst) = built.worst_shock() else panic("a face is flagged")
  room = block.Axis.all.map(axis => built.stack.outside.length(axis) + 50)
  plan.object.fragility = worst
  plan.route.doors = [Door { id: 1, name: "", width: room[0], depth: room[1], height: room[2] }]
  expect findings.about(crate.build(plan)).is_empty()

  plan.packing = choose(Design { ..copy plan, packing: Packing {} })
  expect findings.about(crate.build(plan)).is_empty()
}

test "a tie goes to the softer foam" {
  // From 100 mm, 25 mm of Polyether 22 passes on 11.3 G, and Polyester 33 passes on 10.7.
  object = Object { ..cube(400, 2), fragility: 11 }
  chosen = choose(Design { object, packing: Packing {}, route: Route { doors: [], drop: 100 } })
  expect chosen == Packing { foam: :polyether, thickness: :mm25 }
}

test "a choice is made at each end of the limits" {
  object = Object { ..cube(each(10, 25, 5000), each(0.01, 1000)), fragility: each(10, 200) }
  plan = Design { object, packing: Packing {}, route: Route { doors: [], drop: each(100, 1500) } }
  is_padded = crate.build(Design { ..copy plan, packing: choose(plan) }).worst_shock() is not none
  expect is_padded == by_hand(plan).any(it => it.1.worst_shock() is not none)
}
