// The sample foam tables. Their figures are typical of each kind of foam, and are no maker's data.

pub type Grams = Int where 10 <= it <= 1_000_000

// `density` is in kilograms per cubic metre.
pub table Foam       | label: Str        | feel: Str   | density: Int {
  polyether          | "Polyether 22"    | "very soft" | 22
  polyester          | "Polyester 33"    | "soft"      | 33
  polyethylene       | "Polyethylene 35" | "firm"      | 35
  dense_polyethylene | "Polyethylene 65" | "very firm" | 65
}

pub table Thickness | mm: Int {
  mm25              | 25
  mm50              | 50
  mm75              | 75
  mm100             | 100
}

// A foam protects under a static load from `low` to `high` pascals. It does best under `best`,
// where a drop of 75 cm passes on `shock` times the force of gravity.
// The range spans a doubling at least, so one more pad can't go from too little foam to too much.
pub data Rating { low: Int, best: Int, high: Int, shock: Int }
  where 0 < low <= best <= high and low <= high / 2

pub table rating(foam: Foam, thickness: Thickness) -> Rating {
  :polyether          | :mm25  => Rating { low: 200, best: 350, high: 600, shock: 85 }
  :polyether          | :mm50  => Rating { low: 250, best: 500, high: 1000, shock: 48 }
  :polyether          | :mm75  => Rating { low: 300, best: 650, high: 1400, shock: 33 }
  :polyether          | :mm100 => Rating { low: 350, best: 800, high: 1800, shock: 25 }
  :polyester          | :mm25  => Rating { low: 600, best: 1100, high: 2000, shock: 80 }
  :polyester          | :mm50  => Rating { low: 800, best: 1600, high: 3200, shock: 42 }
  :polyester          | :mm75  => Rating { low: 1000, best: 2100, high: 4400, shock: 29 }
  :polyester          | :mm100 => Rating { low: 1200, best: 2600, high: 5600, shock: 22 }
  :polyethylene       | :mm25  => Rating { low: 1800, best: 3000, high: 5000, shock: 90 }
  :polyethylene       | :mm50  => Rating { low: 2500, best: 5000, high: 10_000, shock: 50 }
  :polyethylene       | :mm75  => Rating { low: 3200, best: 6500, high: 13_000, shock: 35 }
  :polyethylene       | :mm100 => Rating { low: 4000, best: 8000, high: 16_000, shock: 27 }
  :dense_polyethylene | :mm25  => Rating { low: 4500, best: 7500, high: 12_500, shock: 95 }
  :dense_polyethylene | :mm50  => Rating { low: 6000, best: 12_000, high: 24_000, shock: 54 }
  :dense_polyethylene | :mm75  => Rating { low: 7500, best: 15_000, high: 30_000, shock: 38 }
  :dense_polyethylene | :mm100 => Rating { low: 9000, best: 18_000, high: 36_000, shock: 30 }
}

// One gram on one square millimetre presses with this many pascals.
const gravity = 9810

// The static load in pascals.
pub fn load(weight: Grams, area: Int) -> F64 { F64(weight * gravity) / F64(area) }

// Whether this weight on this area is within the foam's range, with no rounding.
pub spec fn Rating.carries(self, weight: Grams, area: Int) -> Bool {
  @low * area <= weight * 9810 <= @high * area
}

// With less foam than this, in square millimetres, a drop crushes it flat.
pub fn Rating.least_area(self, weight: Grams) -> Int {
  claim every area: Int { (area >= result) == (weight * 9810 <= @high * area) }

  (weight * gravity).ceil_div(@high)
}

// With more foam than this, it's too stiff to give.
pub fn Rating.most_area(self, weight: Grams) -> Int {
  claim every area: Int { (area <= result) == (@low * area <= weight * 9810) }

  weight * gravity / @low
}

pub fn Rating.best_area(self, weight: Grams) -> Int { weight * gravity / @best }

// A sketch of the cushion curve, which is a quarter above its lowest at each end of the range.
pub fn Rating.shock_at(self, pascals: F64) -> F64 {
  best = F64(@best)
  edge = F64(if pascals < best { @low } else { @high })
  distance = (pascals / best).ln() / (edge / best).ln()
  F64(@shock) * (1.0 + distance * distance / 4.0)
}

// The shock from a drop of this many millimetres, given the one in the tables. Taking it to be in
// proportion is a simplification. Dividing last keeps a result of exactly a half exact.
pub fn from_drop(shock: F64, drop: Int) -> F64 { shock * F64(drop) / 750.0 }

// A shock as it's shown and compared, which is to the nearest G, with a half going up.
pub fn whole_g(shock: F64) -> Int { shock.round().to_int() else panic("a shock is finite") }

test "ten kilograms need from 98 to 392 square centimetres of firm foam" {
  firm = rating(:polyethylene, :mm50)
  expect firm.least_area(10_000) == 9810
  expect firm.best_area(10_000) == 19_620
  expect firm.most_area(10_000) == 39_240
  expect load(10_000, 19_620) == 5000.0
}

test "too much foam is as bad as too little" {
  firm = rating(:polyethylene, :mm50)
  shocks = [1250.0, 2500.0, 5000.0, 10_000.0].map(pascals => firm.shock_at(pascals).to_fixed(1))
  expect shocks == ["100.0", "62.5", "50.0", "62.5"]
}

// At these loads the curve is a whole number of quarters, so the answer can be worked out exactly.
test "a shock is scaled by the drop before it's rounded, and a half goes up" {
  it = rating(each(Foam.all), each(Thickness.all))
  (pascals, quarters) = each((it.best, 4), (it.low, 5), (it.high, 5))
  for drop in 100..=1500 {
    expect whole_g(from_drop(it.shock_at(F64(pascals)), drop))
      == (it.shock * quarters * drop + 1500) / 3000
  }
}

test "no load falls between one foam's range and the next" (thickness: Thickness) {
  at = each(1..Foam.all.size)
  expect rating(Foam.all[at], thickness).low <= rating(Foam.all[at - 1], thickness).high
}

// The claims read their ranges from the table too, so they can't catch a slip in it.
test "a firmer foam takes more load, and a thicker pad takes more and passes on less shock" {
  (kind, size) = (each(0..Foam.all.size), each(0..Thickness.all.size))
  it = rating(Foam.all[kind], Thickness.all[size])
  expect 2 * it.low <= it.high <= 6 * it.low
  if kind > 0 {
    softer = rating(Foam.all[kind - 1], Thickness.all[size])
    expect softer.low < it.low and softer.best < it.best and softer.high < it.high
  }

  if size > 0 {
    thinner = rating(Foam.all[kind], Thickness.all[size - 1])
    expect thinner.low < it.low and thinner.best < it.best and thinner.high < it.high
    expect thinner.shock > it.shock
  }
}
