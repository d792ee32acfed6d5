import ./plane { direction, distance }
import ./step { steps }

fn bill_in(flower: Flower, depth: F64, skew: F64 = 0.0) -> Bill {
  tube = flower.tube()
  Bill { tip: tube.point_at(depth), angle: tube.line_to(depth) + skew }
}

test "nectar flows only to a bill that's inside and lined up" (species: Species, entry: Side) {
  flower = Flower(species, point(500, 500), entry)
  expect flower.flows_to(bill_in(flower, 20))
  expect not flower.flows_to(bill_in(flower, -1))
  expect not flower.flows_to(bill_in(flower, species.length + 1.0))
  expect not flower.flows_to(bill_in(flower, 20, skew: 0.35))
  expect not flower.flows_to(bill_in(flower, 20, skew: -0.35))
}

// These are written out again, and not read from Species, so that a slip there is noticed.
data Shape { pitch: F64, bend: F64, length: Int, radius: F64, tolerance: F64 }

table shape_of(species: Species) -> Shape {
  :trumpet   => Shape { pitch: 0.2, bend: 0.0, length: 64, radius: 12.0, tolerance: 0.33 }
  :sage      => Shape { pitch: -0.1, bend: 0.8, length: 66, radius: 11.5, tolerance: 0.30 }
  :fuchsia   => Shape { pitch: -0.4, bend: -0.85, length: 72, radius: 11.0, tolerance: 0.28 }
  :columbine => Shape { pitch: 0.15, bend: -1.2, length: 80, radius: 10.5, tolerance: 0.26 }
  :heliconia => Shape { pitch: -0.4, bend: 1.4, length: 82, radius: 10.5, tolerance: 0.24 }
}

fn Shape.heading(self, depth: F64) -> F64 { @pitch + @bend * depth / F64(@length) }

// The tube's middle at each whole depth up to this one, from a mouth at the origin. It's found by
// walking to the right, with none of the game's formulas for a tube.
fn Shape.middles(self, depth: Int) -> List<Point> {
  var middles: List<Point> = [origin]
  for pace in 0..depth {
    middles.push(middles[pace] + direction(@heading(F64(pace) + 0.5)))
  }

  middles
}

// A bill that runs from the mouth to this depth.
fn Shape.bill(self, entry: Side, depth: Int, offset: F64 = 0.0, skew: F64 = 0.0) -> Bill {
  middle = @middles(depth)[depth]
  tip = middle + direction(@heading(F64(depth)) + pi / 2.0) * offset
  angle = middle.y.atan2(middle.x) + skew
  if entry == :right { return Bill { tip, angle } }
  Bill { tip: point(-tip.x, tip.y), angle: pi - angle }
}

// How far that bill gets from the middle, at 200 points from its tip back to the mouth.
fn Shape.widest_gap(self, depth: Int, offset: F64 = 0.0, skew: F64 = 0.0) -> F64 {
  (bill, middles) = (@bill(:right, depth, offset: offset, skew: skew), @middles(@length))
  (forward, inward) = (direction(bill.angle), direction(@pitch))
  at_mouth = bill.tip - forward * (bill.tip.dot(inward) / forward.dot(inward))
  var widest = 0.0
  for i in 0..=200 {
    at = bill.tip.mix(at_mouth, F64(i) / 200.0)
    var gap = distance(at, origin)
    for middle in middles { gap = min(gap, distance(at, middle)) }
    widest = max(widest, gap)
  }

  widest
}

expect [0.0, -0.05, -0.2].map(skew => shape_of(:heliconia).widest_gap(70, skew: skew).to_fixed(1))
  == ["10.2", "11.9", "17.7"]

test "a lined-up bill drinks just when its shaft is nowhere more than 3 outside the hollow" {
  (species, entry) = (Species.all[each(0..Species.all.size)], each(Side.left, Side.right))
  (flower, shape) = (Flower(species, origin, entry), shape_of(species))
  for depth in 15..shape.length by 6 {
    for across in -3..=3 {
      for tilt in -3..=3 {
        (offset, skew) = (0.33 * F64(across) * shape.radius, 0.33 * F64(tilt) * shape.tolerance)
        flows = flower.flows_to(shape.bill(entry, depth, offset: offset, skew: skew))
        outside = shape.widest_gap(depth, offset: offset, skew: skew) - shape.radius

        // The walk is good to about a hundredth of a unit.
        if outside < 2.98 { expect flows }
        if outside > 3.02 { expect not flows }
      }
    }
  }
}

test "each kind gives nectar along its own curve, up to its walls and its base" {
  (species, entry) = (Species.all[each(0..Species.all.size)], each(Side.left, Side.right))
  (flower, shape) = (Flower(species, origin, entry), shape_of(species))
  for depth in 15..shape.length {
    for side in [-1.0, 1.0] {
      offset = side * (shape.radius - 0.1)
      bill = shape.bill(entry, depth, offset: offset)
      expect flower.tube().holds_tip(bill)
      expect flower.flows_to(bill) or shape.widest_gap(depth, offset: offset) > shape.radius + 2.98
      expect not flower.flows_to(shape.bill(entry, depth, offset: side * (shape.radius + 0.1)))
    }
  }

  expect not flower.flows_to(shape.bill(entry, shape.length + 1))
}

test "each kind gives nectar to a crooked bill up to its own limit" {
  (species, entry) = (Species.all[each(0..Species.all.size)], each(Side.left, Side.right))
  (flower, shape) = (Flower(species, origin, entry), shape_of(species))
  for depth in 15..shape.length {
    for side in [-1.0, 1.0] {
      skew = side * (shape.tolerance - 0.002)
      bill = shape.bill(entry, depth, skew: skew)
      expect flower.tube().is_lined_up(bill)
      expect flower.flows_to(bill) or shape.widest_gap(depth, skew: skew) > shape.radius + 2.98
      expect not flower.flows_to(shape.bill(entry, depth, skew: side * (shape.tolerance + 0.002)))
    }
  }
}

test "the tube goes with a blossom that has swayed" {
  flower = Flower { ..Flower(:sage, origin, :right), stem: Stem { shift: point(40, 0) } }
  bill = shape_of(:sage).bill(:right, 30)
  expect not flower.flows_to(bill)
  expect flower.flows_to(Bill { ..bill, tip: bill.tip + point(40, 0) })
}

// A heliconia's nectar begins 27.9 deep when it's full, and 54.9 when it's half full.
test "her tongue reaches 14 units past her bill" {
  (nectar, depth) = each((38, 14), (19, 41))
  flower = Flower { ..Flower(:heliconia, origin, :right), nectar }
  expect flower.flows_to(shape_of(:heliconia).bill(:right, depth))
  expect not flower.flows_to(shape_of(:heliconia).bill(:right, depth - 1))
}

test "the last sip is at the end of the curve" (species: Species) {
  var flower = Flower(species, origin, :right)
  flower.nectar = 1
  expect not flower.flows_to(bill_in(flower, 20))
  expect flower.flows_to(bill_in(flower, species.length - 10.0))
  flower.nectar = 0
  expect not flower.flows_to(bill_in(flower, species.length - 10.0))
}

fn refilled_in(species: Species, ms: Int, year: Year = 1, is_pollinated: Bool = false) -> Int {
  var flower = Flower { ..Flower(species, origin, :right), nectar: 0, is_pollinated }
  for step in steps(0, ms) { flower.refill(year, step) }
  flower.nectar
}

test "each kind refills at its own rate, until it's full" {
  expect Species.all.map(species => refilled_in(species, 10_000)) == [5, 10, 6, 4, 3]
  expect Species.all.map(species => refilled_in(species, 120_000)) == [16, 12, 22, 28, 38]
}

test "a sip takes 3, 4 and 6 times as long in the dry years" {
  (year, times) = each((2, 3), (3, 4), (4, 6))
  for i, ms in [2000, 1000, 1500, 2500, 3000] {
    expect refilled_in(Species.all[i], ms * times - 1, year: year) == 0
    expect refilled_in(Species.all[i], ms * times, year: year) == 1
  }
}

test "a pollinated flower refills in half the time" {
  (species, ms, year, sips) = each(
    (Species.sage, 12_000, 2, 4),
    (Species.sage, 12_000, 3, 3),
    (Species.heliconia, 36_000, 4, 2),
  )
  expect refilled_in(species, ms, year: year) == sips
  expect refilled_in(species, ms, year: year, is_pollinated: true) == 2 * sips
}

test "a blossom leans with the air, and springs back" {
  var flower = Flower(:sage, point(100, 100), :right)
  for step in steps(0, 6000) { flower.sway(point(20, 0), step.seconds()) }
  expect flower.tube().mouth.x.is_near(120, 0.1)
  for step in steps(0, 6000) { flower.sway(origin, step.seconds()) }
  expect flower.tube().mouth.x.is_near(100, 0.1)
}

test "the same air moves a fuchsia furthest, and a trumpet least" {
  leans = Species.all.map(species => {
    var flower = Flower(species, origin, :right)
    for step in steps(0, 8000) { flower.sway(point(20, 0), step.seconds()) }
    flower.tube().mouth.x.round()
  })

  expect leans == [16.0, 20.0, 27.0, 23.0, 18.0]
}
