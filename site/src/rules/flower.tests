import ./step { steps }

fn bill_in(flower: Flower, depth: F64, skew: F64 = 0.0) -> Bill {
  tube = flower.tube()
  Bill { tip: tube.point_at(depth), angle: tube.line_to(depth) + skew }
}

test "nectar flows only to a bill that's inside and lined up" (species: Species, entry: Side) {
  flower = Flower(species, point(500, 500), entry)
  expect flower.flows_to(bill_in(flower, 20))
  expect not flower.flows_to(bill_in(flower, -1))
  expect not flower.flows_to(bill_in(flower, species.length + 1.0))
  expect not flower.flows_to(bill_in(flower, 20, skew: 0.35))
  expect not flower.flows_to(bill_in(flower, 20, skew: -0.35))
}

test "the last sip is at the end of the curve" (species: Species) {
  var flower = Flower(species, origin, :right)
  flower.nectar = 1
  expect not flower.flows_to(bill_in(flower, 20))
  expect flower.flows_to(bill_in(flower, species.length - 10.0))
  flower.nectar = 0
  expect not flower.flows_to(bill_in(flower, species.length - 10.0))
}

fn refilled_in(species: Species, ms: Int) -> Int {
  var flower = Flower { ..Flower(species, origin, :right), nectar: 0 }
  for step in steps(0, ms) { flower.refill(step) }
  flower.nectar
}

test "each kind refills at its own rate, until it's full" {
  expect Species.all.map(species => refilled_in(species, 10_000)) == [5, 10, 6, 4, 3]
  expect Species.all.map(species => refilled_in(species, 120_000)) == [16, 12, 22, 28, 38]
}

test "a blossom leans with the air, and springs back" {
  var flower = Flower(:sage, point(100, 100), :right)
  for step in steps(0, 6000) { flower.sway(point(20, 0), step.seconds()) }
  expect flower.tube().mouth.x.is_near(120, 0.1)
  for step in steps(0, 6000) { flower.sway(origin, step.seconds()) }
  expect flower.tube().mouth.x.is_near(100, 0.1)
}
