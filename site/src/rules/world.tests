import ./brood { grown, hatchlings }
import ./step { steps }

// How widely something varies in twenty seconds, while she hovers well away from the flowers.
fn swing(day: Int, brood: Brood, measure: fn(World) -> F64) -> F64 {
  var world = World(day, brood)
  var least = measure(world), most = measure(world)
  for step in steps(0, 20_000) {
    world.move(:hover, false, brood, step)
    (least, most) = (min(least, measure(world)), max(most, measure(world)))
  }

  most - least
}

test "the nest bobs during a day, and further under heavier chicks" {
  expect 3.0 < swing(1, hatchlings, world => world.nest.rim().y) < 6.0
  expect 20.0 < swing(1, grown(400, 400), world => world.nest.rim().y) < 30.0
}

test "the nest sinks during a day, as the chicks put on weight" {
  var world = World(1, hatchlings)
  expect world.nest.rim().y == 564.0
  for step in steps(0, 10_000) {
    world.move(:hover, false, grown(400, 400), step)
    if step.end_ms > 3000 { expect world.nest.rim().y.is_near(600.0, 15.0) }
  }
}

test "every blossom sways in step with the day's wind, which is strongest on the last" {
  index = each(0..6)
  calm = swing(1, hatchlings, world => world.flowers[index].tube().mouth.x)
  expect 5.0 < calm < 15.0
  for (day, wind) in [(2, 0.8), (3, 1.0), (4, 1.0), (5, 1.7)] {
    swayed = swing(day, hatchlings, world => world.flowers[index].tube().mouth.x)
    expect (swayed / calm).is_near(wind / 0.6, 0.001)
  }
}

test "she keeps facing the flower that she's in, even if another swings nearer" {
  var world = World(1, hatchlings)
  world.bird.tip = world.flowers[0].tube().point_at(60)
  world.flowers[2].stem.shift = world.bird.tip - world.flowers[2].home
  expect world.nearby(hatchlings) == :flower(2)
  world.docked = 0
  expect world.nearby(hatchlings) == :flower(0)
}
