import ./brood { Chick }
import ./pilot
import ./plane { point }

const hatchlings = Brood { pip: Chick {}, fig: Chick {} }

test "hovering burns a sip in 1.2 seconds, until there are none" {
  var day = Day(1, 15, hatchlings)
  day.advance(12_000, :hover)
  expect (day.ledger.carried, day.ledger.burned) == (5, 10)
  day.advance(999_000, :hover)
  expect (day.ledger.carried, day.ledger.burned, day.elapsed_ms) == (0, 15, 80_000)
}

test "every flower can be drained in a few seconds, even on the windy day" {
  index = each(0..12)
  var day = Day(5, 10, hatchlings)
  full = day.world.flowers[index].nectar
  pilot.drain(edit day, index)
  expect day.elapsed_ms < 9000
  expect day.ledger.sipped >= full and day.ledger.sipped == day.world.flowers[index].given
  expect day.route.stops.map(stop => (stop.site, stop.sips))
    == [(:flower(index), day.ledger.sipped)]
}

test "a bill that comes through the side of a flower gets nothing" {
  var day = Day(1, 15, hatchlings)
  middle = day.world.flowers[0].tube().point_at(42)
  day.advance(3000, :toward(middle - point(0, 90)))
  for _ in 0..30 {
    day.advance(100, :toward(day.world.flowers[0].tube().point_at(35)))
  }

  expect day.world.flowers[0].tube().holds(day.world.bird.bill())
  expect day.ledger.sipped == 0
}

test "her downdraft pushes a blossom away before she touches it" {
  var near = Day(1, 15, hatchlings), far = Day(1, 15, hatchlings)
  near.advance(5000, :toward(near.world.flowers[0].tube().point_at(-25)))
  far.advance(5000, :hover)
  pushed = near.world.flowers[0].stem.shift - far.world.flowers[0].stem.shift
  expect near.world.docked is none and pushed.x > 5.0 and pushed.y > 3.0
}

test "a full crop leaves the rest in the flower" {
  var day = Day(4, 60, hatchlings)
  day.advance(1200, :hover)
  pilot.drain(edit day, 10)
  day.advance(300, :hover)
  expect day.ledger.carried == 60 and day.ledger.sipped == day.ledger.burned
  expect day.world.flowers[10].nectar > 30
}

test "between the two, she feeds the hungrier chick" {
  (pip, fig) = each((0, 35), (35, 0))
  var day = Day(1, 15, Brood { pip: Chick { hunger: pip }, fig: Chick { hunger: fig } })
  spot = day.world.nest.feeding_spot(day.brood)
  day.advance(3000, :toward(spot - point(0, 80)))
  day.advance(3000, :toward(spot))
  expect day.ledger.fed == 12
  expect day.brood.pip.fed_today == if pip > fig { 12 } else { 0 }
}

type Move = drain(u8) | go_home | push(i8, i8) | point_at(u8, u8)

test "the route accounts for every sip, however she flies" (moves: List<Move>) {
  var day = Day(5, 15, hatchlings)
  for move in moves[..min(moves.size, 6)] {
    match move {
      :drain(index) => pilot.drain(edit day, index % 12)
      :go_home => pilot.go_home(edit day)
      :push(x, y) => day.advance(700, :along(point(F64(x), F64(y))))
      :point_at(x, y) => day.advance(700, :toward(point(F64(x), F64(y)) * 8.0))
    }
  }

  expect day.route.dockings().sum(stop => stop.sips) == day.ledger.sipped
  expect day.route.stops.sum(stop => stop.sips) == day.ledger.sipped + day.ledger.fed
  expect day.route.marks.size == day.elapsed_ms / 60
  expect day.world.flowers.all(flower => flower.stem.shift.length() < 120.0)
}

test "pointing from a flower's mouth to its base eases her in, and doesn't dart her through" {
  var day = Day(1, 15, hatchlings)
  day.advance(3000, :toward(day.world.flowers[0].tube().point_at(-15)))
  day.advance(1000, :toward(day.world.flowers[0].tube().point_at(60)))
  expect day.world.docked == 0 and day.ledger.sipped > 0
}
