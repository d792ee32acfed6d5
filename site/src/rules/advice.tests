import ./bird { Steering }
import ./brood { hatchlings, hungry }
import ./pilot
import ./plane { point }

expect advise(Day(1, 0, hatchlings)) == :tired
expect advise(Day(1, 39, hatchlings)) == :forage
expect advise(Day(1, 40, hatchlings)) == :deliver
expect advise(Day(1, 60, hatchlings)) == :brimming

fn at_mouth_of(index: Int) -> Day {
  var day = Day(4, 10, hatchlings)
  while day.world.docked != index and not day.is_over() {
    day.advance(100, pilot.into_flower(day, index))
  }

  day
}

fn obey(advice: Advice, forward: F64) -> Steering {
  match advice {
    :raise => :along(point(0, -1))
    :lower => :along(point(0, 1))
    :sipping => :hover
    else => :along(point(forward, 0))
  }
}

test "pressing the keys that the advice names drains every flower" {
  index = each(0..12)
  var day = at_mouth_of(index)
  for _ in 0..80 {
    if advise(day) == :drained { break }
    day.advance(100, obey(advise(day), day.world.flowers[index].entry.sign))
  }

  expect advise(day) == :drained and day.world.flowers[index].nectar <= 1
}

test "pushing straight on doesn't drain a curved flower" {
  index = each(3..12)
  var day = at_mouth_of(index)
  full = day.world.flowers[index].nectar
  day.advance(8000, :along(point(day.world.flowers[index].entry.sign, 0)))
  expect day.world.flowers[index].given < full
}

test "the advice at the nest names the chick that's fed" {
  (across, advice) =
    each((-40.0, Advice.feeding_pip), (40.0, Advice.feeding_fig), (0.0, Advice.feeding_both))
  var day = Day(1, 60, hatchlings)
  spot = day.world.nest.feeding_spot(day.brood) + point(across, 0)
  day.advance(2000, :toward(spot - point(0, 80)))
  expect advise(day) == :come_closer
  day.advance(1000, :toward(spot))
  expect advise(day) == advice
  expect (day.brood.pip.fed_today > 0, day.brood.fig.fed_today > 0)
    == (across <= 0.0, across >= 0.0)
}

test "in front of a flower, the advice is to go in by its mouth" {
  var day = Day(1, 15, hatchlings)
  day.advance(3000, :toward(day.world.flowers[0].tube().point_at(-40)))
  expect advise(day) == :approach
}

test "the advice at the nest says when she has nothing to give, or both chicks are full" {
  (load, pip, fig, advice) = each(
    (0, 30, 30, Advice.tired),
    (15, 0, 1, Advice.sated),
    (15, 0, 30, Advice.come_closer),
    (15, 30, 0, Advice.come_closer),
  )
  var day = Day(1, load, hungry(pip, fig))
  day.advance(1000, :toward(day.world.nest.feeding_spot(day.brood) - point(0, 80)))
  expect advise(day) == advice
}
