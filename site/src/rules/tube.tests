import math { pi }
import ./plane { distance }

// A quarter of the circle of radius 100 round (0, 100). It starts to the right and ends downward.
const quarter = Tube {
  mouth: point(0, 0),
  heading: 0.0,
  length: 50.0 * pi,
  radius: 10.0,
  bend: pi / 2.0,
  tolerance: 0.2,
}

fn bill(x: F64, y: F64, angle: F64 = 0.0) -> Bill { Bill { tip: point(x, y), angle } }

expect distance(quarter.point_at(quarter.length), point(100, 100)) < 1e-9
expect distance(quarter.point_at(quarter.length, offset: 10), point(90, 100)) < 1e-9

test "a tip is inside only between the mouth, the base and the walls" {
  expect quarter.holds_tip(bill(1, 0)) and not quarter.holds_tip(bill(-1, 0))
  expect quarter.holds_tip(bill(100, 99)) and not quarter.holds_tip(bill(100, 101))
  expect quarter.holds_tip(bill(1, 9)) and not quarter.holds_tip(bill(1, 11))
  expect quarter.holds_tip(bill(1, -9)) and not quarter.holds_tip(bill(1, -11))
}

test "going straight on leaves a curved tube" {
  expect quarter.holds_tip(bill(40, 0)) and not quarter.holds_tip(bill(50, 0))
}

test "a bill is lined up when it runs from the mouth to its tip" {
  // (60, 20) is on the middle line, and the angle to it from the mouth is 0.322.
  expect quarter.is_lined_up(bill(60, 20, angle: 0.13))
  expect quarter.is_lined_up(bill(60, 20, angle: 0.52))
  expect quarter.is_lined_up(bill(60, 20, angle: 0.32 + 2.0 * pi))
  expect not quarter.is_lined_up(bill(60, 20, angle: 0.11))
  expect not quarter.is_lined_up(bill(60, 20, angle: 0.53))
  expect not quarter.is_lined_up(bill(60, 20, angle: 0.32 + pi))
}

// Walks along the tube in tiny steps, with none of the formulas for an arc. It returns how far
// along the nearest step is, and how far that is from `position`.
fn nearest_by_walking(tube: Tube, position: Point) -> (F64, F64) {
  steps = 600
  stride = tube.length / F64(steps)
  var at = tube.mouth, nearest = (0.0, distance(tube.mouth, position))
  for step in 1..=steps {
    at += direction(tube.heading + tube.bend * (F64(step) - 0.5) / F64(steps)) * stride
    if distance(at, position) < nearest.1 { nearest = (F64(step) * stride, distance(at, position)) }
  }

  nearest
}

test "the inside of any tube agrees with a walk along it" (heading: i8, bend: i8, x: i8, y: i8) {
  tube = Tube { ..quarter, heading: F64(heading) / 20.0, length: 60.0, bend: F64(bend) / 85.0 }
  tried = bill(F64(x) / 2.0, F64(y) / 2.0)
  (depth, gap) = nearest_by_walking(tube, tried.tip)
  if gap > 10.1 { expect not tube.holds_tip(tried) }
  if gap < 9.9 and 0.2 < depth < 59.8 {
    expect tube.holds_tip(tried)
    place = tube.locate(tried.tip)
    expect place.depth.is_near(depth, 0.1)
    expect distance(tube.point_at(place.depth, offset: place.offset), tried.tip) < 1e-4
  }
}

test "a bill at any angle is inside just when a walk back along it stays within the walls" (
  heading: i8,
  bend: i8,
  depth: u8,
  offset: i8,
) {
  tube = Tube { ..quarter, heading: F64(heading) / 20.0, length: 80.0, bend: F64(bend) / 85.0 }
  tip = tube.point_at(1.0 + F64(depth) * 0.3, offset: F64(offset) / 13.0)
  for tilt in [-3.0, -1.5, -0.6, -0.3, -0.1, 0.0, 0.1, 0.3, 0.6, 1.5, 3.0] {
    tried = Bill { tip, angle: tube.heading + tube.bend / 3.0 + tilt }
    var at = tip, widest = 0.0
    while (at - tube.mouth).dot(direction(tube.heading)) > 0.0 and widest < 14.0 {
      widest = max(widest, nearest_by_walking(tube, at).1)
      at -= direction(tried.angle) * 0.5
    }

    if widest < 12.5 { expect tube.holds(tried) }
    if widest > 13.01 { expect not tube.holds(tried) }
  }
}
