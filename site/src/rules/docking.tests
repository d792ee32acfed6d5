import ./flower { Side }
import ./plane { origin, point }
import ./species { Species }

const sage = Flower(:sage, origin, :right)

fn bird_at(depth: F64, offset: F64 = 0.0) -> Bird {
  Bird { tip: sage.tube().point_at(depth, offset: offset) }
}

test "a bill goes in by the mouth, slowly and tip first" {
  expect can_enter(bird_at(0), sage)
  expect can_enter(bird_at(-10, offset: 18), sage)
  expect not can_enter(bird_at(0, offset: 18), sage)
  expect not can_enter(bird_at(25), sage)
  expect not can_enter(Bird { ..bird_at(0), velocity: point(400, 0) }, sage)
  expect not can_enter(Bird { ..bird_at(0), turn: -1.0 }, sage)
}

test "a bill on the middle line touches nothing" {
  var bird = bird_at(30), flower = sage
  expect hold(edit bird, edit flower)
  expect flower == sage and bird == bird_at(30)
}

test "a bill that leans on a wall is stopped, and shoves the blossom" {
  var bird = bird_at(20, offset: 14), flower = sage
  expect hold(edit bird, edit flower)
  expect flower.tube().holds(bird.bill())
  expect flower.stem.shift.length().is_near(2.0, 1e-6)
}

test "she comes out by backing up, or by darting off" {
  var bird = each(bird_at(-13), Bird { ..bird_at(20, offset: 12), velocity: point(0, 400) })
  var flower = sage
  expect not hold(edit bird, edit flower)
}

test "a bill that rides a wall is never lined up" (kind: Species, entry: Side) {
  blossom = Flower(kind, origin, entry)
  tube = blossom.tube()
  offset = each(-1.0, 0.0, 1.0) * room_at(tube, 30)
  tip = tube.point_at(30, offset: offset)
  bird = Bird { tip, turn: entry.sign, pitch: focus_on(blossom, tip, true).pitch }
  expect tube.is_lined_up(bird.bill()) == (offset == 0.0)
}

test "a tip that strays downward tips her bill down, whichever way she faces" {
  trumpet = Flower(:trumpet, origin, each(Side.left, Side.right))
  middle = trumpet.tube().point_at(30)
  expect focus_on(trumpet, middle + point(0, 5), true).pitch > 0.3
  expect focus_on(trumpet, middle - point(0, 5), true).pitch < 0.1
}

test "a blossom that's dragged too far slips off her bill, and swings on" {
  var flower = sage
  flower.stem.shift = point(0, 60)
  var bird = Bird { tip: flower.tube().point_at(20, offset: 12), velocity: point(0, 100) }
  expect not hold(edit bird, edit flower)
  expect flower.stem.velocity.y > 0.0
}
