import ./step { steps }

const start = point(900, 600)

fn flown(steering: Steering, ms: Int, is_tired: Bool = false, focus: Focus? = none) -> Bird {
  var bird = Bird { tip: start }
  for step in steps(0, ms) { bird.fly(steering, focus, is_tired, step.seconds()) }
  bird
}

expect flown(:hover, 1000).tip == start
expect distance(flown(:toward(point(300, 200)), 4000).tip, point(300, 200)) < 0.1
expect flown(:along(point(-1, 1)), 9000).tip == point(50, 1080)
expect flown(:along(point(1, -1)), 9000).tip == point(1870, 50)

test "she can fly straight up" {
  bird = flown(:along(point(0, -1)), 1000)
  expect bird.tip.x == 900.0 and bird.tip.y < 300.0
}

test "a tap backs her up, and a hold turns her round and darts" {
  tapped = flown(:along(point(-1, 0)), 120)
  expect 894.0 < tapped.tip.x < 899.0 and tapped.facing == :right
  held = flown(:along(point(-1, 0)), 1000)
  expect held.is_darting() and held.turn == -1.0
}

test "a gentle push never builds into a dart" {
  expect flown(:along(point(0.5, 0)), 2000).velocity.x.is_near(23.0, 0.01)
}

test "she eases toward what she faces, but darts backward from it" {
  focus = Focus { gap: 10.0, inward: point(1, 0), facing: :right, pitch: 0.0 }
  expect flown(:along(point(1, 0)), 1000, focus: focus).tip.x < 950.0
  backing = flown(:along(point(-1, 0)), 1000, focus: focus)
  expect backing.is_darting() and backing.facing == :right
}

test "hovering, she turns round to face what's near" {
  focus = Focus { gap: 10.0, inward: point(-1, 0), facing: :left, pitch: 0.5 }
  bird = flown(:hover, 1000, focus: focus)
  expect bird.turn == -1.0 and bird.pitch.is_near(0.5, 0.01)
}

test "a tired bird still flies, but can't dart" {
  bird = flown(:toward(point(1800, 600)), 1000, is_tired: true)
  expect bird.tip.x > 1100.0 and not bird.is_darting()
}

test "her downdraft pushes down and away, and only nearby" {
  turn = each(1.0, -1.0)
  bird = Bird { tip: start, turn }
  air = bird.downdraft(start, 0.0)
  expect air.x * turn > 5.0 and air.y > 5.0
  expect bird.downdraft(start + point(400, 0), 0.0).length() == 0.0
}

test "a short hop is a glide at a flower, and quicker away from one" {
  near = Focus { gap: 10.0, inward: point(1, 0), facing: :right, pitch: 0.0 }
  hop = Steering.toward(start + point(100, 0))
  expect flown(hop, 120, focus: near).velocity.x < 130.0
  expect flown(hop, 120, focus: Focus { ..near, gap: 100.0 }).is_darting()
}
