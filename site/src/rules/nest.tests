import ./brood { grown, hatchlings }
import ./plane { direction }
import ./step { steps }

// The highest and the lowest that the rim goes in twenty seconds.
fn swing(brood: Brood) -> (F64, F64) {
  var nest = Nest(brood)
  var top = nest.rim().y, bottom = nest.rim().y
  for step in steps(0, 20_000) {
    nest.bob(brood, step)
    (top, bottom) = (min(top, nest.rim().y), max(bottom, nest.rim().y))
  }

  (top, bottom)
}

test "heavier chicks make the nest wider, lower and bouncier" {
  (light_top, light_bottom) = swing(hatchlings)
  (heavy_top, heavy_bottom) = swing(grown(400, 400))
  expect heavy_top > light_bottom
  expect heavy_bottom - heavy_top > 4.0 * (light_bottom - light_top)
  expect half_width(grown(400, 400)) > 1.5 * half_width(hatchlings)
}

test "the heavier chick sits lower" {
  brood = grown(200, 50)
  expect Nest(brood).seat(brood, :pip).y > Nest(brood).seat(brood, :fig).y
}

test "both chicks can be reached at once, however they've grown" (pip: u16, fig: u16) {
  brood = grown(pip, fig)
  nest = Nest(brood)
  expect nest.reach(brood, Bird { tip: nest.feeding_spot(brood) }) == Reach { pip: true, fig: true }
}

test "from one side she reaches one chick, and darting past she reaches neither" {
  brood = hatchlings
  nest = Nest(brood)
  bird = Bird { tip: nest.gape(brood, :pip) - point(20, 0) }
  expect nest.reach(brood, bird) == Reach { pip: true, fig: false }
  expect nest.reach(brood, Bird { ..bird, velocity: point(400, 0) })
    == Reach { pip: false, fig: false }
}

// These gapes were worked out by hand. An empty nest's rim would be at (960, 560).
test "a chick is in reach up to 42 units from its gape, from every side and at every size" {
  (brood, pip_gape, fig_gape) = each(
    (hatchlings, point(939.76, 532), point(980.24, 532)),
    (grown(400, 0), point(933.6, 527.92), point(986.4, 542.08)),
    (grown(0, 400), point(933.6, 542.08), point(986.4, 527.92)),
    (grown(400, 900), point(927.44, 538), point(992.56, 538)),
  )
  nest = Nest(brood)
  for spoke in 0..13 {
    (near, far) = (direction(F64(spoke) / 2.0) * 41.9, direction(F64(spoke) / 2.0) * 42.1)
    expect nest.reach(brood, Bird { tip: pip_gape + near }).pip
    expect nest.reach(brood, Bird { tip: fig_gape + near }).fig
    expect not nest.reach(brood, Bird { tip: pip_gape + far }).pip
    expect not nest.reach(brood, Bird { tip: fig_gape + far }).fig
  }
}

test "a dip of the nest takes a chick out of reach" {
  bird = Bird { tip: point(940, 492) }
  expect Nest { sag: 4.0 }.reach(hatchlings, bird).pip
  expect not Nest { sag: 7.0 }.reach(hatchlings, bird).pip
}

test "she can feed at speeds up to 260" {
  brood = hatchlings
  bird = Bird { tip: point(960, 532), velocity: point(0, 260) }
  expect Nest(brood).reach(brood, bird).pip
  expect not Nest(brood).reach(brood, Bird { ..bird, velocity: point(0, 261) }).pip
}

test "she turns to the nest from beside it, and keeps her heading over it" {
  (brood, facing) = (hatchlings, each(Side.left, Side.right))
  turned = [900.0, 940.0, 980.0, 1020.0].map(
    x => Nest(brood).focus(brood, Bird { tip: point(x, 500), facing }).facing
  )
  expect turned == [:right, facing, facing, :left]
}
