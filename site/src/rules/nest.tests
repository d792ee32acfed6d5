import ./brood { Chick }
import ./ledger { Sips }
import ./step { steps }

fn grown(pip: Sips, fig: Sips) -> Brood {
  Brood { pip: Chick { fed_before: pip }, fig: Chick { fed_before: fig } }
}

// The highest and the lowest that the rim goes in twenty seconds.
fn swing(brood: Brood) -> (F64, F64) {
  var nest = Nest(brood)
  var top = nest.sag, bottom = nest.sag
  for step in steps(0, 20_000) {
    nest.bob(brood, step)
    (top, bottom) = (min(top, nest.sag), max(bottom, nest.sag))
  }

  (top, bottom)
}

test "heavier chicks make the nest wider, lower and bouncier" {
  (light_top, light_bottom) = swing(grown(0, 0))
  (heavy_top, heavy_bottom) = swing(grown(400, 400))
  expect heavy_top > light_bottom
  expect heavy_bottom - heavy_top > 4.0 * (light_bottom - light_top)
  expect half_width(grown(400, 400)) > 1.5 * half_width(grown(0, 0))
}

test "the heavier chick sits lower" {
  brood = grown(200, 50)
  expect Nest(brood).seat(brood, :pip).y > Nest(brood).seat(brood, :fig).y
}

test "both chicks can be reached at once, however they've grown" (pip: u16, fig: u16) {
  brood = grown(pip, fig)
  nest = Nest(brood)
  expect nest.reach(brood, Bird { tip: nest.feeding_spot(brood) }) == Reach { pip: true, fig: true }
}

test "from one side she reaches one chick, and darting past she reaches neither" {
  brood = grown(0, 0)
  nest = Nest(brood)
  bird = Bird { tip: nest.gape(brood, :pip) - point(20, 0) }
  expect nest.reach(brood, bird) == Reach { pip: true, fig: false }
  expect nest.reach(brood, Bird { ..bird, velocity: point(400, 0) })
    == Reach { pip: false, fig: false }
}
