// A player for tests, who steers with a pointer or the keys, and can only react ten times a second.
import ./bird { Steering }
import ./day { Day }
import ./plane { Point, distance, point }

const reaction_ms = 100

fn next_spot(day: Day, index: Int) -> Point {
  tube = day.world.flowers[index].tube()
  tip = day.world.bird.tip
  if day.world.docked == index {
    return tube.point_at(min(tube.locate(tip).depth + 10.0, tube.length - 6.0))
  }

  is_in_front = distance(tip, tube.point_at(-24)) < 20.0
  tube.point_at(if is_in_front { 5.0 } else { -28.0 })
}

pub fn into_flower(day: Day, index: Int) -> Steering { :toward(next_spot(day, index)) }

// Holds whichever arrow key, or pair of them, is nearest to the way in.
fn key_into_flower(day: Day, index: Int) -> Steering {
  way = (next_spot(day, index) - day.world.bird.tip).normalize_or_zero()
  :along(way.map(part => if part.abs() > 0.38 { 1.0.copysign(part) } else { 0.0 }))
}

pub fn drain(edit day: Day, index: Int, uses_keys: Bool = false) {
  while not day.is_over() and not day.ledger.is_full() and day.world.flowers[index].nectar > 0 {
    steering = if uses_keys { key_into_flower(day, index) } else { into_flower(day, index) }
    day.advance(reaction_ms, steering)

    // She backs out of any other flower that she blunders into on the way.
    if day.world.docked is some(other) and other != index {
      day.advance(800, :along(point(-day.world.flowers[other].entry.sign, -1)))
    }
  }
}

pub fn go_home(edit day: Day) {
  while not day.is_over()
      and day.ledger.carried > 3
      and day.brood.pip.hunger + day.brood.fig.hunger > 0 {
    day.advance(reaction_ms, :toward(day.world.nest.feeding_spot(day.brood)))
  }
}

// The first trumpet, and the three sages.
pub const trumpet = 0
pub const sage_a = 3
pub const sage_b = 4
pub const sage_c = 5

// In a dry year, this pollinates sages B and C.
pub fn tour_the_sages(edit day: Day) {
  for index in [sage_a, sage_b] { drain(edit day, index) }
  go_home(edit day)
  for index in [sage_c, trumpet, sage_a] { drain(edit day, index) }
}

fn best_flower(day: Day, pollen_worth: Int) -> Int {
  tip = day.world.bird.tip
  worth = List.filled_by(day.world.flowers.size, index => {
    flower = day.world.flowers[index]
    bonus = if flower.nectar > 0 and day.world.can_pollinate(index) { pollen_worth } else { 0 }
    F64(flower.nectar + bonus) / (distance(tip, flower.home) + 1200.0)
  })

  var best = 0
  for index, value in worth {
    if value > worth[best] { best = index }
  }

  best
}

// Forages until dusk, and dithers for a while before each flower. She values pollinating one at
// `pollen_worth` sips.
pub fn play(edit day: Day, dither_ms: Int = 0, pollen_worth: Int = 0) {
  while not day.is_over() {
    day.advance(dither_ms + reaction_ms, :hover)
    drain(edit day, best_flower(day, pollen_worth))
    if day.ledger.carried >= 36 { go_home(edit day) }
  }
}
