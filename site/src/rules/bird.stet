// How the mother flies. The player steers the tip of her bill, and the rest of her follows it.
import ./flower { Side }
import ./garden
import ./plane { Point, catch_up, distance, limited, mix, origin, point, ramp }
import ./tube { Bill }

const dart_speed = 640.0
const tired_speed = 250.0
const gliding_speed = 130.0
const easing_speed = 46.0

// Above this speed she's darting, and can't dock or feed.
const fastest_hover = 260.0

// Below this speed she backs up, and above it she turns round.
const turning_speed = 170.0

const tip_to_head = 98.0
const downdraft_strength = 19.0

// Her tip stays this far inside the garden.
const border_width = 50.0

// A pointer gives her a place to go. Keys or a thumb give her a push, whose length is up to 1.
pub type Steering = hover | toward(Point) | along(Point)

// Something close by that she turns to face.
pub data Focus { gap: F64, inward: Point, facing: Side, pitch: F64 }

pub data Bird {
  tip: Point,
  velocity: Point = origin,
  facing: Side = :right,
  // This follows `facing`, passing from 1 to -1 as she spins round to the left.
  turn: F64 = 1.0,
  pitch: F64 = 0.0,
  // This builds from 0 to 1 during a push, so that a tap is a nudge and a hold is a dart.
  haste: F64 = 0.0,
}

pub fn Bird.bill(self) -> Bill {
  Bill { tip: @tip, angle: @pitch.sin().atan2(@turn * @pitch.cos()) }
}

pub fn Bird.is_darting(self) -> Bool { @velocity.length() > fastest_hover }

pub fn Bird.fly(edit self, steering: Steering, focus: Focus?, is_tired: Bool, seconds: F64) {
  @haste = match steering {
    :along(push) =>
      min(@haste + 1.7 * seconds, haste_limit(push, focus) * ramp(push.length(), 0.5, 1.0))
    else => 0.0
  }

  wanted =
    limited(@wanted_velocity(steering, focus), if is_tired { tired_speed } else { dart_speed })
  @velocity = @velocity.mix(wanted, catch_up(16.0, seconds))

  // The garden's border takes away the speed that it stops, so pushing against it isn't darting.
  unhindered = @tip + @velocity * seconds
  reached = kept_in_garden(unhindered)
  if reached != unhindered { @velocity = (reached - @tip) / seconds }
  @tip = reached
  @face(focus, seconds)
}

// She slows down by herself near a flower or the nest, unless she's leaving it.
fn haste_limit(push: Point, focus: Focus?) -> F64 {
  near = focus else return 1.0
  is_leaving = push.normalize_or_zero().dot(near.inward) < -0.5
  if is_leaving { 1.0 } else { ramp(near.gap, 20.0, 140.0) }
}

// A short hop at a flower or the nest is meant as an approach, however quickly the pointer moved.
fn speed_limit(hop: F64, focus: Focus?) -> F64 {
  if focus is some(near) and near.gap < 40.0 and hop < 110.0 { gliding_speed } else { dart_speed }
}

fn Bird.wanted_velocity(self, steering: Steering, focus: Focus?) -> Point {
  match steering {
    :hover => origin
    :toward(goal) => limited((goal - @tip) * 4.5, speed_limit(distance(goal, @tip), focus))
    :along(push) => limited(push, 1.0) * mix(easing_speed, dart_speed, @haste * @haste)
  }
}

fn Bird.face(edit self, focus: Focus?, seconds: F64) {
  var wanted_pitch = @velocity.y / dart_speed * 0.45
  if focus is some(near) and (near.facing == @facing or not @is_darting()) {
    @facing = near.facing
    wanted_pitch = near.pitch
  } else if @velocity.x.abs() > turning_speed {
    @facing = if @velocity.x > 0.0 { :right } else { :left }
  }

  @turn += (@facing.sign - @turn).clamp(-8.0 * seconds, 8.0 * seconds)
  @pitch = mix(@pitch, wanted_pitch, catch_up(7.0, seconds))
}

fn kept_in_garden(at: Point) -> Point {
  point(
    at.x.clamp(border_width, garden.width - border_width),
    at.y.clamp(border_width, garden.ground - border_width),
  )
}

pub fn Bird.head(self) -> Point {
  @tip - point(@turn * @pitch.cos(), @pitch.sin()) * tip_to_head
}

pub fn Bird.wings(self) -> Point { @head() - point(17.0 * @turn, 10.0) }

// The air from her wings, which pushes things down and away from her, and comes in slow pulses.
pub fn Bird.downdraft(self, at: Point, clock: F64) -> Point {
  away = ((at - @wings()).normalize_or_zero() + point(0.0, 0.5)).normalize_or_zero()
  pulse = 1.0 + 0.16 * (clock * 2.1).sin()
  away * (downdraft_strength * pulse * ramp(distance(at, @wings()), 270.0, 70.0))
}
