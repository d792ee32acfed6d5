// What happens when a bill meets a blossom. The only way in is through the mouth, and slowly.
import ./bird { Bird, Focus }
import ./flower { Flower }
import ./plane { Point, direction, distance }
import ./tube { Bill, Place, Tube }

// The petals make a funnel this long in front of the mouth.
const funnel_length = 12.0

// The tip of the bill stops this far short of a wall.
const clearance = 1.5

// A blossom that's shoved this far from home slips off the bill.
const longest_shove = 58.0

// The tube grips the bill this far behind its tip, so a tip that strays to one side levers it
// askew.
const grip_length = 26.0

fn room_at(tube: Tube, depth: F64) -> F64 { tube.radius - clearance + max(-depth, 0.0) }

pub fn can_enter(bird: Bird, flower: Flower) -> Bool {
  tube = flower.tube()
  place = tube.locate(bird.tip)
  is_at_mouth =
    -funnel_length < place.depth <= 4.0 and place.offset.abs() <= room_at(tube, place.depth)
  is_at_mouth and tube.skew(bird.bill()) < 0.9 and not bird.is_darting()
}

// Keeps a docked bill within the walls. The blossom gives way as much as the bird does. Returns
// false if the bill has come out.
pub fn hold(edit bird: Bird, edit flower: Flower) -> Bool {
  tube = flower.tube()
  place = tube.locate(bird.tip)
  if place.depth <= -funnel_length { return false }

  overlap = bird.tip - nearest_inside(tube, place)
  if overlap.length() < 1e-3 { return true }
  if bird.is_darting() or flower.stem.shift.length() > longest_shove {
    flower.stem.velocity += bird.velocity * 0.25
    return false
  }

  flower.stem.shift += overlap / 2.0
  bird.tip -= overlap / 2.0
  true
}

fn nearest_inside(tube: Tube, place: Place) -> Point {
  room = room_at(tube, place.depth)
  tube.point_at(min(place.depth, tube.length - clearance), offset: place.offset.clamp(-room, room))
}

// The angle that her bill settles at while its tip stays in this place.
fn resting_angle(tube: Tube, place: Place) -> F64 {
  tube.line_to(place.depth) + place.offset.atan2(grip_length)
}

// Moving a docked tip also levers the bill, so most of a deep shaft goes the other way.
pub fn nudged(bill: Bill, tube: Tube, nudge: Point) -> Bill {
  tip = bill.tip + nudge
  turn = resting_angle(tube, tube.locate(tip)) - resting_angle(tube, tube.locate(bill.tip))
  Bill { tip, angle: bill.angle + turn }
}

pub fn focus_on(flower: Flower, tip: Point, is_docked: Bool) -> Focus {
  tube = flower.tube()
  place = if is_docked { tube.locate(tip) } else { Place { depth: 0.0, offset: 0.0 } }
  aim = direction(resting_angle(tube, place))
  Focus {
    gap: if is_docked { 0.0 } else { distance(tip, tube.mouth) },
    inward: direction(tube.heading),
    facing: flower.entry,
    pitch: aim.y.atan2(aim.x * flower.entry.sign),
  }
}
