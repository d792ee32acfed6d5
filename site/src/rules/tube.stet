// A flower's tube, which is an arc of a circle, and how a bill fits into it.
import ./plane { Point, direction, point, turn_between }

pub data Tube {
  mouth: Point,
  // The way into the tube at its mouth.
  heading: F64,
  length: F64,
  radius: F64,
  // How far it turns between its mouth and its base.
  bend: F64,
  // How far a bill can point from the tube's line and still be lined up.
  tolerance: F64,
}

// A position as the tube sees it. `depth` runs along its curve, and is negative in front of the
// mouth. `offset` runs across it, and is positive on the clockwise side.
pub data Place { depth: F64, offset: F64 }

pub data Bill { tip: Point, angle: F64 }

// A shaft may lean this far into a wall and still be inside.
pub const wall_thickness = 3.0

// Below this bend, the formulas for an arc would divide by almost nothing.
const least_bend = 1e-6

pub fn Tube.heading_at(self, depth: F64) -> F64 { @heading + @bend * max(depth, 0.0) / @length }

// A stiff bill can't follow a curve, so its best line is the chord from the mouth to its tip.
pub fn Tube.line_to(self, depth: F64) -> F64 { @heading_at(depth / 2.0) }

pub fn Tube.point_at(self, depth: F64, offset: F64 = 0.0) -> Point {
  half_turn = @line_to(depth) - @heading
  chord = if half_turn.abs() < least_bend { depth } else { depth * half_turn.sin() / half_turn }
  across = direction(@heading_at(depth)).perpendicular()
  @mouth + direction(@line_to(depth)) * chord + across * offset
}

pub fn Tube.locate(self, position: Point) -> Place {
  local = (position - @mouth).rotate(direction(-@heading))
  if local.x <= 0.0 or @bend.abs() < least_bend { return Place { depth: local.x, offset: local.y } }

  // This is the position as seen from the arc's center, in units of the arc's radius.
  curvature = @bend / @length
  spoke = point(local.x * curvature, 1.0 - local.y * curvature)
  Place { depth: spoke.x.atan2(spoke.y) / curvature, offset: (1.0 - spoke.length()) / curvature }
}

// Whether all of the bill that's past the mouth is inside.
pub fn Tube.holds(self, bill: Bill) -> Bool {
  @holds_tip(bill) and @widest_gap(bill) <= @radius + wall_thickness
}

pub fn Tube.holds_tip(self, bill: Bill) -> Bool {
  place = @locate(bill.tip)
  0.0 < place.depth <= @length and place.offset.abs() <= @radius
}

// How far the bill's center line gets from the tube's middle, between its tip and the mouth.
pub fn Tube.widest_gap(self, bill: Bill) -> F64 {
  (forward, inward) = (direction(bill.angle), direction(@heading))

  // A bill that points outward doesn't lead back to the mouth at all.
  if forward.dot(inward) <= 0.0 { return F64.infinity() }
  shaft = (bill.tip - @mouth).dot(inward) / forward.dot(inward)
  at_ends = max(@gap(bill.tip), @gap(bill.tip - forward * shaft))
  if @bend.abs() < least_bend { return at_ends }

  // Between its ends, it cuts the corner most where it passes closest to the arc's center.
  center = @mouth + inward.perpendicular() * (@length / @bend)
  behind = (bill.tip - center).dot(forward)
  if 0.0 < behind < shaft { max(at_ends, @gap(bill.tip - forward * behind)) } else { at_ends }
}

fn Tube.gap(self, position: Point) -> F64 { @locate(position).offset.abs() }

// The angle between the bill and the line that it should be on.
pub fn Tube.skew(self, bill: Bill) -> F64 {
  turn_between(@line_to(@locate(bill.tip).depth), bill.angle).abs()
}

pub fn Tube.is_lined_up(self, bill: Bill) -> Bool { @skew(bill) <= @tolerance }
