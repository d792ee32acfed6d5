// A flower's tube, which is an arc of a circle, and how a bill fits into it.
import ./plane { Point, direction, point, turn_between }

pub data Tube {
  mouth: Point,
  // The way into the tube at its mouth.
  heading: F64,
  length: F64,
  radius: F64,
  // How far it turns between its mouth and its base.
  bend: F64,
  // How far a bill can point from the tube's line and still be lined up.
  tolerance: F64,
}

// A position as the tube sees it. `depth` runs along its curve, and is negative in front of the
// mouth. `offset` runs across it, and is positive on the clockwise side.
pub data Place { depth: F64, offset: F64 }

pub data Bill { tip: Point, angle: F64 }

// Below this bend, the formulas for an arc would divide by almost nothing.
const least_bend = 1e-6

pub fn Tube.heading_at(self, depth: F64) -> F64 { @heading + @bend * max(depth, 0.0) / @length }

// A stiff bill can't follow a curve, so its best line is the chord from the mouth to its tip.
pub fn Tube.line_to(self, depth: F64) -> F64 { @heading_at(depth / 2.0) }

pub fn Tube.point_at(self, depth: F64, offset: F64 = 0.0) -> Point {
  half_turn = @line_to(depth) - @heading
  chord = if half_turn.abs() < least_bend { depth } else { depth * half_turn.sin() / half_turn }
  across = direction(@heading_at(depth)).perpendicular()
  @mouth + direction(@line_to(depth)) * chord + across * offset
}

pub fn Tube.locate(self, position: Point) -> Place {
  local = (position - @mouth).rotate(direction(-@heading))
  if local.x <= 0.0 or @bend.abs() < least_bend { return Place { depth: local.x, offset: local.y } }

  // This is the position as seen from the arc's center, in units of the arc's radius.
  curvature = @bend / @length
  spoke = point(local.x * curvature, 1.0 - local.y * curvature)
  Place { depth: spoke.x.atan2(spoke.y) / curvature, offset: (1.0 - spoke.length()) / curvature }
}

pub fn Tube.holds(self, bill: Bill) -> Bool {
  place = @locate(bill.tip)
  0.0 < place.depth <= @length and place.offset.abs() <= @radius
}

// The angle between the bill and the line that it should be on.
pub fn Tube.skew(self, bill: Bill) -> F64 {
  turn_between(@line_to(@locate(bill.tip).depth), bill.angle).abs()
}

pub fn Tube.is_lined_up(self, bill: Bill) -> Bool { @skew(bill) <= @tolerance }
