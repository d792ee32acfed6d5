// Strokes and colors that all the pictures share.
import browser
import math { tau }
import ../rules/plane { Point, direction }
import ../rules/year { Year }

pub type Pen = CanvasRenderingContext2D

pub data Color { red: F64, green: F64, blue: F64 }
pub Color is vector

pub fn hex(code: Int) -> Color {
  Color { red: F64(code >> 16), green: F64((code >> 8) & 255), blue: F64(code & 255) }
}

pub fn Color.mix(self, other: Color, share: F64) -> Color { self + (other - self) * share }

// Greenery turns further to straw in each dry year, and stays about as light or dark as it was.
pub fn Color.parched(self, year: Year) -> Color {
  light = 0.3 * @red + 0.59 * @green + 0.11 * @blue
  straw = Color { red: light + 48.0, green: light + 6.0, blue: light * 0.72 - 8.0 }
  @mix(straw, [0.0, 0.36, 0.62, 0.88][year - 1])
}

pub fn Color.css(self, opacity: F64 = 1.0) -> Text {
  "rgb({@red.to_fixed(0)} {@green.to_fixed(0)} {@blue.to_fixed(0)} / {opacity.to_fixed(3)})"
}

// A number from 0 to 1 that looks random, and is the same each time for the same seed.
pub fn scatter(seed: Int) -> F64 { ((F64(seed) * 12.9898).sin() * 43758.5453).floor_mod(1.0) }

// Paints with the origin moved to `at`. The picture is mirrored or squeezed by `flip`, after it's
// turned by `angle`.
pub fn placed(
  pen: Pen,
  at: Point,
  paint: fn(),
  angle: F64 = 0.0,
  flip: F64 = 1.0,
  size: F64 = 1.0,
) {
  pen.save()
  pen.translate(at.x, at.y)
  pen.scale(flip * size, size)
  pen.rotate(angle)
  paint()
  pen.restore()
}

// Fills an outline that's written as an SVG path.
pub fn shape(pen: Pen, outline: Str, color: Str) {
  pen.fill_style = color
  pen.fill(Path2D(outline))
}

pub fn oval(pen: Pen, at: Point, half_width: F64, half_height: F64, color: Str, angle: F64 = 0.0) {
  pen.fill_style = color
  pen.begin_path()
  pen.ellipse(at.x, at.y, half_width, half_height, angle, 0, tau)
  pen.fill()
}

pub fn dot(pen: Pen, at: Point, radius: F64, color: Str) { oval(pen, at, radius, radius, color) }

pub fn ring(pen: Pen, at: Point, radius: F64, width: F64, color: Str) {
  pen.begin_path()
  pen.arc(at.x, at.y, radius, 0, tau)
  stroke(pen, width, color)
}

pub fn glow(pen: Pen, at: Point, radius: F64, color: Color, opacity: F64) {
  light = pen.create_radial_gradient(at.x, at.y, 0, at.x, at.y, radius)
  light.add_color_stop(0, color.css(opacity))
  light.add_color_stop(1, color.css(0.0))
  pen.fill_style = light
  pen.fill_rect(at.x - radius, at.y - radius, 2.0 * radius, 2.0 * radius)
}

pub fn line(pen: Pen, points: [Point], width: F64, color: Str) {
  join_up(pen, points)
  stroke(pen, width, color)
}

pub fn polygon(pen: Pen, points: [Point], color: Str) {
  join_up(pen, points)
  pen.fill_style = color
  pen.fill()
}

fn join_up(pen: Pen, points: [Point]) {
  pen.begin_path()
  for at in points { pen.line_to(at.x, at.y) }
}

fn stroke(pen: Pen, width: F64, color: Str) {
  pen.stroke_style = color
  pen.line_width = width
  pen.line_cap = :round
  pen.line_join = :round
  pen.stroke()
}

// A pointed leaf that grows from `stalk`.
pub fn leaf(pen: Pen, stalk: Point, angle: F64, length: F64, color: Str, breadth: F64 = 0.42) {
  along = direction(angle) * length
  (tip, middle, across) = (stalk + along, stalk + along * 0.4, along.perpendicular() * breadth)
  pen.fill_style = color
  pen.begin_path()
  pen.move_to(stalk.x, stalk.y)
  pen.quadratic_curve_to(middle.x + across.x, middle.y + across.y, tip.x, tip.y)
  pen.quadratic_curve_to(middle.x - across.x, middle.y - across.y, stalk.x, stalk.y)
  pen.fill()
}

// Points along a cubic Bézier curve, including both of its ends.
pub fn curve(
  from: Point,
  first: Point,
  second: Point,
  to: Point,
  pieces: Size = 24,
) -> List<Point> {
  List.filled_by(pieces + 1, i => {
    share = F64(i) / F64(pieces)
    between = first.mix(second, share)
    from.mix(first, share).mix(between, share).mix(between.mix(second.mix(to, share), share), share)
  })
}

// Writes text that's centered on `at`.
pub fn label(pen: Pen, text: Str, at: Point, size: F64, color: Str) {
  pen.font = "700 {size}px 'Iowan Old Style', 'Palatino Linotype', Palatino, Georgia, serif"
  pen.text_align = :center
  pen.text_baseline = :middle
  pen.fill_style = color
  pen.fill_text(text, at.x, at.y)
}
