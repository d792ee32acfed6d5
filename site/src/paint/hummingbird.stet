// The hummingbird. Her parts are drawn facing right, with the origin in the middle of her head.
import browser
import ../rules/bird { Bird }
import ../rules/plane { Point, direction, mix, point, ramp }
import ../rules/species { Species }
import ./blossom { livery }
import ./brush { Pen, dot, hex, leaf, oval, placed, polygon, scatter, shape }

const body = "M4 -14 C-14 -25 -52 -22 -80 -3 L-80 7 C-58 27 -14 34 9 10 Z"
const wing = "M0 4 C-17 -14 -25 -58 -7 -98 C8 -70 16 -26 8 2 Z"

// `load` is how full her crop is, from 0 to 1.
pub fn paint(pen: Pen, bird: Bird, load: F64, clock: F64, pollen: Species? = none) {
  head = bird.head()

  // Halfway through a turn she's seen head on, and is still not flat.
  flip = max(bird.turn.abs(), 0.45).copysign(bird.turn)
  posture = mix(-1.2, -0.1, ramp(bird.velocity.x * bird.turn, -420.0, 600.0))
  lean = posture + 0.25 * bird.pitch + 0.03 * (clock * 5.0).sin()

  placed(pen, head, () => paint_body(pen, load, clock), angle: lean, flip: flip)
  paint_bill(pen, head, bird.tip)
  placed(pen, head, () => paint_head(pen, clock), angle: bird.pitch, flip: flip)
  if pollen is some(kind) {
    placed(pen, head, () => paint_pollen(pen, kind), angle: bird.pitch, flip: flip)
  }
}

fn paint_body(pen: Pen, load: F64, clock: F64) {
  paint_wing(pen, point(-20, -14), clock + 0.02, 0.25)
  paint_tail(pen, clock)
  shape(pen, body, "#f6f1e2")
  oval(pen, point(-16, 12), 16.0 * load.sqrt(), 10.0 * load.sqrt(), "#ffcb47", angle: -0.3)
  paint_back(pen, clock)
  oval(pen, point(-52, 21), 5.0, 1.8, "#3a3330", angle: 0.3)
  paint_wing(pen, point(-27, -8), clock, -0.05)
}

fn paint_back(pen: Pen, clock: F64) {
  shape(pen, "M4 -14 C-14 -25 -52 -22 -81 -3 L-81 7 C-60 14 -30 6 0 2 Z", "#0d7a5c")
  for i in 0..24 {
    (along, row) = (F64(i / 3), F64(i % 3))
    at = point(-12.0 - along * 7.0 - row * 2.0, -15.0 + row * 6.5 + along * along * 0.14)
    shimmer = 0.5 + 0.5 * (clock * 2.0 + along * 0.7 + scatter(i) * 2.0).sin()
    oval(pen, at, 4.4, 2.7, hex(0x128a6a).mix(hex(0x56d68c), shimmer).css(0.8))
  }
}

fn paint_tail(pen: Pen, clock: F64) {
  spread = 0.15 + 0.05 * (clock * 3.1).sin()
  for feather in [-2.0, 2.0, -1.0, 1.0, 0.0] {
    angle = 3.0 + feather * spread + 0.07 * (clock * 4.3).sin()
    color = if feather == 0.0 { "#0d7a5c" } else { "#1c3f3c" }
    leaf(pen, point(-70, 1), angle, 54.0, "#fbf8ee", breadth: 0.19)
    leaf(pen, point(-70, 1), angle, 46.0, color, breadth: 0.24)
  }
}

// A wing beats too fast to see, so it's a fan of faint copies with one darker one sweeping through.
fn paint_wing(pen: Pen, shoulder: Point, clock: F64, middle: F64) {
  for ghost in -3..=3 {
    angle = middle + F64(ghost) * 0.24 + 0.08 * (clock * 67.0).sin()
    placed(pen, shoulder, () => shape(pen, wing, "#3c4a5c1c"), angle: angle)
  }

  sweep = middle + 0.72 * (clock * 83.0).sin()
  placed(pen, shoulder, () => shape(pen, wing, "#33405270"), angle: sweep)
}

fn paint_bill(pen: Pen, head: Point, tip: Point) {
  across = (tip - head).normalize_or_zero().perpendicular()
  corners = [head + across * 3.0, tip + across * 0.8, tip - across * 0.8, head - across * 3.0]
  polygon(pen, corners, "#1f1b22")
}

fn paint_head(pen: Pen, clock: F64) {
  shape(pen, "M23 0 C14 8 8 17 -4 16 C-22 12 -20 -14 -2 -15 Z", "#f6f1e2")
  shape(pen, "M24 -1 C14 -6 11 -17 -3 -17 C-17 -17 -21 -3 -16 6 C-6 3 8 3 24 1 Z", "#11906a")
  shape(pen, "M13 -7 C8 -15 -4 -17 -12 -10 C-4 -12 6 -11 13 -7 Z", "#5fdc96")
  for spot in [point(9, 7), point(4, 8), point(5, 11.5), point(0, 12), point(-1, 8.5)] {
    glint = 0.5 + 0.5 * (clock * 3.0 + spot.x).sin()
    dot(pen, spot, 2.2, hex(0xd6245c).mix(hex(0xff7a5c), glint).css())
  }

  dot(pen, point(-1.5, -4), 1.7, "#f6f1e2")
  dot(pen, point(4, -4), 3.6, "#15131a")
  dot(pen, point(5.2, -5.2), 1.1, "#ffffff")
}

// A cap of yellow dust, flecked with the color of the flower that it came from.
fn paint_pollen(pen: Pen, kind: Species) {
  (dust, fleck) = (hex(0xfff04d), hex(livery(kind).wall))
  shape(
    pen,
    "M24 -1 C15 -8 12 -19 -3 -19 C-10 -19 -14 -16 -16 -11 C-4 -10 8 -11 13 -3 Z",
    dust.css(),
  )
  for grain in 0..12 {
    at = direction(F64(grain) * 0.19 - 2.4) * (14.0 + 8.0 * scatter(grain + 1))
    dot(pen, at, 1.6, (if grain % 3 == 1 { fleck } else { dust }).css())
  }
}
