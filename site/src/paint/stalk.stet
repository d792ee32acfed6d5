// The stem that holds a blossom. It rises from the ground, or hangs from the leaves overhead.
import browser
import ../rules/flower { Flower }
import ../rules/garden
import ../rules/plane { Point, direction, distance, point }
import ../rules/year { Year }
import ./blossom { livery }
import ./brush { Pen, curve, hex, leaf, line, scatter }

const leaf_spacing = 17.0
const greens = [0x2f7f4f, 0x448f51, 0x5a9e53, 0x6fae55]

// Points from the blossom to the root.
pub fn course(flower: Flower) -> List<Point> {
  tube = flower.tube()
  onward = direction(tube.heading_at(tube.length))
  neck = tube.point_at(tube.length) + onward * 12.0
  hangs = flower.species is :fuchsia
  root = point(flower.home.x + flower.entry.sign * 125.0, if hangs { 20.0 } else { garden.ground })

  // This is measured at rest, so that no leaf comes or goes as the stem sways.
  span = distance(flower.home, root)
  lead = neck + onward * min(span * 0.2, 80.0)
  shoulder = point(root.x + flower.entry.sign * 30.0, root.mix(lead, 0.9).y)
  curve(neck, lead, shoulder, root, pieces: (span / leaf_spacing).to_int_clamped(12, 40))
}

pub fn paint(pen: Pen, flower: Flower, year: Year, clock: F64) {
  points = course(flower)
  line(pen, points, 4.5, hex(0x2f7a48).parched(year).css())
  seed = flower.home.x.to_int_clamped()
  for i in 3..points.size by 2 {
    upward = points[i - 1] - points[i]
    side = if i % 4 == 1 { 1.0 } else { -1.0 }
    angle = upward.y.atan2(upward.x)
      + side * (0.8 + 0.5 * scatter(seed + i))
      + 0.07 * (clock * 1.4 + F64(i)).sin()
    if i < 7 {
      paint_sprig(pen, points[i], angle, hex(livery(flower.species).wall).css())
    } else {
      paint_leaf(pen, points[i], angle, 40.0 + 32.0 * scatter(seed - i), year)
    }
  }
}

fn paint_sprig(pen: Pen, at: Point, angle: F64, color: Str) {
  leaf(pen, at + direction(angle) * 8.0, angle, 20.0, color)
  leaf(pen, at, angle, 15.0, "#2f7a48")
}

pub fn paint_leaf(pen: Pen, at: Point, angle: F64, length: F64, year: Year) {
  green = hex(greens[length.to_int_clamped(0) % greens.size])
  leaf(pen, at, angle, length, green.parched(year).css())
  line(pen, [at, at + direction(angle) * (length * 0.8)], 1.0, "#d6efb066")
}
