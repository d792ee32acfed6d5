// A chick starts out bare and blind, and ends up green. The hungrier it is, the wider it gapes.
import browser
import math { pi }
import ../rules/brood { Chick, max_hunger }
import ../rules/plane { Point, direction, mix, origin, point, ramp }
import ./brush { Color, Pen, dot, hex, leaf, line, oval, placed, polygon }

// `flip` is 1 for a chick that faces right, and -1 for one that faces left.
pub fn paint(pen: Pen, chick: Chick, seat: Point, gape: Point, flip: F64, clock: F64) {
  (growth, want) = (chick.growth(), F64(chick.hunger) / F64(max_hunger))
  size = mix(0.95, 1.55, growth)
  coat = hex(0x8d6e70).mix(hex(0x2f9169), ramp(growth, 0.08, 0.5))
  head = gape + point(-2.0 * flip, 11.0) * size
  flutter = want * (clock * 19.0).sin()
  waggle = 0.2 + 0.16 * want * (clock * 7.0 + flip).sin()

  placed(pen, seat, () => paint_body(pen, coat, growth, flutter), flip: flip, size: size)
  line(pen, [seat - point(0, 12) * size, head], 11.0 * size, coat.css())
  placed(
    pen,
    head,
    () => paint_head(pen, coat, growth, want),
    angle: waggle,
    flip: flip,
    size: size,
  )
}

fn paint_body(pen: Pen, coat: Color, growth: F64, flutter: F64) {
  oval(pen, point(0, 2), 18.0, 19.0, coat.css())
  oval(pen, point(6, 3), 10.0, 14.0, hex(0xc99a92).mix(hex(0xf6f1e2), growth).css())
  wing_color = coat.mix(hex(0x1c2f2c), 0.35).css()
  leaf(pen, point(-5, -8), pi + 0.15 + 0.25 * flutter, mix(16.0, 29.0, growth), wing_color)
}

fn paint_head(pen: Pen, coat: Color, growth: F64, want: F64) {
  for tuft in 0..5 {
    way = direction(2.6 + F64(tuft) * 0.34)
    line(pen, [way * 9.0, way * mix(16.0, 12.0, growth)], 1.1, "#f3dfb6")
  }

  dot(pen, origin, 10.5, coat.css())
  paint_beak(pen, mix(14.0, 18.0, growth), want)
  if growth < 0.15 or want == 0.0 {
    line(pen, [point(0.5, 1), point(3.5, 3), point(6.5, 1)], 1.2, "#2a2024")
  } else {
    dot(pen, point(3.5, 1.5), 2.8, "#15131a")
    dot(pen, point(4.3, 0.6), 0.9, "#ffffff")
  }
}

fn paint_beak(pen: Pen, length: F64, want: F64) {
  opening = if want == 0.0 { 0.0 } else { mix(0.2, 0.62, want) }
  hinge = point(0, -5)
  tips = [-1.0, 1.0].map(side => hinge + direction(side * opening - pi / 2.0) * length)
  polygon(pen, [hinge, hinge.mix(tips[0], 0.8), hinge.mix(tips[1], 0.8)], "#e0402f")
  polygon(pen, [hinge, tips[0], hinge - point(5.5, 1)], "#f7b92b")
  polygon(pen, [hinge, tips[1], hinge + point(5.5, -1)], "#f7b92b")
}
