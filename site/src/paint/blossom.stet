// A flower, cut open so that its curve and its nectar show. The tube that's painted is the very one
// that the rules use.
import browser
import ../rules/flower { Flower }
import ../rules/plane { Point, mix, ramp }
import ../rules/species { Species }
import ../rules/tube { Tube, wall_thickness }
import ./brush { Pen, dot, glow, hex, line, oval, placed, polygon, shape }

pub data Livery { wall: Int, petal: Int, throat: Int }

pub table livery(species: Species) -> Livery {
  :trumpet   => Livery { wall: 0xee5f24, petal: 0xff9440, throat: 0x8a2410 }
  :sage      => Livery { wall: 0x5550d4, petal: 0x8a86f5, throat: 0x262068 }
  :fuchsia   => Livery { wall: 0xe63380, petal: 0x8d3bc0, throat: 0x6e1247 }
  :columbine => Livery { wall: 0xd92f3c, petal: 0xffe27a, throat: 0x701423 }
  :heliconia => Livery { wall: 0xb5133f, petal: 0xff6f52, throat: 0x520a22 }
}

const nectar_color = 0xffc933

// The outline of the tube from `from` to its base, `wall` wider on each side than its hollow.
fn outline(tube: Tube, from: F64, wall: F64, flare: F64 = 0.0) -> List<Point> {
  depths = List.filled_by(15, i => mix(from, tube.length, F64(i) / 14.0))
  var edge = List<Point>()
  for side in [-1.0, 1.0] {
    for depth in depths {
      half_width = tube.radius + wall + flare * ramp(depth, 14.0, -6.0)
      edge.push(tube.point_at(depth, offset: side * half_width))
    }

    edge.reverse()
  }

  edge
}

pub fn paint(pen: Pen, flower: Flower) {
  (tube, colors) = (flower.tube(), livery(flower.species))
  paint_calyx(pen, flower)
  polygon(pen, outline(tube, 0.0, wall_thickness, flare: 4.0), hex(colors.wall).css())
  at_depth(pen, flower, 0.0, () => paint_petals(pen, flower.species))
  polygon(
    pen,
    outline(tube, 0.0, 0.0, flare: 2.0),
    hex(colors.throat).mix(hex(colors.wall), 0.3).css(),
  )
  oval(pen, tube.mouth, 4.5, tube.radius + 2.0, hex(colors.throat).css(), angle: tube.heading)
  paint_nectar(pen, flower)
}

// The near wall is painted last and half clear, so that a bill shows through it.
pub fn paint_near_wall(pen: Pen, flower: Flower) {
  tube = flower.tube()
  polygon(pen, outline(tube, 3.0, 1.0, flare: 2.0), hex(livery(flower.species).wall).css(0.16))
  shine = List.filled_by(
    8,
    i => tube.point_at(tube.length * F64(i + 2) / 10.0, offset: -7.5 * flower.entry.sign),
  )
  line(pen, shine, 1.8, "#ffffff70")
}

fn paint_nectar(pen: Pen, flower: Flower) {
  if flower.nectar == 0 { return }
  (tube, surface) = (flower.tube(), flower.surface())
  glow(
    pen,
    tube.point_at(mix(surface, tube.length, 0.5)),
    46.0,
    hex(0xffe98a),
    0.4 * flower.fullness(),
  )
  polygon(pen, outline(tube, surface, 0.0), hex(nectar_color).css())
  oval(pen, tube.point_at(surface), 2.0, tube.radius, "#fff1b0", angle: tube.heading_at(surface))
}

// Paints as if the flower opened to the left, with the origin at this depth in its tube.
fn at_depth(pen: Pen, flower: Flower, depth: F64, paint_part: fn()) {
  tube = flower.tube()
  pitch = flower.entry.angle(tube.heading_at(depth))
  placed(pen, tube.point_at(depth), paint_part, angle: pitch, flip: flower.entry.sign)
}

fn paint_calyx(pen: Pen, flower: Flower) {
  at_depth(pen, flower, flower.species.length, () => {
    shape(pen, "M17 0 C14 -20 -4 -21 -19 -21 L-8 -10 L-8 10 L-19 21 C-4 21 14 20 17 0", "#2f7a48")
    shape(pen, "M-1 -14 C9 -12 9 12 -1 14", hex(livery(flower.species).wall).css())
  })
}

pub fn paint_bud(pen: Pen, flower: Flower) {
  tinge = hex(livery(flower.species).wall).mix(hex(0x8fbf7a), 0.4)
  at_depth(pen, flower, flower.species.length, () => {
    shape(pen, "M14 0 C6 -13 -12 -9 -22 0 C-12 9 6 13 14 0", tinge.css())
    shape(pen, "M17 0 C12 -11 0 -11 -8 -8 L2 0 L-8 8 C0 11 12 11 17 0", "#3f8a55")
  })
}

// The outlines of the petals round the mouth. The inner ones are painted first.
data Petals { inner: Text, outer: Text }

table petals_of(species: Species) -> Petals {
  :trumpet   => Petals {
    inner: "M4 -14 C2 -40 -24 -36 -13 -14 C-28 -12 -28 12 -13 14 C-24 36 2 40 4 14 Z",
    outer: "M16 -14 Q6 -22 5 -39 C-8 -44 -12 -26 -1 -12 Z M16 14 Q6 22 5 39 C-8 44 -12 26 -1 12 Z",
  }
  :sage      => Petals {
    inner: "M6 12 C-8 8 -26 16 -29 30 C-24 36 -18 33 -16 31 C-14 42 2 38 6 12 Z M2 -14 C-12 -14 -12 14 2 14 Z",
    outer: "M18 -13 C8 -32 -20 -36 -34 -19 C-20 -21 -8 -18 0 -12 Z",
  }
  :fuchsia   => Petals {
    inner: "M3 -14 C-8 -24 -22 -22 -19 -9 C-25 -5 -25 5 -19 9 C-22 22 -8 24 3 14 Z",
    outer: "M12 -13 C4 -24 10 -36 22 -46 C-4 -44 -10 -24 -1 -12 Z M12 13 C4 24 10 36 22 46 C-4 44 -10 24 -1 12 Z",
  }
  :columbine => Petals {
    inner: "M3 -13 C-4 -28 -22 -22 -13 -8 C-21 -5 -21 5 -13 8 C-22 22 -4 28 3 13 Z",
    outer: "M18 -14 C16 -30 0 -40 -18 -42 C-8 -32 -4 -22 -1 -12 Z M18 10 C16 30 0 40 -18 42 C-8 32 -4 22 -1 12 Z",
  }
  :heliconia => Petals {
    inner: "M20 -9 Q6 -34 -26 -38 Q-8 -20 -9 0 Q-8 20 -30 36 Q2 36 14 14 Z",
    outer: "M10 -12 Q2 -24 -12 -27 Q-3 -18 -1 -11 Z M10 13 Q2 24 -13 26 Q-3 18 -1 11 Z",
  }
}

fn paint_petals(pen: Pen, species: Species) {
  (petals, colors) = (petals_of(species), livery(species))
  shape(pen, petals.inner, hex(colors.petal).css())
  shape(pen, petals.outer, hex(colors.wall).css())
}

// A dotted line that leads into the mouth and round the curve.
pub fn paint_guide(pen: Pen, flower: Flower, clock: F64) {
  tube = flower.tube()
  for i in 0..16 {
    depth = (F64(i) + (clock * 1.5).floor_mod(1.0)) * 7.0 - 56.0
    strength = ramp(depth, -56.0, -30.0) * ramp(depth, tube.length, tube.length - 10.0)
    dot(pen, tube.point_at(depth), 1.9, hex(0x2b3a30).css(strength * 0.35))
    dot(pen, tube.point_at(depth), 1.3, hex(0xffffff).css(strength))
  }
}
