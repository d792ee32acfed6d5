// The sapling, the nest that's slung in its fork, and the chicks in the nest.
import browser
import math { pi }
import ../rules/bird { Bird }
import ../rules/brood { Brood, Name }
import ../rules/fate { Fate, fate_of }
import ../rules/garden { nest_site }
import ../rules/nest { Nest, half_width, side_of, slope, stretch }
import ../rules/plane { Point, direction, mix, origin, point }
import ../rules/year { Year }
import ./brush { Pen, curve, dot, line, oval, placed, polygon, scatter }
import ./chick
import ./hummingbird
import ./stalk

const bark = "#6d5240"
const fork = nest_site + point(-8, 215)

fn limb(side: F64) -> List<Point> {
  top = nest_site + point(side * 165.0, -140.0 - side * 34.0)
  curve(fork, fork + point(side * 125.0, -70), nest_site + point(side * 85.0, 0), top)
}

pub fn paint_sapling(pen: Pen, year: Year, clock: F64) {
  root = point(nest_site.x - 20.0, garden.ground)
  paint_wood(pen, curve(root, root + point(40, -130), fork + point(-22, 120), fork), 30.0, 19.0)
  for side in [-1.0, 1.0] {
    points = limb(side)
    paint_wood(pen, points, 16.0, 4.0)
    for i in [5, 9, 13, 17, 19, 21, 22, 23, 24] {
      outward = if i == 22 { -0.5 } else if i == 24 { 0.3 } else { 1.1 + 0.6 * scatter(i) }
      angle = side * outward - pi / 2.0 + 0.06 * (clock * 1.2 + F64(i)).sin()
      stalk.paint_leaf(pen, points[i], angle, 48.0 + 26.0 * scatter(i + 9), year)
    }
  }
}

fn paint_wood(pen: Pen, points: [Point], thick: F64, thin: F64) {
  for i in 1..points.size {
    line(pen, points[i - 1..i + 1], mix(thick, thin, F64(i) / F64(points.size)), bark)
  }

  line(pen, points.map(at => at - point(thin * 0.22, 0)), thin * 0.3, "#96765a")
}

pub fn paint(pen: Pen, home: Nest, brood: Brood, clock: F64, is_fledging: Bool = false) {
  (half, tilt) = (half_width(brood), slope(brood).atan())
  depth = mix(62.0, 84.0, stretch(brood))
  for side in [-1.0, 1.0] {
    paint_silk(pen, home.rim() + direction(tilt) * (side * half), side)
  }

  oval(pen, home.rim(), half + 4.0, 12.0, "#dcc9a2", angle: tilt)
  oval(pen, home.rim(), half - 5.0, 7.0, "#6b543c", angle: tilt)
  fliers = Name.all.filter(name => is_fledging and fate_of(brood.chick(name)) != :stays)
  for name in Name.all {
    if fliers.has(name) { continue }
    (seat, gape) = (home.seat(brood, name), home.gape(brood, name))
    chick.paint(pen, brood.chick(name), seat, gape, -side_of(name).sign, clock)
  }

  placed(pen, home.rim(), () => paint_cup(pen, half, depth), angle: tilt)
  for name in fliers {
    paint_fledgling(pen, side_of(name).sign, fate_of(brood.chick(name)), clock)
  }
}

// It loops round the sapling, further and faster if it has thrived.
fn paint_fledgling(pen: Pen, side: F64, fate: Fate, clock: F64) {
  vigor = if fate == :thrives { 1.8 } else { 0.9 }
  phase = clock * vigor + side * 1.3
  at = nest_site
    + point(70.0 + 55.0 * vigor * phase.sin(), -85.0 - side * 25.0 + 16.0 * (2.0 * phase).sin())
  flier = Bird {
    tip: origin,
    turn: (phase.cos() * 5.0).clamp(-1.0, 1.0),
    pitch: 0.15 * (clock * 4.0).sin() / vigor,
  }

  placed(pen, at, () => hummingbird.paint(pen, flier, 0.0, clock + side), size: 0.55)
}

fn paint_silk(pen: Pen, edge: Point, side: F64) {
  points = limb(side)
  for thread in 0..7 {
    knot = points[18 - thread % 5]
    line(pen, [knot, edge + point(-side * 1.5, 5.5) * F64(thread)], 0.9, "#ffffffd0")
    line(pen, [knot - point(4.5, 1), knot + point(4.5, 1)], 1.4, "#f4efe4")
  }
}

// The lichen keeps its place on the cup, so the flakes spread apart as the cup stretches.
fn paint_cup(pen: Pen, half: F64, depth: F64) {
  bulge = point(half * 1.15, depth * 1.3)
  bowl = curve(point(-half, 0), point(-bulge.x, bulge.y), bulge, point(half, 0))
  polygon(pen, bowl + [point(0, 8)], "#a3835a")
  for i in 0..90 {
    at = direction(pi * scatter(i)) * point(half, depth) * mix(0.2, 0.94, scatter(i + 99).sqrt())
    color = ["#b9cdb0", "#8a6c48", "#dbe5cd", "#8fae8c", "#c2a577"][i % 5]
    oval(pen, at + point(0, 2), 3.0 + 3.0 * scatter(i + 7), 2.6, color, angle: scatter(i + 3) - 0.5)
  }

  for i in 0..=22 {
    at = direction(pi * F64(i) / 22.0) * point(half, 8.0)
    dot(pen, at, 5.0 + 2.0 * scatter(i), if i % 2 == 0 { "#f1e4c6" } else { "#e6d5b0" })
  }
}
