// The two badges that a flower can have: a diamond, and a check on a disc. They look the same in
// the garden, on an arrow, on the map and on a card.
import browser
import ../rules/plane { Point, point }
import ../rules/world { Badge }
import ./brush { Pen, placed, shape }

// These are drawn for a radius of 10.
data Layer { outline: Str, color: Literal }

table layers_of(badge: Badge) -> [Layer; 2] {
  :ready      => [
    Layer { outline: "M0 -10 L9 0 L0 10 L-9 0 Z", color: "#4a3410" },
    Layer { outline: "M0 -7 L6.3 0 L0 7 L-6.3 0 Z", color: "#fff04d" },
  ]
  :pollinated => [
    Layer { outline: "M-9.5 0 A9.5 9.5 0 1 1 9.5 0 A9.5 9.5 0 1 1 -9.5 0 Z", color: "#146b46" },
    Layer { outline: "M-6.5 1 L-4 -1.5 L-1.5 1 L4 -5 L6.5 -2.5 L-1.5 6 Z", color: "#ffffff" },
  ]
}

pub fn paint(pen: Pen, badge: Badge, at: Point, radius: F64) {
  for layer in layers_of(badge) {
    placed(pen, at, () => shape(pen, layer.outline, layer.color), size: radius / 10.0)
  }
}

// A badge hangs close under the petals, so that it isn't taken for the next flower's.
pub fn spot_under(mouth: Point) -> Point { mouth + point(0, 62) }

pub view BadgeIcon(badge: Badge) {
  <svg class="badge-icon" viewBox="-10 -10 20 20" aria-hidden="true">
    for i, layer in layers_of(badge) key i { <path d={layer.outline} fill={layer.color}/> }
  </svg>
}
