// The arrows that point to the nest and to each flower that's worth a visit, when they're off the
// screen. rules/arrows.stet says where they go.
import browser
import math { tau }
import ../rules/arrows { Screen }
import ../rules/camera { Camera }
import ../rules/day { Day }
import ../rules/flower { Flower }
import ../rules/plane { direction, origin }
import ../rules/route { Site }
import ../rules/year { is_dry }
import ./badges
import ./blossom { livery }
import ./brush { Pen, dot, hex, placed, polygon, shape }
import ./cues { drop_color }

pub fn paint(pen: Pen, day: Day, camera: Camera, screen: Screen) {
  if camera.closeness > 0.5 or day.is_over() { return }

  for arrow in arrows.lay_out(day.world, camera, screen) {
    // These shapes are drawn for a square that's 60 wide.
    (at, size) = (arrow.square.center(), F64(arrow.square.right - arrow.square.left) / 60.0)
    way = arrow.target - at
    outline = "M27 0 L11 13 A17 17 0 1 1 11 -13 Z"
    placed(pen, at, () => shape(pen, outline, "#fbf5e4"), angle: way.y.atan2(way.x), size: size)
    placed(pen, at, () => paint_emblem(pen, day, arrow.site), size: size)

    // A badge rides on the tail, where it hides neither the point nor the emblem.
    if arrow.site is :flower(index) and day.world.badge(index) is some(badge) {
      badges.paint(pen, badge, at - way.normalize_or_zero() * (21.0 * size), 9.0 * size)
    }
  }
}

fn paint_emblem(pen: Pen, day: Day, site: Site) {
  match site {
    :flower(index) if is_dry(day.world.year) => paint_dial(pen, day.world.flowers[index])
    :flower(index) =>
      dot(pen, origin, 11.0, hex(livery(day.world.flowers[index].species).wall).css())
    :nest => {
      shape(pen, "M-8 0 L-5 -9 L-1 0 M1 0 L5 -9 L8 0", "#e0802f")
      shape(pen, "M-11 -1 C-11 15 11 15 11 -1 Z", "#8a6c48")
    }
  }
}

// A flower's throat, which fills with gold clockwise from the top.
fn paint_dial(pen: Pen, flower: Flower) {
  colors = livery(flower.species)
  dot(pen, origin, 13.0, hex(colors.wall).css())
  dot(pen, origin, 9.0, hex(colors.throat).css())
  arc = List.filled_by(25, i => direction(tau * (flower.fullness() * F64(i) / 24.0 - 0.25)) * 9.0)
  polygon(pen, arc + [origin], drop_color)
}
