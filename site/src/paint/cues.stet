// Cues in the garden that show what the rules are doing: her downdraft, the flow of nectar, who's
// in reach, the flowers' badges and each mouthful.
import browser
import ../rules/bird { Bird }
import ../rules/brood { Name }
import ../rules/camera { Camera }
import ../rules/day { Day }
import ../rules/nest { half_width, reach_length, side_of }
import ../rules/plane { direction, distance, point, ramp }
import ./badges
import ./brush { Pen, dot, glow, hex, label, line, ring, scatter }

pub const drop_color = "#ffcf3d"
const drop_fall_ms = 220

pub fn paint_downdraft(pen: Pen, bird: Bird, clock: F64) {
  for wisp in 0..9 {
    age = (clock * 1.3 + scatter(wisp)).floor_mod(1.0)
    spread = F64(wisp - 3) * 30.0 * bird.turn
    points = List.filled_by(5, i => {
      along = age + F64(i) * 0.05
      bird.wings() + point(spread * (0.4 + 0.6 * along), 180.0 - 60.0 * along) * along
    })

    line(pen, points, 1.2, hex(0xffffff).css(1.5 * age * (1.0 - age)))
  }
}

// Beads of nectar run up her bill while it flows.
pub fn paint_flow(pen: Pen, day: Day, clock: F64) {
  index = day.world.docked else return
  (flower, bill) = (day.world.flowers[index], day.world.bird.bill())
  if day.ledger.is_full() or not flower.flows_to(bill) { return }

  lick = max(flower.surface(), flower.tube().locate(bill.tip).depth) + 2.0 * (clock * 60.0).sin()
  line(pen, [bill.tip, flower.tube().point_at(lick)], 1.4, "#ffe3e0")
  glow(pen, bill.tip, 30.0, hex(0xfff3b0), 0.6)
  for bead in 0..6 {
    along = (F64(bead) + (clock * 7.0).floor_mod(1.0)) * 12.5
    dot(pen, bill.tip - direction(bill.angle) * along, 2.3, drop_color)
  }
}

pub fn paint_reach(pen: Pen, day: Day) {
  (home, tip) = (day.world.nest, day.world.bird.tip)
  opacity = ramp(distance(tip, home.feeding_spot(day.brood)), 130.0, 85.0)
  if opacity == 0.0 { return }

  for name in Name.all {
    color = if day.reach().has(name) { 0xf29d12 } else { 0xffffff }
    ring(pen, home.gape(day.brood, name), reach_length, 1.2, hex(color).css(0.85 * opacity))
    beside = point(side_of(name).sign * (half_width(day.brood) + 10.0), 62.0)
    label(pen, name.label, home.rim() + beside, 13.0, hex(0x2b3a30).css(opacity))
  }
}

// However far off the camera is, a badge keeps a radius of 7 pixels.
pub fn paint_badges(pen: Pen, day: Day, camera: Camera) {
  for index, flower in day.world.flowers {
    badge = day.world.badge(index) else continue
    badges.paint(
      pen,
      badge,
      badges.spot_under(flower.tube().mouth),
      max(16.0, 7.0 / camera.scale()),
    )
  }
}

// Each sip that's fed is one drop.
pub fn paint_meal(pen: Pen, day: Day) {
  for mouthful in reverse day.mouthfuls {
    share = F64(day.elapsed_ms - mouthful.time_ms) / F64(drop_fall_ms)
    if share >= 1.0 { return }
    at = day.world.bird.tip.mix(day.world.nest.gape(day.brood, mouthful.chick), share)
    dot(pen, at - point(0.0, 30.0 * share * (1.0 - share)), 2.8, drop_color)
  }
}
