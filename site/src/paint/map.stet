// The page of a field journal that ends each day: her route, inked among the flowers. One pixel is
// one unit of the garden.
import browser
import ../rules/day { Day }
import ../rules/flower { Flower, Stem }
import ../rules/garden
import ../rules/ledger { crop_size }
import ../rules/plane { Point, distance, mix, point }
import ../rules/route { Stop }
import ./badges
import ./blossom
import ./brush { Pen, dot, hex, label, leaf, line, scatter }
import ./home
import ./stalk

const paper = "#f6ecd2"
const ink = "#2b3a30"
const number_spacing = 52.0

pub fn paint_page(pen: Pen, day: Day) {
  flowers = day.world.flowers.map(flower => Flower { ..flower, stem: Stem {} })
  wash(pen, paper)
  home.paint_sapling(pen, day.world.year, 0.0)
  for flower in flowers { stalk.paint(pen, flower, day.world.year, 0.0) }
  grass = hex(0x448f51).parched(day.world.year).css()
  for blade in 0..320 {
    root = point(F64(blade) * 6.0, garden.ground + 16.0 + 8.0 * scatter(blade + 1))
    leaf(pen, root, scatter(blade) - 2.1, 30.0 + 40.0 * scatter(-blade), grass, breadth: 0.09)
  }

  // This fades the greenery, so that the blossoms and the route stand out.
  wash(pen, "{paper}9c")
  for flower in flowers { blossom.paint(pen, flower) }
  home.paint(pen, day.world.nest, day.brood, 0.0)
  paint_title(pen, "Her route on day {day.number} of year {day.world.year}")
}

// The title is below the ground, where she can't fly.
fn paint_title(pen: Pen, title: Str) {
  pen.fill_style = paper
  pen.fill_rect(0, garden.ground, garden.width, garden.height - garden.ground)
  label(pen, title, point(garden.width, garden.ground + garden.height) / 2.0, 54.0, ink)
}

fn wash(pen: Pen, color: Str) {
  pen.fill_style = color
  pen.fill_rect(0, 0, garden.width, garden.height)
}

// Adds the part of the route between two times. It's thicker and more golden the more she carried.
pub fn ink_route(pen: Pen, day: Day, from_ms: Int, to_ms: Int) {
  waypoints = day.route.waypoints
  for i in 1..waypoints.size {
    if waypoints[i].time_ms <= from_ms or waypoints[i].time_ms > to_ms { continue }
    load = F64(waypoints[i].carried) / F64(crop_size)
    color = hex(0x56301f).mix(hex(0xf29d12), load.sqrt())
    line(pen, [waypoints[i - 1].at, waypoints[i].at], mix(3.5, 11.0, load), color.css())
  }

  for index in day.world.pollinated() {
    badges.paint(pen, :pollinated, badges.spot_under(day.world.flowers[index].home), 28.0)
  }

  number_dockings(pen, day, to_ms)
}

fn number_dockings(pen: Pen, day: Day, until_ms: Int) {
  dockings = day.route.dockings().filter(stop => stop.began_ms <= until_ms)
  for i, at in number_spots(day.world.flowers, dockings) {
    dot(pen, at, 23.0, ink)
    label(pen, "{i + 1}", at + point(0, 2), 28.0, paper)
  }
}

// Where each docking's number goes, so that it covers no other number, blossom or badge.
fn number_spots(flowers: [Flower], dockings: [Stop]) -> List<Point> {
  var taken = List<Point>(), spots = List<Point>()
  for flower in flowers {
    tube = Flower { ..flower, stem: Stem {} }.tube()
    for share in [0.0, 0.5, 1.0] { taken.push(tube.point_at(share * tube.length)) }
    taken.push(badges.spot_under(tube.mouth))
  }

  for stop in dockings {
    :flower(index) = stop.site else continue
    spot = free_spot(flowers[index].home, flowers, taken)
    taken.push(spot)
    spots.push(spot)
  }

  spots
}

// The first number is just over the mouth, and the rest gather round it, within the page and above
// its title. A spot that's nearer to another flower is a last resort.
fn free_spot(mouth: Point, flowers: [Flower], taken: [Point]) -> Point {
  first = mouth - point(0, 80)
  var best = first, least_gap = F64.infinity()
  for row in -8..=8 {
    for column in -8..=8 {
      at = first + point(F64(column), F64(row)) * number_spacing
      is_astray = flowers.any(other => distance(at, other.home) < distance(at, mouth))
      gap = distance(at, first) + distance(at, mouth) + (if is_astray { garden.width } else { 0.0 })
      is_on_page = 25.0 <= at.x <= garden.width - 25.0 and 25.0 <= at.y <= garden.ground - 25.0
      if gap >= least_gap or not is_on_page { continue }
      if taken.all(other => distance(other, at) >= number_spacing) { (best, least_gap) = (at, gap) }
    }
  }

  best
}
