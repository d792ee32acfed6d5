import ./brood { hatchlings }
import ./pilot
import ./year { Year }

type Edge = left | right | top | bottom
type DayNumber = Int where 1 <= it <= 5
type Pixels = Int where 200 <= it <= 3840
type Inset = Int where 0 <= it <= 10

// A day that's flown by the mouse, a frame at a time, as the page does it.
data Flight { day: Day, camera: Camera, is_calm: Bool }

fn Flight.point_for(edit self, pixel: Point, ms: Int) {
  for _ in 0..ms by 20 {
    @day.advance(20, :toward(@camera.goal_for(pixel)))
    @camera.follow(action_shot(@day, @camera, pixel), 0.02, is_calm: @is_calm)
  }
}

// She has flown here, and hovered for long enough for the view to settle.
fn hovering(day: Day, at: Point, size: Point, is_calm: Bool = false) -> Flight {
  var flight = Flight { day, camera: Camera { size }, is_calm }
  flight.day.advance(4000, :toward(at))
  for _ in 0..30 {
    flight.camera.follow(action_shot(flight.day, flight.camera, none), 0.1, is_calm: is_calm)
  }

  flight
}

fn morning(year: Year, number: Int, is_tired: Bool) -> Day {
  Day(number, if is_tired { 0 } else { 60 }, hatchlings, year: year)
}

// `share` says how far along that edge it is.
fn pixel_by(edge: Edge, size: Point, share: F64, inset: F64) -> Point {
  match edge {
    :left => point(inset, share * size.y)
    :right => point(size.x - inset, share * size.y)
    :top => point(share * size.x, inset)
    :bottom => point(share * size.x, size.y - inset)
  }
}

// Whether she's at the garden's border that lies beyond that edge of the screen.
fn is_against(edge: Edge, tip: Point) -> Bool {
  match edge {
    :left => tip.x == 50.0
    :right => tip.x == 1870.0
    :top => tip.y == 50.0
    :bottom => tip.y == 1080.0
  }
}

fn gets_there(take flight: Flight, edge: Edge, share: F64, inset: F64, seconds: Int) -> Bool {
  for _ in 0..seconds {
    flight.point_for(pixel_by(edge, flight.camera.size, share, inset), 1000)
    if is_against(edge, flight.day.world.bird.tip) { return true }
  }

  flight.day.world.docked is not none
}

test "from the nest, the mouse anywhere along an edge has her docked or at the border in ten seconds" {
  (year, edge) = (each(1..=4), each(Edge.left, Edge.right, Edge.top, Edge.bottom))
  day = morning(year, 4, true)
  flight = hovering(day, day.world.nest.feeding_spot(day.brood), point(1280, 800))
  for along in 0..=40 { expect gets_there(flight, edge, F64(along) / 40.0, 2.0, 10) }
}

test "nothing but a docking stops her on the way to the border, from any close-up on any screen" (
  year: Year,
  number: DayNumber,
  screen: (Pixels, Pixels),
  is_calm: Bool,
  is_tired: Bool,
  edge: Edge,
  along: u8,
  inset: Inset,
  offset: (i8, i8),
) {
  day = morning(year, number, is_tired)
  size = point(F64(screen.0), F64(screen.1))
  for spot in day.world.flowers.map(flower => flower.home) + [nest_site] {
    at = spot + point(F64(offset.0), F64(offset.1)) * 0.8
    flight = hovering(day, at, size, is_calm: is_calm)
    expect gets_there(flight, edge, F64(along) / 255.0, F64(inset), 60)
  }
}

test "she gets right to the border on a tiny screen, and doesn't creep there on a very wide one" {
  (size, share, inset) = each((point(320, 200), 0.5, 10.0), (point(2791, 200), 0.0, 0.0))
  edge = each(Edge.left, Edge.right, Edge.top, Edge.bottom)
  flight = hovering(morning(1, 1, false), point(1290, 400), size)
  expect gets_there(flight, edge, share, inset, 10)
}

test "a close-up holds still for a mouse that's any further from the edge" {
  edge = each(Edge.left, Edge.right, Edge.top, Edge.bottom)
  day = morning(1, 1, true)
  spot = day.world.nest.feeding_spot(day.brood)
  var flight = hovering(day, spot, point(1280, 800))
  pixel = pixel_by(edge, flight.camera.size, 0.5, 11.0)
  flight.camera.center += spot - flight.camera.to_garden(pixel)
  flight.point_for(pixel, 5000)
  expect flight.camera.closeness > 0.99 and (flight.day.world.bird.tip - spot).length() < 0.01
}

test "once she has docked, she keeps her close-up, though the mouse is at the edge" {
  var day = morning(1, 1, true)
  pilot.drain(edit day, pilot.trumpet)
  var flight = hovering(day, day.world.bird.tip, point(1280, 800))
  pixel = point(1275, 400)
  flight.camera.center += day.world.bird.tip - flight.camera.to_garden(pixel)
  flight.point_for(pixel, 5000)
  expect flight.day.world.docked == pilot.trumpet and flight.camera.closeness > 0.99
}
