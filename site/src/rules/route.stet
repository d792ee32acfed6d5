// The record of where she went in a day.
import ./plane { Point }

// A flower is known by its position in the day's list.
pub type Site = flower(Int) | nest

// A docking, which is a stay in a flower in which she sips, or a meal at the nest.
pub data Stop { site: Site, sips: Int, began_ms: Int, ended_ms: Int }

pub data Waypoint { at: Point, carried: Int, time_ms: Int }

pub data Route {
  waypoints: List<Waypoint> = [],
  stops: List<Stop> = [],
  // The position of the docking that she's still in, from its first sip until she comes out.
  open_docking: Int? = none,
}

// Mouthfuls count as separate meals if there's a longer gap than this between them.
const longest_pause_ms = 4000

pub fn Route.note_sip(edit self, flower: Int, time_ms: Int) {
  if @open_docking is some(at) {
    @stops[at].add_sip(time_ms)
  } else {
    @open_docking = @stops.size
    @begin_stop(:flower(flower), time_ms)
  }
}

pub fn Route.note_undocked(edit self) { @open_docking = none }

pub fn Route.note_mouthful(edit self, time_ms: Int) {
  if @stops.last() is some(last)
      and last.site == :nest
      and time_ms - last.ended_ms <= longest_pause_ms {
    @stops[@stops.size - 1].add_sip(time_ms)
  } else {
    @begin_stop(:nest, time_ms)
  }
}

fn Route.begin_stop(edit self, site: Site, time_ms: Int) {
  @stops.push(Stop { site, sips: 1, began_ms: time_ms, ended_ms: time_ms })
}

fn Stop.add_sip(edit self, time_ms: Int) {
  @sips += 1
  @ended_ms = time_ms
}

pub fn Route.dockings(self) -> List<Stop> { @stops.filter(stop => stop.site != :nest) }

pub fn Route.meal_count(self) -> Int { @stops.count(stop => stop.site == :nest) }

test "a docking ends when she comes out, and a meal when she sips or stays away" {
  var route = Route {}
  for time_ms in [100, 9000] { route.note_sip(2, time_ms) }
  route.note_undocked()
  route.note_sip(2, 9100)
  route.note_undocked()
  for time_ms in [10_000, 14_000, 18_001] { route.note_mouthful(time_ms) }
  route.note_sip(0, 19_000)
  route.note_undocked()
  route.note_mouthful(20_000)
  expect route.stops.map(stop => stop.sips) == [2, 1, 2, 1, 1, 1]
  expect route.dockings().size == 3 and route.meal_count() == 3
}
