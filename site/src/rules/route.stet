// The record of where she went in a day.
import ./plane { Point }

// A flower is known by its position in the day's list.
pub type Site = flower(Int) | nest

// An unbroken run of sips, taken from one flower or fed at the nest.
pub data Stop { site: Site, sips: Int, began_ms: Int, ended_ms: Int }

pub data Mark { at: Point, carried: Int, time_ms: Int }

pub data Route { marks: List<Mark> = [], stops: List<Stop> = [] }

// Sips at one site count as separate stops if there's a longer gap than this between them.
const longest_pause_ms = 4000

pub fn Route.note_sip(edit self, site: Site, time_ms: Int) {
  if @stops.last() is some(last)
      and last.site == site
      and time_ms - last.ended_ms <= longest_pause_ms {
    @stops[@stops.size - 1] = Stop { ..last, sips: last.sips + 1, ended_ms: time_ms }
  } else {
    @stops.push(Stop { site, sips: 1, began_ms: time_ms, ended_ms: time_ms })
  }
}

pub fn Route.dockings(self) -> List<Stop> { @stops.filter(stop => stop.site != :nest) }

pub fn Route.meal_count(self) -> Int { @stops.count(stop => stop.site == :nest) }

test "a stop ends when she sips elsewhere, or stays away" {
  var route = Route {}
  route.note_sip(:flower(2), 100)
  route.note_sip(:flower(2), 200)
  route.note_sip(:flower(0), 900)
  route.note_sip(:nest, 2000)
  route.note_sip(:flower(0), 3000)
  route.note_sip(:flower(0), 7001)
  expect route.dockings().map(stop => stop.sips) == [2, 1, 1, 1]
  expect route.meal_count() == 1
}
