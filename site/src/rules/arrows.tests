import ./season { Season }

const edges = Rect { left: 0, top: 0, right: 400, bottom: 400 }

fn sites(world: World, center: Point) -> List<Site> {
  camera = Camera { size: point(400, 400), center }
  lay_out(world, camera, Screen { edges, covers: [] }).map(arrow => arrow.site)
}

// The camera shows 600 units on each side of its center.
test "the nest gets an arrow as soon as it's off any of the four edges" {
  world = World(1, Season().brood())
  way = each(point(1, 0), point(-1, 0), point(0, 1), point(0, -1))
  expect not sites(world, world.nest.rim() + way * 599.0).has(:nest)
  expect sites(world, world.nest.rim() + way * 601.0).has(:nest)
}

test "a flower gets an arrow only if it's at least half full" {
  (nectar, has_arrow) = each((0, false), (7, false), (8, true), (16, true))
  var world = World(1, Season().brood())
  world.flowers[0].nectar = nectar
  expect sites(world, point(0, 600)).has(:flower(0)) == has_arrow
}

test "in a dry year, even an empty flower gets an arrow" {
  var world = World(1, Season().brood(), year: each(2..=4))
  world.flowers[1].nectar = 0
  expect sites(world, point(0, 600)).has(:flower(1))
  expect not sites(world, world.flowers[1].home).has(:flower(1))
}

test "an arrow steps just clear of what's in its way, and is left out if there's no room" {
  gauge = Rect { left: 10, top: 10, right: 200, bottom: 90 }
  expect nearest_room(point(-100, 60), 18, edges, [])?.center() == point(18, 60)
  expect nearest_room(point(-100, 60), 18, edges, [gauge])?.center() == point(18, 108)
  expect nearest_room(point(150, -100), 18, edges, [gauge])?.center() == point(218, 18)
  expect nearest_room(point(-100, 60), 18, edges, [edges]) is none
}
