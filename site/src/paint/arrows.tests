import math { tau }
import test_tabs { BoundingBox, BrowserTab, becomes_true, css, wait }
import ../pixels { garden, screen_color }
import ../player { hold_key, sip_from, take_wing, text_of }
import ../rules/camera { Shot }
import ../rules/pilot { sage_a, sage_b }
import ../rules/plane { Point, distance, point }
import ../rules/season { Season }
import ../rules/species { Species }
import ../rules/world { World }
import ../stored { open_saved }

with test_tabs

const paper = 0xfbf5e4
const nest_brown = 0x8a6c48

// An arrow as it's found among the canvas's pixels. `color` is its emblem's.
data Sighting { color: Int, center: Point, reach: F64, way: Point }

fn middle_of_run(tab: BrowserTab, start: Point, stride: Point) -> Point {
  color = screen_color(tab, start)
  var first = start, last = start
  while screen_color(tab, first - stride) == color and distance(first, start) < 24.0 {
    first -= stride
  }

  while screen_color(tab, last + stride) == color and distance(last, start) < 24.0 {
    last += stride
  }

  first.mix(last, 0.5)
}

// An arrow is an emblem on a disc of paper, from which a point sticks out.
fn arrow_at(tab: BrowserTab, at: Point) -> Sighting? {
  color = screen_color(tab, at)
  if color != nest_brown and not Species.all.any(kind => livery(kind).wall == color) { return none }
  (size, lift) = if color == nest_brown { (1.0, 5.0) } else { (0.6, 0.0) }
  center = middle_of_run(tab, middle_of_run(tab, at, point(1, 0)), point(0, 1)) - point(0.0, lift)
  rim = [point(14, 0), point(-14, 0), point(0, 14), point(0, -14)]
  if rim.any(out => screen_color(tab, center + out * size) != paper) { return none }

  var way = origin
  for spoke in 0..48 {
    out = direction(tau * F64(spoke) / 48.0)
    if screen_color(tab, center + out * (20.0 * size)) == paper { way += out }
  }

  Sighting { color, center, reach: 27.0 * size, way: try way.normalize() }
}

// The arrows below this height on the screen, from left to right.
fn arrows_below(tab: BrowserTab, top: Int) -> List<Sighting> {
  screen = tab.bounding_box(garden())
  var found = List<Sighting>()
  for x in 16..screen.width.to_int_clamped() - 13 by 8 {
    for y in top + 16..screen.height.to_int_clamped() - 13 by 8 {
      at = point(F64(x) + 0.5, F64(y) + 0.5)
      if found.any(arrow => distance(arrow.center, at) < arrow.reach) { continue }
      if arrow_at(tab, at) is some(arrow) { found.push(arrow) }
    }
  }

  found
}

fn Sighting.box(self) -> BoundingBox {
  BoundingBox {
    x: @center.x - @reach,
    y: @center.y - @reach,
    width: 2.0 * @reach,
    height: 2.0 * @reach,
  }
}

fn expect_in_plain_view(tab: BrowserTab, arrows: [Sighting]) {
  screen = tab.bounding_box(garden())
  var covers = tab.bounding_boxes(css(".panel, button, section"))
  for arrow in arrows {
    box = arrow.box()
    expect 0.0 <= box.x <= screen.width - box.width and 0.0 <= box.y <= screen.height - box.height
    expect covers.filter(cover => cover.overlaps(box)) == []
    covers.push(box)
  }
}

fn open_day(number: Size, width: Int, height: Int, is_calm: Bool, year: Int = 1) -> BrowserTab {
  tab = open_saved(List.filled(number - 1, (50, 50)), year: year)
  tab.resize(width, height)
  tab.set_reduced_motion(is_calm)
  tab.reload()
  tab.set_frame_rate(10)
  tab
}

test "with reduced motion, day 1 begins with five arrows in view" {
  set_time_limit(3m)
  tab = open_day(1, 1280, 800, true)
  take_wing(tab)
  wait(1s)
  arrows = arrows_below(tab, 660)
  (trumpet, sage) = (livery(:trumpet).wall, livery(:sage).wall)
  expect arrows.map(arrow => arrow.color).sorted() == [sage, sage, sage, trumpet, trumpet]
  expect_in_plain_view(tab, arrows)

  downward = arrows.filter(arrow => arrow.way.y > 0.99 and arrow.center.y > 770.0)
  expect downward.map(arrow => arrow.color) == [sage, sage]
  expect downward[0].center.x.is_near(247.0, 2.0) and downward[1].center.x.is_near(826.0, 2.0)
}

// The nest and flowers that are off the screen, as their colors and their pixels.
fn out_of_view(world: World, camera: Camera) -> List<(Int, Point)> {
  var sights: List<(Int, Point)> = [(nest_brown, camera.to_screen(world.nest.rim()))]
  for flower in world.flowers {
    sights.push((livery(flower.species).wall, camera.to_screen(flower.home)))
  }

  sights.filter(((_, at)) => not (0.0 <= at.x <= camera.size.x and 0.0 <= at.y <= camera.size.y))
}

test "all that's off any edge has its own arrow, which points to it and is in plain view" {
  set_time_limit(5m)

  // Each key takes her as far as she can go.
  (width, height, is_calm, keys, tip) = each(
    (568, 300, true, "up", point(1006, 50)),
    (568, 300, true, "down", point(1006, 1080)),
    (300, 568, true, "up", point(1006, 50)),
    (300, 568, true, "down", point(1006, 1080)),
    (300, 568, true, "down left", point(50, 1080)),
    (300, 568, false, "up", point(1006, 50)),
  )
  tab = open_day(5, width, height, is_calm)
  take_wing(tab)
  for key in keys.split(' ') { hold_key(tab, key, 9s) }

  var camera = Camera { size: point(F64(width), F64(height)) }
  shot = Shot { subject: tip, pointer: none, is_close: false }
  camera.follow(shot, 60.0, is_calm: is_calm)
  (sights, arrows) = (out_of_view(World(5, Season().brood()), camera), arrows_below(tab, 0))
  expect arrows.map(arrow => arrow.color).sorted() == sights.map(sight => sight.0).sorted()
  expect_in_plain_view(tab, arrows)
  for (color, at) in sights {
    alike = arrows.filter(arrow => arrow.color == color)
    expect alike.any(arrow => arrow.way.dot((at - arrow.center).normalize_or_zero()) > 0.98)
  }
}

test "no arrow is under the dawn card" {
  set_time_limit(3m)
  tab = open_day(1, 300, 568, true)
  wait(2s)
  arrows = arrows_below(tab, 0)
  expect arrows.size == 6
  expect_in_plain_view(tab, arrows)
}

test "an arrow makes way in the very frame that the advice grows" {
  set_time_limit(3m)
  tab = open_day(1, 700, 440, true)
  take_wing(tab)
  expect becomes_true(20s, () => text_of(tab, "#advice").starts_with("She has nothing left"))
  arrows = arrows_below(tab, 300)
  expect arrows.size == 5
  expect_in_plain_view(tab, arrows)
}

test "wherever she is, even the smallest screens have room for every arrow" {
  set_time_limit(3m)
  year = each(1..=4)
  tab = open_day(5, 568, 300, true, year: year)
  take_wing(tab)

  // By then she's tired, which gets the longest advice.
  wait(17s)
  world = World(5, Season().brood(), year: year)
  for (width, height) in [(568, 300), (300, 568), (320, 568), (667, 375), (390, 844), (1280, 800)] {
    tab.resize(width, height)
    screen = screen_of(tab)
    for is_calm in [true, false] {
      for spot in 0..40 * 25 {
        subject = point(F64(spot % 40), F64(spot / 40)) * 49.0
        var camera = Camera { size: point(F64(width), F64(height)) }
        camera.follow(Shot { subject, pointer: none, is_close: false }, 60.0, is_calm: is_calm)
        targets = arrows.lay_out(world, camera, screen).map(arrow => arrow.target)
        expect targets == out_of_view(world, camera).map(sight => sight.1)
      }
    }
  }
}

fn screen_of(tab: BrowserTab) -> Screen {
  covers = tab.bounding_boxes(css(".panel, button, section")).map(box => rect_round(box))
  Screen { edges: rect_round(tab.bounding_box(garden())), covers }
}

fn rect_round(box: BoundingBox) -> arrows.Rect {
  arrows.Rect {
    left: box.x.floor().to_int_clamped(),
    top: box.y.floor().to_int_clamped(),
    right: (box.x + box.width).ceil().to_int_clamped(),
    bottom: (box.y + box.height).ceil().to_int_clamped(),
  }
}

// Reads a dry year's arrow from the canvas: how many quarters of it are gold, and then its badge.
fn read_dial(tab: BrowserTab, arrow: arrows.Arrow, kind: Species) -> Text {
  center = arrow.square.center()
  way = (arrow.target - center).normalize_or_zero()
  expect screen_color(tab, center + point(8.5, 0.5)) == livery(kind).wall
  expect screen_color(tab, center + way * 17.0) == paper

  quarters = [point(3, -3), point(3, 3), point(-3, 3), point(-3, -3)]
  tail =
    [-3.0, 0.0, 3.0].map(across => screen_color(tab, center - way * 17.0 + point(across, -3.0)))
  badge = if tail.has(0x146b46) { "✓" } else if tail.has(0xfff04d) { "◆" } else { "" }
  "{quarters.count(out => screen_color(tab, center + out) == 0xffcf3d)}{badge}"
}

// What each flower's arrow shows, or "-" if the flower is on the screen, with the camera on her.
fn read_dials(tab: BrowserTab, world: World, tip: Point, is_calm: Bool) -> List<Text> {
  screen = screen_of(tab)
  var camera = Camera { size: screen.edges.center() * 2.0 }
  camera.follow(Shot { subject: tip, pointer: none, is_close: false }, 60.0, is_calm: is_calm)
  laid_out = arrows.lay_out(world, camera, screen)
  List.filled_by(world.flowers.size, index => {
    flower = world.flowers[index]
    if camera.shows(flower.home) { return "-" }
    arrow = laid_out.first_where(other => other.site == :flower(index)) else return "missing"
    read_dial(tab, arrow, flower.species)
  })
}

test "on day 5 of year 4, each flower that's off a small screen has an arrow, a quarter full" {
  set_time_limit(3m)
  (width, height, is_calm) = each((320, 568, false), (320, 568, true), (568, 300, true))
  tab = open_day(5, width, height, is_calm, year: 4)
  take_wing(tab)
  wait(1s)
  world = World(5, Season().brood(), year: 4)
  shown = read_dials(tab, world, world.bird.tip, is_calm).filter(dial => dial != "-")
  expect shown.size >= 4 and shown == List.filled(shown.size, "1")
}

test "an arrow carries its flower's badge" {
  set_time_limit(5m)
  tab = open_day(1, 1280, 800, false, year: 2)
  take_wing(tab)
  for index in [sage_a, sage_b] { sip_from(tab, 2, index) }
  tab.press("up")
  tab.resize(300, 900)
  wait(6s)
  expect read_dials(tab, World(1, Season().brood(), year: 2), point(960, 60), false)
    == ["4", "4", "4", "4◆", "4✓", "4◆"]
}

test "with reduced motion, a dry year's cards leave room for every arrow" {
  set_time_limit(3m)
  (year, day) = (each(2..=4), each(1, 4))
  tab = open_day(day, 568, 300, true, year: year)
  world = World(day, Season().brood(), year: year)
  for (width, height) in [(568, 300), (300, 568), (320, 568)] {
    tab.resize(width, height)
    subject = if width > height { point(840, 488) } else { point(930, 605) }
    var camera = Camera { size: point(F64(width), F64(height)) }
    camera.follow(Shot { subject, pointer: none, is_close: true }, 60.0, is_calm: true)
    targets = arrows.lay_out(world, camera, screen_of(tab)).map(arrow => arrow.target)
    expect targets == out_of_view(world, camera).map(sight => sight.1)
  }
}
