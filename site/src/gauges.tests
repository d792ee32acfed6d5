import test_tabs { BoundingBox, css, wait }
import ./player { first_flight, make_cheap, take_wing, text_of }
import ./rules/camera { Camera, Shot }
import ./rules/plane { Point, point }
import ./rules/season { Season }
import ./rules/world { World }
import ./stored { open_saved }

with test_tabs

fn is_covered(pixel: Point, panels: [BoundingBox]) -> Bool {
  panels.any(box => box.overlaps(BoundingBox { x: pixel.x, y: pixel.y, width: 1.0, height: 1.0 }))
}

test "the gauges don't hide her on a small phone that's held sideways" {
  set_time_limit(3m)
  tab = first_flight()
  tab.resize(667, 300)
  head = point(320, 97)
  expect not is_covered(head, tab.bounding_boxes(css(".panel")))
}

test "on any screen, the wide view shows her, the nest and each flower clear of the gauges" {
  set_time_limit(3m)
  year = each(1..=4)
  world = World(5, Season().brood(), year: year)
  sights =
    world.flowers.map(flower => flower.home) + [world.bird.tip, world.bird.head(), world.nest.rim()]
  tab = open_saved([], year: year)
  take_wing(tab)
  for long in [568, 640, 667, 700, 701, 740, 844, 932, 1280] {
    for short in [300, 320, 360, 390, 430, 501] {
      for (width, height) in [(long, short), (short, long)] {
        tab.resize(width, height)
        panels = tab.bounding_boxes(css(".panel, .corner"))
        var camera = Camera { size: point(F64(width), F64(height)) }
        camera.follow(Shot { subject: world.bird.tip, pointer: none, is_close: false }, 60.0)
        hidden = sights.filter(at => is_covered(camera.to_screen(at), panels))
        expect (width, height, hidden) == (width, height, [])
        expect not tab.overflows_horizontally(css(".panel"))
      }
    }
  }
}

test "the timer turns red for the last ten seconds" {
  set_time_limit(5m)
  tab = open_saved([(40, 30), (50, 45)])
  take_wing(tab)
  make_cheap(tab)
  wait(67500ms)
  expect text_of(tab, "[role=timer]:not(.late)") == "Day 3 · dusk in 0:11"
  wait(1s)
  expect text_of(tab, "[role=timer].late") == "Day 3 · dusk in 0:10"
}
