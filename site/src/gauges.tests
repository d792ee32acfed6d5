import test_tabs { BoundingBox, css }
import ./player { first_flight }
import ./rules/plane { Point, point }

with test_tabs

fn is_covered(pixel: Point, panels: [BoundingBox]) -> Bool {
  panels.any(box => box.overlaps(BoundingBox { x: pixel.x, y: pixel.y, width: 1.0, height: 1.0 }))
}

test "the gauges don't hide her on a small phone that's held sideways" {
  set_time_limit(3m)
  tab = first_flight()
  tab.resize(667, 300)
  head = point(320, 97)
  expect not is_covered(head, tab.bounding_boxes(css(".panel")))
}
