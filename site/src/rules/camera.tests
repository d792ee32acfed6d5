import ./plane { distance }

fn settled(size: Point, shot: Shot, is_calm: Bool = false) -> Camera {
  var camera = Camera { size, center: point(960, 600) }
  for _ in 0..300 { camera.follow(shot, 0.016, is_calm: is_calm) }
  camera
}

test "the wide view of a laptop shows the whole garden" {
  camera =
    settled(point(1280, 800), Shot { subject: point(90, 90), pointer: none, is_close: false })
  expect distance(camera.to_screen(point(0, 0)), point(0, 0)) < 1e-6
  expect distance(camera.to_garden(point(1280, 800)), point(1920, 1200)) < 1e-6
}

test "zooming in leaves the pointer over the same spot" (x: u8, y: u8) {
  pixel = point(F64(x) * 5.0, F64(y) * 3.0)
  camera = settled(point(1280, 800), Shot { subject: pixel * 1.5, pointer: pixel, is_close: true })
  expect camera.scale() > 1.9
  expect distance(camera.to_garden(pixel), pixel * 1.5) < 1e-6
}

test "a phone's view follows her" {
  camera =
    settled(point(390, 800), Shot { subject: point(1600, 900), pointer: none, is_close: true })

  // She's below the middle, since the view stops at the ground, 300 units or 355 pixels under her.
  expect distance(camera.to_screen(point(1600, 900)), point(195, 445)) < 1.0
}

test "a calm camera never zooms" {
  shot = Shot { subject: point(900, 500), pointer: none, is_close: each(true, false) }
  expect settled(point(1280, 800), shot, is_calm: true).closeness == 0.5
}

test "a close-up at the edge of the screen slides over to show the whole tube" {
  (mouth, base) = (point(1690, 520), point(1790, 560))
  shot = Shot { subject: mouth, pointer: mouth / 1.5, is_close: true, landmark: base }
  expect settled(point(1280, 800), shot).to_screen(base).x < 1250.0
}
