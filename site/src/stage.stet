// The canvas that the garden is painted on, and the loop that runs the game.
import browser
import ./game
import ./paint/scene
import ./paint/scenery
import ./rules/plane { Point, point }

// A hidden tab gets no frames, so a longer gap than this isn't played out.
const longest_frame_ms = 100

// Finer pixels than this would cost more than they'd show.
const highest_pixel_ratio = 2.0

fn animate(canvas: HTMLCanvasElement) {
  pen = canvas.get_context("2d", alpha: false) else return
  backdrop = scenery.Scenery()
  var last_frame: F64? = none
  loop {
    now = (await Window.next_frame()).round()
    (width, height) = Window.size()
    screen = point(F64(max(width, 1)), F64(max(height, 1)))
    game.run_frame((now - (last_frame else now)).to_int_clamped(0, longest_frame_ms), screen)
    last_frame = now

    ratio = min(window.device_pixel_ratio, highest_pixel_ratio)
    resize(canvas, screen * ratio)
    pen.set_transform(ratio, 0, 0, ratio, 0, 0)
    scene.paint(pen, backdrop, game.today, game.lens, now / 1000.0)
  }
}

fn resize(canvas: HTMLCanvasElement, size: Point) {
  (width, height) = (size.x.to_int_clamped(), size.y.to_int_clamped())
  if canvas.width != width { canvas.width = width }
  if canvas.height != height { canvas.height = height }
}

pub view Stage() {
  <canvas id="garden" role="img" aria-label="The garden" on.mount={await animate(element)}></canvas>
}
