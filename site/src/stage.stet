// The canvas that the garden is painted on, and the loop that runs the game.
import browser
import ./controls
import ./game
import ./paint/scene
import ./paint/scenery
import ./rules/arrows { Rect, Screen }
import ./rules/camera { Camera }
import ./rules/plane { Point, point }
import ./rules/shots { action_shot, portrait }

// A hidden tab gets no frames, so a longer gap than this isn't played out.
const longest_frame_ms = 250

// Finer pixels than this would cost more than they'd show.
const highest_pixel_ratio = 2.0

var camera = Camera { size: point(1280, 800) }
var is_calm = Window.matches_media("(prefers-reduced-motion: reduce)")

fn animate(canvas: HTMLCanvasElement) {
  pen = canvas.get_context("2d", alpha: false) else return
  var backdrop = scenery.Scenery(game.today.world.year)
  var last_frame: F64? = none
  loop {
    now = (await Window.next_frame()).round()
    (width, height) = Window.size()
    screen = point(F64(max(width, 1)), F64(max(height, 1)))
    run_frame((now - (last_frame else now)).to_int_clamped(0, longest_frame_ms), screen)
    last_frame = now

    ratio = min(window.device_pixel_ratio, highest_pixel_ratio)
    was_wiped = resize(canvas, screen * ratio)

    // Behind the journal or a pause, the last frame will do.
    if game.is_still and not was_wiped { continue }

    // The advice may have just changed its size.
    await next_draw()
    if backdrop.year != game.today.world.year { backdrop = scenery.Scenery(game.today.world.year) }
    pen.set_transform(ratio, 0, 0, ratio, 0, 0)
    scene.paint(pen, backdrop, game.today, @camera, measure(canvas), now / 1000.0)
  }
}

fn run_frame(ms: Int, screen: Point) {
  @camera.size = screen
  if game.phase == :flying { game.fly(ms, controls.steering(@camera)) }

  shot = if game.phase == :dawn {
    portrait(screen)
  } else {
    action_shot(game.today, @camera, controls.pointer)
  }

  @camera.follow(shot, if game.is_still { 0.0 } else { F64(ms) / 1000.0 }, is_calm: @is_calm)
}

fn measure(canvas: HTMLCanvasElement) -> Screen {
  covers = document.query_selector_all(".panel, .corner, .story")
  Screen { edges: rect_of(canvas), covers: covers.map(cover => rect_of(cover)) }
}

fn rect_of(element: browser.Element) -> Rect {
  box = element.get_bounding_client_rect()
  Rect {
    left: box.left.floor().to_int_clamped(),
    top: box.top.floor().to_int_clamped(),
    right: box.right.ceil().to_int_clamped(),
    bottom: box.bottom.ceil().to_int_clamped(),
  }
}

// Returns true if the size changed, which wipes the canvas.
fn resize(canvas: HTMLCanvasElement, size: Point) -> Bool {
  (width, height) = (size.x.to_int_clamped(), size.y.to_int_clamped())
  if canvas.width == width and canvas.height == height { return false }
  canvas.width = width
  canvas.height = height
  true
}

pub view Stage() {
  <canvas
    id="garden"
    role="img"
    aria-label="The garden"
    on.mount={await animate(element)}
    on.pointerdown={if game.phase == :flying { controls.press_pointer(event) }}
    on.pointermove={if game.phase == :flying { controls.move_pointer(event) }}
    on.pointerup={controls.lift_pointer(event)}
    on.pointercancel={controls.lift_pointer(event)}
  ></canvas>
  if controls.thumb is some(thumb) {
    knob = thumb.center + thumb.push * controls.thumb_travel
    <div class="stick" style.left="{thumb.center.x}px" style.top="{thumb.center.y}px"></div>
    <div class="knob" style.left="{knob.x}px" style.top="{knob.y}px"></div>
  }
}
