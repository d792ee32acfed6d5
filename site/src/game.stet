// The state of the game, and the ways that it changes.
import ./rules/brood { Brood, Chick }
import ./rules/camera { Camera, Shot }
import ./rules/day { Day }
import ./rules/plane { Point, point }

pub var today = Day(1, 15, Brood { pip: Chick {}, fig: Chick {} })
pub var lens = Camera { size: point(1280, 800) }

pub fn run_frame(ms: Int, screen: Point) {
  @lens.size = screen
  @lens.follow(
    Shot { subject: @today.world.bird.tip, pointer: none, is_close: false },
    F64(ms) / 1000.0,
  )
}
