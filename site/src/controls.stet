// Turns the keys, the mouse and a thumb into steering. Whichever was used last is in charge.
import ./rules/bird { Steering }
import ./rules/camera { Camera }
import ./rules/plane { Point, limited, origin, point }

// How many pixels a thumb slides for a full push.
pub const thumb_travel = 44.0

// A thumb works as a joystick that's centered where it came down, so it never hides the bill.
pub data Thumb { id: Int, center: Point, push: Point = origin }

var held_keys = Set<Text>()
pub var pointer: Point? = none
pub var thumb: Thumb? = none

table push_of(code: Str) -> Point? {
  "ArrowLeft" or "KeyA"  => point(-1, 0)
  "ArrowRight" or "KeyD" => point(1, 0)
  "ArrowUp" or "KeyW"    => point(0, -1)
  "ArrowDown" or "KeyS"  => point(0, 1)
  else                   => none
}

pub fn steering(camera: Camera) -> Steering {
  if @pointer is some(pixel) { return :toward(camera.goal_for(pixel)) }

  var push = @thumb?.push else origin
  for code in @held_keys { push += push_of(code) else origin }
  if push.length() < 0.1 { :hover } else { :along(push) }
}

pub fn press_key(event: KeyEvent) {
  if push_of(event.code) is none or event.ctrl or event.meta or event.alt { return }
  event.prevent_default()
  @held_keys.add(event.code)
  @pointer = none
}

pub fn release_key(event: KeyEvent) { @held_keys.swap_remove(event.code) }

pub fn press_pointer(event: PointerEvent) {
  if not event.touch {
    move_pointer(event)
  } else if @thumb is none {
    @thumb = Thumb { id: event.id, center: point(event.x, event.y) }
    @pointer = none
  }
}

pub fn move_pointer(event: PointerEvent) {
  at = point(event.x, event.y)
  if edit @thumb is some(stick) and stick.id == event.id {
    stick.push = limited((at - stick.center) / thumb_travel, 1.0)
  } else if not event.touch and @held_keys.size == 0 {
    @pointer = at
  }
}

pub fn lift_pointer(event: PointerEvent) {
  if @thumb?.id == event.id { @thumb = none }
}

pub fn release_all() {
  @held_keys = Set<Text>()
  @pointer = none
  @thumb = none
}
