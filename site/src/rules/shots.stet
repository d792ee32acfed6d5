// What the camera is asked to show.
import ./camera { Camera, Shot }
import ./day { Day }
import ./garden { nest_site }
import ./plane { Point, mix, point }

// The family, with room for a card beside it, or below it on a tall screen.
pub fn portrait(screen: Point) -> Shot {
  offset = if screen.x > screen.y { point(-120, -72) } else { point(-30, 45) }
  Shot { subject: nest_site + offset, pointer: none, is_close: true }
}

pub fn action_shot(day: Day, camera: Camera, pointer: Point?) -> Shot {
  // A close-up lasts further out than it begins, so that the view doesn't dither between the two.
  range = mix(85.0, 125.0, camera.closeness)
  bird = day.world.bird
  is_near = day.world.focus(day.brood) is some(focus) and focus.gap < range

  // A close-up doesn't pan, so it would hold her at the edge of the screen for good.
  is_passing =
    pointer is some(pixel) and camera.is_at_screen_edge(pixel) and day.world.docked is none
  Shot {
    subject: bird.tip,
    pointer,
    is_close: is_near and not bird.is_darting() and not is_passing,
    landmark: end_of_tube(day),
  }
}

fn end_of_tube(day: Day) -> Point? {
  some(:flower(index)) = day.world.nearby(day.brood) else return none
  tube = day.world.flowers[index].tube()
  tube.point_at(tube.length)
}
