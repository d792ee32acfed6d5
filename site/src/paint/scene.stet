// Puts one frame together, from the back to the front.
import browser
import ../rules/camera { Camera }
import ../rules/day { Day }
import ./brush { Pen }
import ./scenery { Sheet }
import ./sky

pub fn paint(pen: Pen, sheets: [Sheet], day: Day, camera: Camera) {
  sky.paint(pen, camera.size, day.progress())
  for sheet in sheets { sheet.paint(pen, camera) }
  sky.cast_light(pen, camera.size, day.progress())
}
