// The sky and the light, which tell the time of day.
import browser
import math { pi }
import ../rules/plane { Point, mix, point, ramp }
import ./brush { Color, Pen, dot, glow, hex, oval, scatter }

data Daylight { dawn: Int, noon: Int, dusk: Int }

const zenith = Daylight { dawn: 0x93c2ec, noon: 0x7cc4e4, dusk: 0x6a66a8 }
const haze = Daylight { dawn: 0xe9d8e6, noon: 0xb9e3ee, dusk: 0xe096a6 }
const horizon = Daylight { dawn: 0xffe2b8, noon: 0xf0f7dc, dusk: 0xffb074 }
const cast = Daylight { dawn: 0xffffff, noon: 0xffffff, dusk: 0xe6b8b4 }

const evening = 0.68

fn Daylight.at(self, progress: F64) -> Color {
  hex(@dawn).mix(hex(@noon), ramp(progress, 0.0, 0.3)).mix(hex(@dusk), ramp(progress, evening, 1.0))
}

pub fn paint(pen: Pen, size: Point, progress: F64) {
  air = pen.create_linear_gradient(0, 0, 0, size.y * 0.62)
  air.add_color_stop(0, zenith.at(progress).css())
  air.add_color_stop(0.55, haze.at(progress).css())
  air.add_color_stop(1, horizon.at(progress).css())
  pen.fill_style = air
  pen.fill_rect(0, 0, size.x, size.y)

  sun = point(mix(0.17, 0.86, progress), 0.45 - 0.27 * (progress * pi * 1.04).sin()) * size
  glow(pen, sun, size.y * 0.4, hex(0xfff1c4), 0.75)
  dot(pen, sun, size.y * 0.045, "#fffbe8")
  for cloud in 0..5 {
    across = F64(cloud) * 0.24 - 0.05 + progress * 0.1
    paint_cloud(pen, point(across, 0.17 + 0.2 * scatter(cloud + 3)) * size, size.y * 0.1)
  }
}

fn paint_cloud(pen: Pen, at: Point, size: F64) {
  oval(pen, at, size * 1.3, size * 0.12, "#ffffff38")
  oval(pen, at + point(0.5, -0.13) * size, size * 0.8, size * 0.12, "#ffffff38")
}

// Colors everything that has been painted with the evening light.
pub fn cast_light(pen: Pen, size: Point, progress: F64) {
  if progress <= evening { return }
  pen.save()
  pen.global_composite_operation = :multiply
  pen.fill_style = cast.at(progress).css()
  pen.fill_rect(0, 0, size.x, size.y)
  pen.restore()
}
