// The hills, hedges and leaves behind the game. They're painted once, on sheets of their own. The
// sheets are coarse, so they blur as the camera leans in, like the background of a photograph.
import browser
import math { pi, tau }
import random { Rng }
import ../rules/camera { Camera }
import ../rules/garden
import ../rules/plane { Point, direction, mix, point }
import ../rules/year { Year }
import ./brush { Pen, dot, hex, leaf, polygon }

// The sheets run this far past each side of the garden, to fill a wide screen. On one that's wider
// still, they're stretched.
const margin = 1080.0
const left = -margin
const width = garden.width + 2.0 * margin

// A sheet covers the garden from `top` to `bottom`, and follows the share `nearness` of the
// camera's moves.
pub type Sheet { canvas: HTMLCanvasElement, nearness: F64, top: F64, bottom: F64 }

pub data Scenery { year: Year, hills: Sheet, hedges: Sheet, meadow: Sheet, canopy: Sheet }

pub fn Scenery.new(year: Year) -> Scenery {
  var rng = random.new(7)
  Scenery {
    year,
    hills: make_sheet(0.45, 540.0, 1080.0, pen => paint_hills(pen, year, edit rng)),
    hedges: make_sheet(0.7, 790.0, garden.height, pen => paint_hedges(pen, year, edit rng)),
    meadow: make_sheet(1.0, 1040.0, garden.height, pen => paint_meadow(pen, year, edit rng)),
    canopy: make_sheet(1.0, 0.0, 170.0, pen => paint_canopy(pen, year, edit rng)),
  }
}

fn make_sheet(nearness: F64, top: F64, bottom: F64, paint: fn(Pen)) -> Sheet {
  canvas = document.create_element("canvas")
  canvas.width = width * nearness
  canvas.height = (bottom - top) * nearness
  if canvas.get_context("2d") is some(pen) {
    pen.scale(nearness, nearness)
    pen.translate(margin, -top)
    paint(pen)
  }

  Sheet { canvas, nearness, top, bottom }
}

pub fn Sheet.paint(self, pen: Pen, camera: Camera) {
  distant = camera.for_backdrop(@nearness)
  span = max(width, garden.height * camera.size.x / camera.size.y)
  corner = distant.to_screen(point((garden.width - span) / 2.0, @top))
  size = point(span, @bottom - @top) * distant.scale()
  pen.draw_image(@canvas, corner.x, corner.y, size.x, size.y)
}

fn between(edit rng: Rng, low: F64, high: F64) -> F64 { mix(low, high, rng.float()) }

fn anywhere(edit rng: Rng) -> F64 { between(edit rng, left, left + width) }

fn ridge(x: F64, level: F64) -> F64 {
  level + 46.0 * (x / 310.0 + level).sin() + 18.0 * (x / 117.0 + 2.0 * level).sin()
}

fn paint_ridge(pen: Pen, level: F64, color: Str) {
  var outline: List<Point> = [point(left + width, garden.height), point(left, garden.height)]
  for i in 0..=200 {
    x = left + width * F64(i) / 200.0
    outline.push(point(x, ridge(x, level)))
  }

  polygon(pen, outline, color)
}

fn paint_hills(pen: Pen, year: Year, edit rng: Rng) {
  trees = hex(0xb3cfc0).parched(year).css()
  paint_ridge(pen, 625.0, hex(0xc4d5d2).parched(year).css())
  paint_ridge(pen, 712.0, trees)
  for _ in 0..240 {
    x = anywhere(edit rng)
    dot(pen, point(x, ridge(x, 712.0) + 6.0), between(edit rng, 9.0, 27.0), trees)
  }

  paint_ridge(pen, 796.0, hex(0xb9d3a8).parched(year).css())
}

fn paint_hedges(pen: Pen, year: Year, edit rng: Rng) {
  for (level, shade, sunlit) in [(915.0, 0x92bd94, 0xaed0a0), (1030.0, 0x69a27e, 0x8bba88)] {
    paint_ridge(pen, level, hex(shade).parched(year).css())
    for _ in 0..1700 {
      x = anywhere(edit rng)
      depth = rng.float() * rng.float()
      color = hex(shade).mix(hex(sunlit), rng.float() * (1.0 - depth)).parched(year)
      stalk = point(x, ridge(x, level) + 190.0 * depth)
      leaf(pen, stalk, between(edit rng, -pi, 0.0), between(edit rng, 26.0, 54.0), color.css())
    }
  }
}

fn paint_meadow(pen: Pen, year: Year, edit rng: Rng) {
  for row, shade in [0x4c8b66, 0x357355, 0x225943] {
    color = hex(shade).parched(year).css()
    soil = garden.ground + 30.0 * F64(row)
    pen.fill_style = color
    pen.fill_rect(left, soil - 10.0, width, 90.0)
    for _ in 0..800 {
      (root, lean) = (point(anywhere(edit rng), soil + 8.0), between(edit rng, -0.45, 0.45))
      leaf(pen, root, lean - pi / 2.0, between(edit rng, 35.0, 90.0), color, breadth: 0.09)
    }

    for _ in 0..36 / (year * year) {
      paint_daisy(pen, point(anywhere(edit rng), soil - between(edit rng, 20.0, 60.0)))
    }
  }
}

fn paint_daisy(pen: Pen, at: Point) {
  for petal in 0..6 {
    dot(pen, at + direction(F64(petal) * tau / 6.0) * 4.6, 2.7, "#eef4dccc")
  }

  dot(pen, at, 2.4, "#e9c35a")
}

fn paint_canopy(pen: Pen, year: Year, edit rng: Rng) {
  for (level, shade) in [(70.0, 0x69a27e), (38.0, 0x3f7f5e), (2.0, 0x225943)] {
    for _ in 0..900 / year {
      x = anywhere(edit rng)
      stalk = point(x, between(edit rng, -50.0, level + 26.0 * (x / 130.0).sin()))
      color = hex(shade).mix(hex(0x9cc27a), rng.float() * 0.2).parched(year)
      leaf(pen, stalk, between(edit rng, 0.3, pi - 0.3), between(edit rng, 36.0, 66.0), color.css())
    }
  }
}
