// What part of the garden is on the screen. The view leans in whenever she has fine work to do.
import ./garden
import ./plane { Point, catch_up, mix, origin, point }

const closest_zoom = 2.9

// Even a narrow screen has to fit the bird and a flower side by side.
const narrowest_view = 330.0

// A pointer that's within this many pixels of an edge of the screen sends her on that way.
const screen_edge_width = 10.0

// While a pointer steers, the camera pans only to keep something within the middle of the screen.
// That's this share of it for her in the wide view, and this for a close-up's landmark.
const subject_share = 0.44
const landmark_share = 0.94

// `size` is the screen's, in pixels. `closeness` goes from 0 for the wide view to 1 for a close-up.
pub data Camera { size: Point, center: Point = garden.nest_site, closeness: F64 = 0.0 }

// A close-up keeps its `landmark` on the screen, where the pointer can get to it.
pub data Shot { subject: Point, pointer: Point?, is_close: Bool, landmark: Point? = none }

fn Camera.wide_scale(self) -> F64 { @size.y / garden.height }

// Pixels for each unit of the garden.
pub fn Camera.scale(self) -> F64 {
  zoom = (@size.x / narrowest_view / @wide_scale()).clamp(1.0, closest_zoom)
  @wide_scale() * zoom.pow(@closeness)
}

pub fn Camera.to_garden(self, pixel: Point) -> Point { @center + (pixel - @size / 2.0) / @scale() }

pub fn Camera.to_screen(self, at: Point) -> Point { (at - @center) * @scale() + @size / 2.0 }

pub fn Camera.shows(self, at: Point) -> Bool {
  pixel = @to_screen(at)
  0.0 <= pixel.x <= @size.x and 0.0 <= pixel.y <= @size.y
}

pub fn Camera.is_at_screen_edge(self, pixel: Point) -> Bool {
  min(min(pixel.x, @size.x - pixel.x), min(pixel.y, @size.y - pixel.y)) <= screen_edge_width
}

// Where a pointer sends her. One that's at the screen's edge counts as right on it, as ten pixels
// are a long way on a small screen. That goal is kept in the garden, or on a wide screen she'd only
// creep along the garden's border.
pub fn Camera.goal_for(self, pixel: Point) -> Point {
  if not @is_at_screen_edge(pixel) { return @to_garden(pixel) }
  goal = @to_garden(point(snapped(pixel.x, @size.x), snapped(pixel.y, @size.y)))
  goal.max(origin).min(point(garden.width, garden.height))
}

fn snapped(at: F64, length: F64) -> F64 {
  if at <= screen_edge_width { 0.0 } else if length - at <= screen_edge_width { length } else { at }
}

// A camera that `is_calm` stays at one middling distance, for people whom zooming makes ill.
pub fn Camera.follow(edit self, shot: Shot, seconds: F64, is_calm: Bool = false) {
  wanted = if shot.is_close { 1.0 } else { 0.0 }
  closeness = if is_calm { 0.5 } else { mix(@closeness, wanted, catch_up(3.6, seconds)) }

  // Zooming round the pointer keeps it over the same spot, so a zoom doesn't spoil her aim.
  @zoom_round(shot.pointer else @to_screen(shot.subject), closeness)
  if shot.pointer is none {
    @center = @center.mix(shot.subject, catch_up(4.0, seconds))
  } else if not shot.is_close {
    @center += @overhang(shot.subject, subject_share) * catch_up(4.0, seconds)
  } else if shot.landmark is some(landmark) {
    @center += @overhang(landmark, landmark_share) * catch_up(4.0, seconds)
  }

  @stay_in_garden()
}

fn Camera.zoom_round(edit self, pixel: Point, closeness: F64) {
  anchor = @to_garden(pixel)
  @closeness = closeness
  @center += anchor - @to_garden(pixel)
}

// How far something is outside this share of the screen.
fn Camera.overhang(self, at: Point, share: F64) -> Point {
  slack = @size * (share / 2.0 / @scale())
  offset = at - @center
  offset - offset.max(-slack).min(slack)
}

fn Camera.stay_in_garden(edit self) {
  middle = point(garden.width, garden.height) / 2.0
  widest = middle.max(@size / (2.0 * @wide_scale()))
  play = widest - @size / (2.0 * @scale())
  @center = @center.max(middle - play).min(middle + play)
}

// The view of something far off, which makes only a share of this camera's moves.
pub fn Camera.for_backdrop(self, share: F64) -> Camera {
  var distant = Camera { ..self, closeness: @closeness * share }
  distant.center = (point(garden.width, garden.height) / 2.0).mix(@center, share)
  distant.stay_in_garden()
  distant
}
