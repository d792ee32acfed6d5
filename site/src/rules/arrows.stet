// Where the arrows go that point to what's off the screen. They're laid out in whole pixels, so
// that rounding can't make one flicker between two places that are as good as each other.
import ./camera { Camera }
import ./plane { Point, distance, point }
import ./route { Site }
import ./world { World }
import ./year { is_dry }

pub data Rect { left: Int, top: Int, right: Int, bottom: Int }

pub fn Rect.center(self) -> Point { point(F64(@left + @right), F64(@top + @bottom)) / 2.0 }

fn Rect.overlaps(self, other: Rect) -> Bool {
  @left < other.right and other.left < @right and @top < other.bottom and other.top < @bottom
}

fn Rect.encloses(self, other: Rect) -> Bool {
  @left <= other.left and other.right <= @right and @top <= other.top and other.bottom <= @bottom
}

// `covers` are the things that lie over the garden, such as a gauge.
pub data Screen { edges: Rect, covers: List<Rect> }

// An arrow stays within its `square`, whichever way it points. `target` is in the screen's pixels.
pub data Arrow { site: Site, target: Point, square: Rect }

// A dry year's arrows have more to show.
table half_width(site: Site, is_dry_year: Bool) -> Int {
  :nest      | _     => 30
  :flower(_) | true  => 24
  :flower(_) | false => 18
}

// Arrows for the nest and each flower that's worth a visit, if they're off the screen. In a dry
// year, even an empty one may be.
pub fn lay_out(world: World, camera: Camera, screen: Screen) -> List<Arrow> {
  // No arrow is cut off, covered, or under another.
  claim every i, arrow in result { is_in_plain_view(arrow.square, screen, result[..i]) }

  var arrows = List<Arrow>()
  for (site, at) in destinations(world) {
    if camera.shows(at) { continue }
    target = camera.to_screen(at)
    taken = arrows.map(arrow => arrow.square) + copy screen.covers
    half = half_width(site, is_dry(world.year))
    square = nearest_room(target, half, screen.edges, taken) else continue
    arrows.push(Arrow { site, target, square })
  }

  arrows
}

// The nest comes first, since its arrow needs the most room.
fn destinations(world: World) -> List<(Site, Point)> {
  var found: List<(Site, Point)> = [(:nest, world.nest.rim())]
  for index, flower in world.flowers {
    if is_dry(world.year) or flower.fullness() >= 0.5 { found.push((:flower(index), flower.home)) }
  }

  found
}

// The free square that's nearest to the target. Across, and likewise down, it's either level with
// the target or up against something, so only those places are tried.
fn nearest_room(target: Point, half: Int, edges: Rect, taken: [Rect]) -> Rect? {
  claim if result is some(square) {
    edges.encloses(square) and every other in taken { not other.overlaps(square) }
  }

  var xs: List<Int> = [target.x.round().to_int_clamped(), edges.left + half, edges.right - half]
  var ys: List<Int> = [target.y.round().to_int_clamped(), edges.top + half, edges.bottom - half]
  for other in taken {
    xs.extend([other.left - half, other.right + half])
    ys.extend([other.top - half, other.bottom + half])
  }

  var nearest: Rect? = none
  var least_gap = F64.infinity()
  for x in xs {
    for y in ys {
      square = Rect { left: x - half, top: y - half, right: x + half, bottom: y + half }
      gap = distance(square.center(), target)
      if gap >= least_gap or not edges.encloses(square) { continue }
      if not taken.any(other => other.overlaps(square)) { (nearest, least_gap) = (square, gap) }
    }
  }

  nearest
}

spec fn is_in_plain_view(square: Rect, screen: Screen, others: [Arrow]) -> Bool {
  fits_across = screen.edges.left <= square.left and square.right <= screen.edges.right
  fits_down = screen.edges.top <= square.top and square.bottom <= screen.edges.bottom
  is_uncovered = every cover in screen.covers { are_apart(square, cover) }
  is_alone = every other in others { are_apart(square, other.square) }
  fits_across and fits_down and is_uncovered and is_alone
}

spec fn are_apart(a: Rect, b: Rect) -> Bool {
  a.right <= b.left or b.right <= a.left or a.bottom <= b.top or b.bottom <= a.top
}
