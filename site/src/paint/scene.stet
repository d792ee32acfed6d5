// Puts one frame together, from the back to the front.
import browser
import ../rules/arrows as layout { Screen }
import ../rules/camera { Camera }
import ../rules/day { Day }
import ../rules/garden
import ../rules/ledger { crop_size }
import ../rules/plane { origin }
import ../rules/season { day_count }
import ./arrows
import ./blossom
import ./brush { Pen, placed }
import ./cues
import ./home
import ./hummingbird
import ./scenery { Scenery }
import ./sky
import ./stalk

// `clock` is in seconds, and keeps wings and leaves moving even while the day stands still.
pub fn paint(pen: Pen, backdrop: Scenery, day: Day, camera: Camera, screen: Screen, clock: F64) {
  sky.paint(pen, camera.size, day.progress())
  backdrop.hills.paint(pen, camera)
  backdrop.hedges.paint(pen, camera)
  in_garden(pen, camera, () => paint_stalks(pen, day, clock))
  backdrop.meadow.paint(pen, camera)
  backdrop.canopy.paint(pen, camera)
  in_garden(pen, camera, () => paint_actors(pen, day, camera, clock))
  sky.cast_light(pen, camera.size, day.progress())
  arrows.paint(pen, day, camera, screen)
}

fn in_garden(pen: Pen, camera: Camera, paint_part: fn()) {
  placed(pen, camera.to_screen(origin), paint_part, size: camera.scale())
}

fn paint_stalks(pen: Pen, day: Day, clock: F64) {
  home.paint_sapling(pen, day.world.year, clock)
  for bud in garden.in_bud_on(day.number, day.world.year) {
    stalk.paint(pen, bud, day.world.year, clock)
    blossom.paint_bud(pen, bud)
  }

  for flower in day.world.flowers { stalk.paint(pen, flower, day.world.year, clock) }
}

fn paint_actors(pen: Pen, day: Day, camera: Camera, clock: F64) {
  for flower in day.world.flowers { blossom.paint(pen, flower) }
  cues.paint_badges(pen, day, camera)
  if day.world.nearby(day.brood) is some(:flower(index)) {
    blossom.paint_guide(pen, day.world.flowers[index], clock)
  }

  home.paint(pen, day.world.nest, day.brood, clock, is_fledging: day.number > day_count)
  cues.paint_reach(pen, day)
  cues.paint_downdraft(pen, day.world.bird, clock)
  load = F64(day.ledger.carried) / F64(crop_size)
  hummingbird.paint(pen, day.world.bird, load, clock, pollen: day.world.pollen_kind())
  if day.world.docked is some(index) { blossom.paint_near_wall(pen, day.world.flowers[index]) }
  cues.paint_flow(pen, day, clock)
  cues.paint_meal(pen, day)
}
