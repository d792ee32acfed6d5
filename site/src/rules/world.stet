// Everything that moves: the bird, the blossoms and the nest. Moving never spills any nectar.
import ./bird { Bird, Focus, Steering }
import ./brood { Brood }
import ./docking
import ./flower { Flower, breeze }
import ./garden
import ./nest { Nest }
import ./plane { distance, point }
import ./route { Site }
import ./species { Species }
import ./step { Step }
import ./year { Year, is_dry }

// She turns to face a flower or the nest from this far away.
const notice_distance = 130.0

// What a flower's badge says: she could pollinate it now, or already has.
pub type Badge = ready | pollinated

pub data World {
  year: Year,
  bird: Bird,
  flowers: List<Flower>,
  nest: Nest,
  wind: F64,
  // The flower that she has entered by its mouth.
  docked: Int? = none,
  // The flower whose pollen she carries.
  pollen: Int? = none,
}

pub fn World.new(
  day: Int,
  brood: Brood,
  year: Year = 1,
  pollinated_yesterday: [Int] = [],
) -> World {
  World {
    year,
    bird: Bird { tip: garden.nest_site + point(46, -170) },
    flowers: garden.open_on(day, year, pollinated_yesterday),
    nest: Nest(brood),
    wind: garden.wind_on(day),
  }
}

// What she's in, or else the nearest thing that's close enough to notice.
pub fn World.nearby(self, brood: Brood) -> Site? {
  if @docked is some(index) { return :flower(index) }
  if distance(@bird.tip, @nest.feeding_spot(brood)) < notice_distance { return :nest }

  var nearest: Site? = none
  var least_gap = notice_distance
  for index, flower in @flowers {
    gap = distance(@bird.tip, flower.tube().mouth)
    if gap < least_gap { (nearest, least_gap) = (:flower(index), gap) }
  }

  nearest
}

pub fn World.focus(self, brood: Brood) -> Focus? {
  match try @nearby(brood) {
    :flower(index) => docking.focus_on(@flowers[index], @bird.tip, @docked == index)
    :nest => @nest.focus(brood, @bird)
  }
}

pub fn World.pollen_kind(self) -> Species? { @flowers[try @pollen].species }

// Whether a sip from this flower would pollinate it, where nothing has yet.
pub fn World.can_pollinate(self, index: Int) -> Bool {
  source = @pollen else return false
  flower = @flowers[index]
  source != index and @flowers[source].species == flower.species and not flower.is_pollinated
}

pub fn World.badge(self, index: Int) -> Badge? {
  if @flowers[index].is_pollinated { return :pollinated }
  if @can_pollinate(index) { :ready } else { none }
}

// She has taken a sip from this flower.
pub fn World.trade_pollen(edit self, index: Int) {
  if not is_dry(@year) { return }
  if @can_pollinate(index) { @flowers[index].is_pollinated = true }
  @pollen = index
}

pub fn World.pollinated(self) -> List<Int> {
  claim every i, flower in @flowers { result.has(i) == flower.is_pollinated }
  claim result.size == @flowers.count(flower => flower.is_pollinated)

  var indexes = List<Int>()
  for index, flower in @flowers {
    if flower.is_pollinated { indexes.push(index) }
  }

  indexes
}

pub fn World.move(edit self, steering: Steering, is_tired: Bool, brood: Brood, step: Step) {
  // A flower changes only in its stem, so moving spills no nectar.
  claim @flowers.size == old @flowers.size
  claim every i, flower in old @flowers {
    identical(@flowers[i], Flower { ..flower, stem: @flowers[i].stem })
  }

  // This follows from the above, but Day.advance's proof needs it spelled out.
  claim @flowers.sum(flower => flower.given) == old @flowers.sum(flower => flower.given)

  // She has to come out of one flower before she's in another.
  claim old @docked is none or @docked is none or @docked == old @docked

  @bird.fly(steering, @focus(brood), is_tired, step.seconds())
  @nest.bob(brood, step)
  for edit flower in @flowers {
    downdraft = @bird.downdraft(flower.tube().mouth, step.clock())
    flower.sway(breeze(flower.home, step.clock()) * @wind + downdraft, step.seconds())
  }

  if @docked is none {
    @docked = @flowers.find_where(flower => docking.can_enter(@bird, flower))
  }

  if @docked is some(index) and not docking.hold(edit @bird, edit @flowers[index]) {
    @docked = none
  }
}
