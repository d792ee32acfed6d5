import ./advice { Advice, advise }
import ./bird { Bird }
import ./brood { hatchlings, hungry }
import ./docking
import ./flower { Stem }
import ./pilot { sage_a, sage_b, sage_c, trumpet }
import ./plane { direction, origin, point }
import ./route { Site }

// This is the one on the right, from day 4.
const heliconia = 10

// Both rates of sipping have a beat in this step.
const sipping_step = Step { start_ms: 1429, end_ms: 1430 }

// Puts her in a flower, with her tip this deep and `offset` from the middle. Her bill is tilted
// down by `tilt` from where it would settle, which for a centered tip is the tube's own line.
fn dock(edit day: Day, index: Int, depth: F64, offset: F64 = 0.0, tilt: F64 = 0.0) {
  flower = day.world.flowers[index]
  tip = flower.tube().point_at(depth, offset: offset)
  pitch = docking.focus_on(flower, tip, true).pitch + tilt
  day.world.bird = Bird { tip, facing: flower.entry, turn: flower.entry.sign, pitch }
  day.world.docked = index
}

test "hovering burns a sip in 1.2 seconds, until there are none" {
  var day = Day(1, 15, hatchlings)
  day.advance(12_000, :hover)
  expect (day.ledger.carried, day.ledger.burned) == (5, 10)
  day.advance(999_000, :hover)
  expect (day.ledger.carried, day.ledger.burned, day.elapsed_ms) == (0, 15, 80_000)
}

test "darting burns half as much as hovering" {
  var day = Day(1, 15, hatchlings)

  // She circles high above the nest, where there's nothing to slow her.
  day.world.bird.tip = point(960, 100)
  for frame in 0..599 { day.advance(20, :along(direction(F64(frame) / 10.0))) }
  expect day.world.bird.is_darting() and day.ledger.burned == 4
  day.advance(20, :hover)
  expect (day.ledger.carried, day.ledger.burned, day.elapsed_ms) == (10, 5, 12_000)
}

test "she slows down as soon as her last sip is burned, and nectar revives her" {
  var day = Day(1, 1, hatchlings)
  day.advance(600, :hover)
  var fresh = copy day
  fresh.advance(590, :toward(point(100, 100)))
  expect fresh.ledger.carried == 1 and fresh.world.bird.velocity.length().is_near(640.0, 1.0)

  day.advance(600, :hover)
  day.advance(590, :toward(point(100, 100)))
  expect day.ledger.carried == 0 and day.world.bird.velocity.length().is_near(250.0, 1.0)

  pilot.drain(edit day, 0)
  day.advance(400, :toward(point(600, 700)))
  expect day.world.bird.is_darting()
}

// When the sips come, with her bill crooked by this share of a flower's limit. It's shallow enough
// for its shaft to stay inside.
fn sipping_times(index: Int, crookedness: F64) -> List<Int> {
  var day = Day(4, 15, hatchlings)
  dock(edit day, index, 30, tilt: crookedness * day.world.flowers[index].species.tolerance)

  var times = List<Int>()
  for end_ms in 1..=300 {
    day.sip(Step { start_ms: end_ms - 1, end_ms })
    while times.size < day.ledger.sipped { times.push(end_ms) }
  }

  times
}

test "a truer line drinks faster, and a crooked one doesn't drink" {
  (index, side) = (each(0..12), each(-1.0, 1.0))
  expect sipping_times(index, 0.0) == [65, 130, 195, 260]
  expect sipping_times(index, side * 0.49) == [65, 130, 195, 260]
  expect sipping_times(index, side * 0.51) == [110, 220]
  expect sipping_times(index, side * 0.99) == [110, 220]
  expect sipping_times(index, side * 1.01).is_empty()
}

test "a shaft that's through a heliconia's wall gets no nectar, though it's lined up" {
  (tilt, gap, sips) = each((0.0, "10.15", 1), (-0.05, "11.86", 1), (-0.2, "17.66", 0))
  var day = Day(4, 15, hatchlings)
  dock(edit day, heliconia, 70, tilt: tilt)
  (tube, bill) = (day.world.flowers[heliconia].tube(), day.world.bird.bill())
  expect tube.is_lined_up(bill) and tube.widest_gap(bill).to_fixed(2) == gap
  day.sip(sipping_step)
  expect day.ledger.sipped == sips
  expect advise(day) == if sips == 1 { :sipping } else { :lower }
}

test "her straight bill reaches a heliconia's last sip" {
  var day = Day(4, 15, hatchlings)
  dock(edit day, heliconia, 70)
  day.world.flowers[heliconia].nectar = 1
  day.sip(sipping_step)
  expect (day.ledger.sipped, day.world.flowers[heliconia].nectar) == (1, 0)
}

// Taps the key that the advice names, three times a second, until she drinks. The blossom is held
// still, so that the wind can't do the job for her.
fn nudge_as_advised(edit day: Day, index: Int) {
  var push = origin
  while day.ledger.sipped == 0 and day.elapsed_ms < 2000 {
    if day.elapsed_ms % 320 == 0 {
      push = match advise(day) {
        :raise => point(0, -1)
        :lower => point(0, 1)
        else => origin
      }
    }

    day.advance(8, if day.elapsed_ms % 320 < 100 { :along(push) } else { :hover })
    day.world.flowers[index].stem = Stem {}
  }
}

test "wherever her shaft is out, she stays docked, and the advised nudges have her drinking again" {
  (index, tilt) = (each(0..12), each(-0.15, 0.0, 0.15))
  tube = Day(5, 15, hatchlings).world.flowers[index].tube()
  for along in 4..=12 {
    for across in -6..=6 {
      depth = (tube.length - 2.0) * F64(along) / 12.0
      var day = Day(5, 15, hatchlings)
      dock(edit day, index, depth, offset: (tube.radius - 1.5) * F64(across) / 6.0, tilt: tilt)
      if tube.holds(day.world.bird.bill()) { continue }
      expect advise(day) is :raise | :lower
      nudge_as_advised(edit day, index)
      expect day.ledger.sipped == 1 and day.world.docked == index
    }
  }
}

test "a bill that's tilted out about a centered tip is nudged the way that levers it back" {
  index = each(0..12)
  (tilt, advice) = each((-0.32, Advice.lower), (0.32, Advice.raise))
  var day = Day(5, 15, hatchlings)
  dock(edit day, index, day.world.flowers[index].species.length - 12.0, tilt: tilt)
  expect advise(day) == advice
}

test "every flower can be drained in a few seconds, even on the windy day" {
  index = each(0..12)
  var day = Day(5, 10, hatchlings)
  full = day.world.flowers[index].nectar
  pilot.drain(edit day, index)
  expect day.elapsed_ms < 9000
  expect day.ledger.sipped >= full and day.ledger.sipped == day.world.flowers[index].given
  expect day.route.stops.map(stop => (stop.site, stop.sips))
    == [(:flower(index), day.ledger.sipped)]
}

test "the pointer or the keys alone drain every flower, whenever she sets out in the last day's wind" {
  (index, uses_keys) = (each(0..12), each(false, true))
  var waiting = Day(5, 10, hatchlings, year: each(1..=4), pollinated_yesterday: [index])
  for _ in 0..15 {
    var day = copy waiting
    pilot.drain(edit day, index, uses_keys: uses_keys)
    expect day.world.flowers[index].nectar == 0
    first_visit = day.route.stops.first_where(stop => stop.site == :flower(index))
    expect first_visit is some(stop) and day.elapsed_ms - stop.began_ms < 5000
    waiting.advance(1000, :hover)
  }
}

test "a bill that comes through the side of a flower gets nothing" {
  var day = Day(1, 15, hatchlings)
  middle = day.world.flowers[0].tube().point_at(42)
  day.advance(3000, :toward(middle - point(0, 90)))
  for _ in 0..30 {
    day.advance(100, :toward(day.world.flowers[0].tube().point_at(35)))
  }

  expect day.world.flowers[0].tube().holds(day.world.bird.bill())
  expect day.ledger.sipped == 0
}

test "her downdraft pushes a blossom away before she touches it" {
  var near = Day(1, 15, hatchlings), far = Day(1, 15, hatchlings)
  near.advance(5000, :toward(near.world.flowers[0].tube().point_at(-25)))
  far.advance(5000, :hover)
  pushed = near.world.flowers[0].stem.shift - far.world.flowers[0].stem.shift
  expect near.world.docked is none and pushed.x > 5.0 and pushed.y > 3.0
}

test "a full crop leaves the rest in the flower" {
  var day = Day(4, 60, hatchlings)
  day.advance(1200, :hover)
  pilot.drain(edit day, heliconia)
  day.advance(300, :hover)
  expect day.ledger.carried == 60 and day.ledger.sipped == day.ledger.burned
  expect day.world.flowers[heliconia].nectar > 30
}

test "between the two, she feeds the hungrier chick" {
  (pip, fig) = each((0, 35), (35, 0))
  var day = Day(1, 15, hungry(pip, fig))
  spot = day.world.nest.feeding_spot(day.brood)
  day.advance(3000, :toward(spot - point(0, 80)))
  day.advance(3000, :toward(spot))
  expect day.ledger.fed == 12
  expect day.brood.pip.fed_today == if pip > fig { 12 } else { 0 }
}

test "she feeds a sip every 70 ms, to whichever is the hungrier by then" {
  var day = Day(1, 15, hungry(1, 3))
  day.world.bird.tip = day.world.nest.feeding_spot(day.brood)
  for _ in 0..1000 { day.advance(1, :hover) }
  expect day.mouthfuls.map(mouthful => (mouthful.chick, mouthful.time_ms))
    == [(:fig, 70), (:fig, 140), (:pip, 210), (:fig, 280)]
  expect (day.brood.pip.fed_today, day.brood.fig.fed_today, day.ledger.carried) == (1, 3, 11)
}

test "a meal jolts the nest downward" {
  var fed = Day(1, 15, hatchlings), unfed = Day(1, 15, hatchlings)
  fed.world.bird.tip = fed.world.nest.feeding_spot(fed.brood)
  fed.advance(500, :hover)
  unfed.advance(500, :hover)
  expect fed.world.nest.rim().y > unfed.world.nest.rim().y + 1.0
}

test "a chick wakes with room for 30 sips, and makes room for one every 1.2 seconds, up to 40" {
  (ms, room) = each((1199, 30), (1200, 31), (11_999, 39), (12_000, 40), (20_000, 40))
  var day = Day(1, 15, hatchlings)
  day.advance(ms, :hover)
  expect (day.brood.pip.hunger, day.brood.fig.hunger) == (room, room)
}

type Move = drain(u8) | go_home | push(i8, i8) | point_at(u8, u8)

test "the route accounts for every sip, however she flies" (moves: List<Move>) {
  var day = Day(5, 15, hatchlings)
  for move in moves[..min(moves.size, 6)] {
    match move {
      :drain(index) => pilot.drain(edit day, index % 12)
      :go_home => pilot.go_home(edit day)
      :push(x, y) => day.advance(700, :along(point(F64(x), F64(y))))
      :point_at(x, y) => day.advance(700, :toward(point(F64(x), F64(y)) * 8.0))
    }
  }

  expect day.route.dockings().sum(stop => stop.sips) == day.ledger.sipped
  expect day.route.stops.sum(stop => stop.sips) == day.ledger.sipped + day.ledger.fed
  expect day.route.waypoints.size == day.elapsed_ms / 60
  expect day.world.flowers.all(flower => flower.stem.shift.length() < 120.0)
}

type Errand = dip(u8) | dip_again | back_out | wait | jiggle(i8) | feed

fn steering_for(errand: Errand, day: Day, index: Int) -> Steering {
  match errand {
    :dip(_) | :dip_again => pilot.into_flower(day, index)
    :back_out => :toward(day.world.flowers[index].tube().point_at(-30))
    :wait => :hover
    :jiggle(push) => :along(point(0.0, F64(push) / 64.0))
    :feed => :toward(day.world.nest.feeding_spot(day.brood))
  }
}

// This watches her step by step, and keeps its own list of each stay's flower and sips.
test "the dockings are the stays in which she drank, however she flies" (
  year: Year,
  errands: [(Errand, u8); 24],
) {
  var day = Day(5, 15, hatchlings, year: year), index = trumpet
  var stays = List<(Int, Int)>()
  for (errand, time) in errands {
    if errand is :dip(other) { index = other % 12 }
    for _ in 0..40 + 3 * Int(time) {
      (was_docked, sipped) = (day.world.docked, day.ledger.sipped)
      day.advance(8, steering_for(errand, day, index))
      docked = day.world.docked else continue
      if was_docked != docked { stays.push((docked, 0)) }
      stays[stays.size - 1].1 += day.ledger.sipped - sipped
    }
  }

  expect day.route.dockings().map(stop => (stop.site, stop.sips))
    == stays.filter(((_, sips)) => sips > 0).map(((at, sips)) => (Site.flower(at), sips))
}

// This measures her speed by where she gets to, so it covers whatever may hold her back.
test "she's darting, and burns half as much, only while she really moves faster than 260" (
  moves: [(Move, u8); 12],
) {
  var day = Day(5, 60, hatchlings)
  for (move, time) in moves {
    for _ in 0..100 + 2 * Int(time) {
      (start, burned) = (day.world.bird.tip, day.ledger.burned)
      day.advance(8, match move {
        :drain(index) => pilot.into_flower(day, index % 12)
        :go_home => :toward(day.world.nest.feeding_spot(day.brood))
        :push(x, y) => :along(point(F64(x), F64(y)))
        :point_at(x, y) => :toward(point(F64(x), F64(y)) * 8.0)
      })

      // A flower's wall can also push her, which isn't darting.
      speed = (day.world.bird.tip - start).length() / 0.008
      if speed.is_near(260.0, 1e-6) or (speed > 260.0 and day.world.docked is not none) { continue }
      expect day.world.bird.is_darting() == (speed > 260.0)
      is_due = day.elapsed_ms % (if speed > 260.0 { 2400 } else { 1200 }) == 0
      if not day.ledger.is_empty() { expect (day.ledger.burned > burned) == is_due }
    }
  }
}

test "staying in a drained trumpet until dusk is one docking, in any year" {
  var day = Day(1, 15, hatchlings, year: each(1..=4))
  pilot.drain(edit day, trumpet)
  while not day.is_over() {
    day.advance(100, pilot.into_flower(day, trumpet))
    expect day.world.docked == trumpet
  }

  expect day.ledger.sipped > 20 and day.route.dockings().size == 1
}

test "pointing from a flower's mouth to its base eases her in, and doesn't dart her through" {
  var day = Day(1, 15, hatchlings)
  day.advance(3000, :toward(day.world.flowers[0].tube().point_at(-15)))
  day.advance(1000, :toward(day.world.flowers[0].tube().point_at(60)))
  expect day.world.docked == 0 and day.ledger.sipped > 0
}

test "pollen lasts through a meal, and a sip of another kind replaces it" {
  var day = Day(1, 15, hatchlings, year: each(2..=4))
  pilot.tour_the_sages(edit day)
  expect day.route.stops.map(stop => stop.site)
    == [:flower(sage_a), :flower(sage_b), :nest, :flower(sage_c), :flower(trumpet), :flower(sage_a)]
  expect day.world.pollinated() == [sage_b, sage_c] and day.world.pollen == sage_a
  for index in 0..6 { expect not day.world.can_pollinate(index) }
}

test "year 1 has no pollen" {
  var day = Day(1, 15, hatchlings)
  pilot.tour_the_sages(edit day)
  expect day.route.dockings().size == 5
  expect day.world.pollinated() == [] and day.world.pollen is none
}

// A sip falls due in this step.
fn take_a_step_in(edit day: Day, index: Int, tilt: F64 = 0.0) {
  dock(edit day, index, 30, tilt: tilt)
  day.take_step(sipping_step, :hover)
}

test "a flower's own pollen does nothing for it, and a docking with no sip moves none" {
  var day = Day(1, 58, hatchlings, year: each(2..=4))
  take_a_step_in(edit day, sage_a)
  take_a_step_in(edit day, trumpet, tilt: 0.4)
  expect day.world.docked == trumpet and day.world.pollen == sage_a
  take_a_step_in(edit day, sage_a)
  expect day.ledger.sipped == 2 and day.world.pollinated() == []

  take_a_step_in(edit day, trumpet, tilt: 0.4)
  take_a_step_in(edit day, sage_b)
  expect day.ledger.is_full() and day.world.docked == sage_b
  expect day.world.pollinated() == [] and day.world.pollen == sage_a

  day.burn(Step { start_ms: 2399, end_ms: 2400 })
  take_a_step_in(edit day, sage_b)
  expect day.world.pollinated() == [sage_b] and day.world.pollen == sage_b
}

test "any run of sips pollinates, and gives badges to, what a plain list says" (visits: [u8; 40]) {
  kinds = "TTTSSSFFCCHH"
  var day = Day(5, 0, hatchlings, year: each(2..=4))
  var pollinated = List<Int>()
  var last: Int? = none
  for visit in visits {
    index = Int(visit % 12)
    if last is some(from) and from != index and kinds[from] == kinds[index] {
      pollinated.push(index)
    }

    last = index

    day.world.flowers[index].nectar = supply_of(day.world.flowers[index].species).capacity
    take_a_step_in(edit day, index)
    for i, flower in day.world.flowers {
      expect flower.is_pollinated == pollinated.has(i)
      expect day.world.can_pollinate(i)
        == (i != index and kinds[i] == kinds[index] and not pollinated.has(i))
    }
  }
}

test "a sage that she has pollinated refills twice as fast as one that she hasn't" {
  var day = Day(1, 15, hatchlings, year: 2)
  for index in [sage_a, sage_b] { pilot.drain(edit day, index) }
  pilot.go_home(edit day)
  for index in [sage_a, sage_b] { day.world.flowers[index].nectar = 0 }
  day.advance(12_000, :hover)
  expect [sage_a, sage_b].map(index => day.world.flowers[index].nectar) == [4, 8]
}
