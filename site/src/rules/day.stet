// One day, from dawn to dusk. Nectar changes hands here and nowhere else.
import ./bird { Steering }
import ./brood { Brood, Chick, Name, Reach, max_hunger }
import ./flower { Flower }
import ./ledger { Ledger, Load, crop_size }
import ./route { Route, Waypoint }
import ./species { supply_of }
import ./step { Step, steps }
import ./tube { Bill }
import ./world { World }
import ./year { Year }

pub const length_ms = 80_000

// Each of these is the time for one sip.
const sipping_ms = 110
const true_sipping_ms = 65
const feeding_ms = 70
const hover_burn_ms = 1200
const dart_burn_ms = 2400
const digestion_ms = 1200

const waypoint_ms = 60

pub data Mouthful { chick: Name, time_ms: Int }

pub type Day {
  pub readonly number: Int,
  pub readonly world: World,
  pub readonly ledger: Ledger,
  pub readonly brood: Brood,
  pub readonly elapsed_ms: Int = 0,
  pub readonly route: Route = Route {},
  pub readonly mouthfuls: List<Mouthful> = [],
}
  // The ledger agrees with what the flowers gave and with what the chicks got.
  claim @ledger.sipped == @world.flowers.sum(flower => flower.given)
  claim @ledger.fed == @brood.pip.fed_today + @brood.fig.fed_today
  // Only a step sips or feeds, so a method that's added later can't get round a step's rules.
  claim every method except [advance, take_step, sip] {
    @ledger.sipped == old @ledger.sipped
      and @ledger.carried <= old @ledger.carried
      and loses_no_nectar(old @world.flowers, @world.flowers)
      and moves_no_pollen(old @world, @world)
      and dockings_in(@route) == dockings_in(old @route)
      and @route.open_docking == old @route.open_docking
  }
  claim every method except [advance, take_step, feed] {
    eaten(old @brood.pip, @brood.pip) == 0 and eaten(old @brood.fig, @brood.fig) == 0
  }
  claim every method { @world.year == old @world.year }

pub fn Day.new(
  number: Int,
  carried: Load,
  brood: Brood,
  year: Year = 1,
  pollinated_yesterday: [Int] = [],
) -> Day {
  require brood.pip.fed_today == 0 and brood.fig.fed_today == 0
  claim dockings_in(result.route) == 0 and result.route.open_docking is none

  world = World(number, brood, year: year, pollinated_yesterday: pollinated_yesterday)
  Day { number, world, ledger: Ledger(carried), brood }
}

pub fn Day.is_over(self) -> Bool { @elapsed_ms >= length_ms }

// This goes from 0 at dawn to 1 at dusk.
pub fn Day.progress(self) -> F64 { F64(@elapsed_ms) / F64(length_ms) }

pub fn Day.reach(self) -> Reach { @world.nest.reach(@brood, @world.bird) }

pub fn Day.advance(edit self, ms: Int, steering: Steering) {
  // A frame does nothing but take steps, so it keeps their rules.
  claim if steps(old @elapsed_ms, @elapsed_ms) returns taken {
    identical(some(self), after_steps(old self, taken, steering))
  }

  // It plays out all of its time, up to dusk, and it's still the same day afterward.
  claim @elapsed_ms == old max(@elapsed_ms, min(@elapsed_ms + ms, length_ms))
  claim @number == old @number and @ledger.at_dawn == old @ledger.at_dawn

  due = steps(@elapsed_ms, min(@elapsed_ms + ms, length_ms))
  for done, step in due {
    invariant identical(some(self), after_steps(old self, due[..done], steering))

    @take_step(step, steering)
  }
}

// The game's rules are claimed here, for a whole step. Its parts claim only what that leaves out,
// or what its proof needs.
fn Day.take_step(edit self, step: Step, steering: Steering) {
  // Two of SPEC.md's rules come first, in its own terms, though the exact claims below imply them.
  // The third, that the totals agree, is claimed by Ledger and by Day itself.

  // Nectar flows only while the bill is inside the flower's tube and lined up with it.
  claim every i in 0..@world.flowers.size {
    @world.flowers[i].nectar >= (old @world.flowers)[i].nectar or is_in_line(@world, i)
  }

  claim if @ledger.sipped != old @ledger.sipped or @ledger.carried > old @ledger.carried {
    @world.docked is some(i) and is_in_line(@world, i)
  }

  // When both chicks are within reach, the hungrier one is fed.
  claim feeds_the_hungrier(old self, self, step)

  // These say just when a sip changes hands, so a step that never moved one wouldn't pass.
  claim @world.flowers.size == old @world.flowers.size
  claim every i in 0..@world.flowers.size { gives_when_due(old self, self, i, step) }
  claim burns_when_due(old self, self, step)
  claim feeds_the_chosen(old self, self, step)
  claim hunger_follows_meals(old @brood.pip, @brood.pip, step)
  claim hunger_follows_meals(old @brood.fig, @brood.fig, step)
  claim counts_dockings(old self, self)

  // Pollen goes with each sip of a dry year, and nothing else moves it.
  claim every i in 0..@world.flowers.size { pollen_follows_sip(old @world, @world, i) }
  claim if @world.year == 1 or @ledger.sipped == old @ledger.sipped {
    moves_no_pollen(old @world, @world)
  }

  @elapsed_ms = step.end_ms
  @world.move(steering, @ledger.is_empty(), @brood, step)
  if @world.docked is none { @route.note_undocked() }
  @refill(step)
  @sip(step)
  @feed(step)
  @burn(step)
  @digest(step)
  @trace_route(step)
}

fn Day.refill(edit self, step: Step) {
  // take_step's proof needs this part of its claims.
  claim @world.flowers.size == old @world.flowers.size and @ledger == old @ledger
  claim every i, flower in old @world.flowers {
    identical(@world.flowers[i], refilled(flower, @world.year, step))
  }

  for edit flower in @world.flowers { flower.refill(@world.year, step) }
}

fn Day.sip(edit self, step: Step) {
  // What she gains is just what the flowers lose.
  claim @ledger.carried + @world.flowers.sum(flower => flower.nectar)
    == old (@ledger.carried + @world.flowers.sum(flower => flower.nectar))

  // take_step's proof needs these three parts of its claims.
  claim every i, flower in old @world.flowers {
    is_ready = @world.docked == i and old @ledger.carried < crop_size
    has_given(
      flower,
      @world.flowers[i],
      one_if(is_ready and earns_sip(flower, @world.bird.bill(), step)),
    )
  }

  claim every i in 0..@world.flowers.size { pollen_follows_sip(old @world, @world, i) }
  claim @world.docked is none or counts_dockings(old self, self)

  index = @world.docked else return
  bill = @world.bird.bill()
  edit flower = @world.flowers[index]
  if @ledger.is_full() or not flower.flows_to(bill) { return }

  // A bill that's very nearly true drinks faster.
  is_true = flower.tube().skew(bill) <= flower.species.tolerance / 2.0
  if not step.has_beat(if is_true { true_sipping_ms } else { sipping_ms }) { return }

  flower.nectar -= 1
  flower.given += 1
  @ledger.sip()
  @world.trade_pollen(index)
  @route.note_sip(index, step.end_ms)
}

fn Day.feed(edit self, step: Step) {
  if @ledger.is_empty() or not step.has_beat(feeding_ms) { return }
  name = @brood.next_to_feed(@reach()) else return
  @ledger.feed()
  @brood.feed(name)
  @world.nest.jolt(@brood)
  @route.note_mouthful(step.end_ms)
  @mouthfuls.push(Mouthful { chick: name, time_ms: step.end_ms })
}

// With nothing left to burn she only slows down, so she can always reach a flower.
fn Day.burn(edit self, step: Step) {
  period = if @world.bird.is_darting() { dart_burn_ms } else { hover_burn_ms }
  if step.has_beat(period) and not @ledger.is_empty() { @ledger.burn() }
}

fn Day.digest(edit self, step: Step) {
  if not step.has_beat(digestion_ms) { return }
  @brood.pip.digest()
  @brood.fig.digest()
}

fn Day.trace_route(edit self, step: Step) {
  if not step.has_beat(waypoint_ms) { return }
  @route.waypoints.push(Waypoint {
    at: @world.bird.tip,
    carried: @ledger.carried,
    time_ms: step.end_ms,
  })
}

// The rest of this file is for the claims. Most of it compares the day before a step and after it.

spec fn after_steps(day: Day, taken: [Step], steering: Steering) -> Day? {
  last = taken.last() else return day
  after_step(try after_steps(day, taken[..taken.size - 1], steering), last, steering)
}

// A claim can't call a method that edits. To a proof, this is none if the step doesn't return.
fn after_step(take day: Day, step: Step, steering: Steering) -> Day? {
  day.take_step(step, steering)
  day
}

spec fn one_if(condition: Bool) -> Int {
  if condition { 1 } else { 0 }
}

spec fn is_in_line(world: World, index: Int) -> Bool {
  flower = world.flowers.get(index) else return false
  flower.tube().holds(world.bird.bill()) and flower.tube().is_lined_up(world.bird.bill())
}

spec fn loses_no_nectar(before: [Flower], after: [Flower]) -> Bool {
  after.size == before.size and every i, flower in before { after[i].nectar >= flower.nectar }
}

// A flower refills first. It then gives one sip if she has earned it, and otherwise none.
spec fn gives_when_due(before: Day, after: Day, index: Int, step: Step) -> Bool {
  earlier = before.world.flowers.get(index) else return false
  flower = after.world.flowers.get(index) else return false
  offered = refilled(Flower { ..earlier, stem: flower.stem }, before.world.year, step)
  is_ready = after.world.docked == index and before.ledger.carried < crop_size
  has_given(offered, flower, one_if(is_ready and earns_sip(offered, after.world.bird.bill(), step)))
}

spec fn refilled(flower: Flower, year: Year, step: Step) -> Flower {
  supply = supply_of(flower.species)
  slowed = supply.refill_ms * [1, 3, 4, 6][year - 1]
  period = if flower.is_pollinated { slowed / 2 } else { slowed }
  if flower.nectar >= supply.capacity or not step.has_beat(period) { return flower }
  Flower { ..flower, nectar: flower.nectar + 1 }
}

spec fn earns_sip(flower: Flower, bill: Bill, step: Step) -> Bool {
  opaque

  tube = flower.tube()
  period = if tube.skew(bill) <= tube.tolerance / 2.0 { true_sipping_ms } else { sipping_ms }
  is_in_nectar = flower.nectar > 0 and flower.is_within_tongue(bill)
  tube.holds(bill) and tube.is_lined_up(bill) and is_in_nectar and step.has_beat(period)
}

spec fn has_given(before: Flower, after: Flower, sips: Int) -> Bool {
  (nectar, given, is_pollinated) = (after.nectar, after.given, after.is_pollinated)
  nectar == before.nectar - sips
    and given == before.given + sips
    and identical(after, Flower { ..before, nectar, given, is_pollinated })
}

// A flower is pollinated just when she sips from it with pollen from another of its kind, and stays
// so. She leaves with its pollen.
spec fn pollen_follows_sip(before: World, after: World, index: Int) -> Bool {
  earlier = before.flowers.get(index) else return false
  flower = after.flowers.get(index) else return false
  is_dry_sip = before.year >= 2 and flower.given > earlier.given
  is_match = before.pollen is some(source)
    and source != index
    and before.flowers.get(source)?.species == flower.species
  flower.is_pollinated == (earlier.is_pollinated or (is_dry_sip and is_match))
    and (not is_dry_sip or after.pollen == index)
}

spec fn moves_no_pollen(before: World, after: World) -> Bool {
  after.pollen == before.pollen and every i, flower in before.flowers {
    after.flowers.get(i)?.is_pollinated == flower.is_pollinated
  }
}

spec fn dockings_in(route: Route) -> Int { route.stops.count(stop => stop.site is :flower(_)) }

// The first sip of a stay adds a docking, and nothing else does. A stay lasts just as long as she's
// docked, and she can't get from one flower to another without ending it.
spec fn counts_dockings(before: Day, after: Day) -> Bool {
  sips = after.ledger.sipped > before.ledger.sipped
  had_drunk = before.route.open_docking is not none
  is_docked = after.world.docked is not none
  dockings_in(after.route) == dockings_in(before.route) + one_if(sips and not had_drunk)
    and (after.route.open_docking is not none) == (is_docked and (had_drunk or sips))
    and (before.world.docked is none or not is_docked or after.world.docked == before.world.docked)
}

// She burns a sip on the beat that her speed sets, if she has one left after sipping and feeding.
spec fn burns_when_due(before: Day, after: Day, step: Step) -> Bool {
  period = if after.world.bird.is_darting() { dart_burn_ms } else { hover_burn_ms }
  left = load_after_sipping(before, after) - (after.ledger.fed - before.ledger.fed)
  after.ledger.burned == before.ledger.burned + one_if(step.has_beat(period) and left > 0)
}

spec fn load_after_sipping(before: Day, after: Day) -> Int {
  before.ledger.carried + after.ledger.sipped - before.ledger.sipped
}

// Reach is judged where she and the nest end the step, with the chicks the size that they began it.
spec fn reach_during(before: Day, after: Day) -> Reach {
  after.world.nest.reach(before.brood, after.world.bird)
}

spec fn is_mealtime(before: Day, after: Day, step: Step) -> Bool {
  step.has_beat(feeding_ms) and load_after_sipping(before, after) > 0
}

spec fn eaten(before: Chick, after: Chick) -> Int { after.fed_today - before.fed_today }

// If the hungrier chick is in reach, it gets any sip that's due, and the other gets nothing.
spec fn feeds_the_hungrier(before: Day, after: Day, step: Step) -> Bool {
  (pip, fig) = (before.brood.pip, before.brood.fig)
  (pip_ate, fig_ate) = (eaten(pip, after.brood.pip), eaten(fig, after.brood.fig))
  reach = reach_during(before, after)
  due = one_if(is_mealtime(before, after, step))
  if reach.pip and pip.hunger > fig.hunger { return pip_ate == due and fig_ate == 0 }
  if reach.fig and fig.hunger > pip.hunger { return fig_ate == due and pip_ate == 0 }
  true
}

// Whoever is chosen gets the sip, and nobody else gets one.
spec fn feeds_the_chosen(before: Day, after: Day, step: Step) -> Bool {
  reach = reach_during(before, after)
  chosen = if is_mealtime(before, after, step) { before.brood.next_to_feed(reach) } else { none }
  eaten(before.brood.pip, after.brood.pip) == one_if(chosen == :pip)
    and eaten(before.brood.fig, after.brood.fig) == one_if(chosen == :fig)
}

// Hunger falls only by eating, and rises only by digesting. Earlier days' meals stay as they were.
spec fn hunger_follows_meals(before: Chick, after: Chick, step: Step) -> Bool {
  digested = one_if(step.has_beat(digestion_ms))
  after.hunger == min(before.hunger - eaten(before, after) + digested, max_hunger)
    and after.fed_before == before.fed_before
}
