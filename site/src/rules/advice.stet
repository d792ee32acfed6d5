// What the player most needs to hear at this moment.
import ./day { Day }
import ./docking { nudged }
import ./ledger { crop_size }
import ./plane { point }
import ./tube { Bill, Tube }

pub table Advice | words: Str {
  forage         | "Find a flower with gold in its tube."
  tired          | "She has nothing left to burn, so she’s slow. Find a flower."
  deliver        | "That’s a good load. Take it home to the nest."
  brimming       | "Her crop is brimming. Take it home to the nest."
  approach       | "Follow the dots in through the mouth, slowly."
  deeper         | "Ease deeper along the curve."
  raise          | "Her bill is crooked. Nudge it up."
  lower          | "Her bill is crooked. Nudge it down."
  sipping        | "Sipping! Follow the nectar as it sinks."
  drained        | "This one’s drained. Move on, and let it refill."
  come_closer    | "Bring her bill close to an open beak."
  feeding_pip    | "Feeding Pip."
  feeding_fig    | "Feeding Fig."
  feeding_both   | "Both are in reach, so each sip goes to the hungrier."
  sated          | "Both chicks are full for now."
}

// A flower refills, and a chick digests, a sip at a time. Ignoring that much steadies the advice.
const dregs = 1
const good_load = 40

pub fn advise(day: Day) -> Advice {
  match day.world.nearby(day.brood) {
    some(:nest) => at_nest(day)
    _ if day.ledger.carried >= crop_size - dregs => :brimming
    some(:flower(index)) => at_flower(day, index)
    none if day.ledger.is_empty() => :tired
    none => if day.ledger.carried >= good_load { :deliver } else { :forage }
  }
}

fn at_flower(day: Day, index: Int) -> Advice {
  (flower, bill) = (day.world.flowers[index], day.world.bird.bill())
  tube = flower.tube()
  if flower.nectar <= dregs { return :drained }
  if day.world.docked != index { return :approach }
  if flower.flows_to(bill) { return :sipping }
  if tube.holds_tip(bill) and not tube.holds(bill) { return way_back_in(tube, bill) }
  if tube.is_lined_up(bill) { return :deeper }

  middle = tube.point_at(tube.locate(bill.tip).depth)
  if middle.y < bill.tip.y { :raise } else { :lower }
}

fn way_back_in(tube: Tube, bill: Bill) -> Advice {
  (raised, lowered) = (nudged(bill, tube, point(0, -1)), nudged(bill, tube, point(0, 1)))
  if tube.widest_gap(raised) < tube.widest_gap(lowered) { :raise } else { :lower }
}

fn at_nest(day: Day) -> Advice {
  if day.ledger.is_empty() { return :tired }
  if max(day.brood.pip.hunger, day.brood.fig.hunger) <= dregs { return :sated }

  reach = day.reach()
  match day.brood.next_to_feed(reach) {
    none => :come_closer
    _ if reach.pip and reach.fig => :feeding_both
    some(:pip) => :feeding_pip
    some(:fig) => :feeding_fig
  }
}
