// A blossom on a springy stem, and the nectar in it.
import math { pi }
import ./ledger { Sips }
import ./plane { Point, origin, point }
import ./species { Species, supply_of }
import ./step { Step }
import ./tube { Bill, Tube }
import ./year { Year, drought_in }

const stem_stiffness = 9.0
const stem_damping = 2.6

// A blossom nods by this angle for each unit that it's pushed down.
const nod = 0.006

// A full flower has nectar in this share of its tube.
const pool_share = 0.66
const tongue_length = 14.0

pub table Side | sign: F64 {
  left         | -1.0
  right        | 1.0
}

// Turns a pitch, which is positive downward, into an angle for something that faces this way.
pub fn Side.angle(self, pitch: F64) -> F64 {
  if self == :right { pitch } else { pi - pitch }
}

pub data Flower {
  species: Species,
  // Where its mouth is in still air.
  home: Point,
  // The way that a bird faces to drink from it.
  entry: Side,
  nectar: Sips,
  given: Sips = 0,
  is_pollinated: Bool = false,
  stem: Stem = Stem {},
}

pub data Stem { shift: Point = origin, velocity: Point = origin }

pub fn Flower.new(species: Species, home: Point, entry: Side) -> Flower {
  Flower { species, home, entry, nectar: supply_of(species).capacity }
}

pub fn Flower.tube(self) -> Tube {
  Tube {
    mouth: @home + @stem.shift,
    heading: @entry.angle(@species.pitch - @stem.shift.y * nod),
    length: @species.length,
    radius: @species.radius,
    bend: @species.bend * @entry.sign,
    tolerance: @species.tolerance,
  }
}

pub fn Flower.fullness(self) -> F64 { F64(@nectar) / F64(supply_of(@species).capacity) }

// How deep in the tube the nectar begins. It sinks as she drinks, which draws her round the curve.
pub fn Flower.surface(self) -> F64 { @species.length * (1.0 - pool_share * @fullness()) }

pub fn Flower.is_within_tongue(self, bill: Bill) -> Bool {
  @tube().locate(bill.tip).depth + tongue_length >= @surface()
}

pub fn Flower.flows_to(self, bill: Bill) -> Bool {
  tube = @tube()
  tube.holds(bill) and tube.is_lined_up(bill) and @nectar > 0 and @is_within_tongue(bill)
}

pub fn Flower.refill(edit self, year: Year, step: Step) {
  supply = supply_of(@species)
  period = supply.refill_ms * drought_in(year) / (if @is_pollinated { 2 } else { 1 })
  if @nectar < supply.capacity and step.has_beat(period) { @nectar += 1 }
}

// `air` is how far it would hold an ordinary blossom from home if it blew steadily.
pub fn Flower.sway(edit self, air: Point, seconds: F64) {
  pull = (air * @species.give - @stem.shift) * stem_stiffness - @stem.velocity * stem_damping
  @stem.velocity += pull * seconds
  @stem.shift += @stem.velocity * seconds
}

// Gusts travel across the garden, so neighbors sway one after another.
pub fn breeze(at: Point, clock: F64) -> Point {
  phase = clock * 1.15 - at.x * 0.006
  point(phase.sin() * 6.0 + (phase * 0.37).sin() * 4.0, (phase * 1.3 + at.y * 0.02).sin() * 3.5)
}
