// The nest is bound with spider silk, so it stretches and bobs as the chicks put on weight.
import ./bird { Bird, Focus }
import ./brood { Brood, Name, Reach }
import ./flower { Side }
import ./garden
import ./plane { Point, distance, mix, point }
import ./step { Step }

// How far the tip of her bill can be from a chick's gape.
pub const reach_length = 42.0

// `sag` is how far the rim is below where an empty nest's would be.
pub data Nest { sag: F64, speed: F64 = 0.0 }

pub fn stretch(brood: Brood) -> F64 { (brood.pip.growth() + brood.fig.growth()) / 2.0 }

pub fn half_width(brood: Brood) -> F64 { mix(46.0, 74.0, stretch(brood)) }

// The rim slopes down toward the heavier chick.
pub fn slope(brood: Brood) -> F64 { (brood.fig.growth() - brood.pip.growth()) * 0.3 }

fn resting_sag(brood: Brood) -> F64 { mix(4.0, 40.0, stretch(brood)) }

pub fn Nest.new(brood: Brood) -> Nest { Nest { sag: resting_sag(brood) } }

pub fn Nest.rim(self) -> Point { garden.nest_site + point(0.0, @sag) }

pub fn Nest.bob(edit self, brood: Brood, step: Step) {
  fidget = mix(1.5, 9.0, stretch(brood)) * (step.clock() * 2.3).sin()
  @speed += ((resting_sag(brood) + fidget - @sag) * 16.0 - @speed * 2.0) * step.seconds()
  @sag += @speed * step.seconds()
}

// A chick lunges for each sip, which jolts the nest.
pub fn Nest.jolt(edit self, brood: Brood) { @speed += mix(3.0, 9.0, stretch(brood)) }

pub table side_of(name: Name) -> Side {
  :pip => :left
  :fig => :right
}

// Where a chick sits, level with the rim.
pub fn Nest.seat(self, brood: Brood, name: Name) -> Point {
  across = side_of(name).sign * half_width(brood) * 0.44
  @rim() + point(across, across * slope(brood))
}

pub fn Nest.gape(self, brood: Brood, name: Name) -> Point {
  @seat(brood, name) - point(0.0, mix(32.0, 62.0, brood.chick(name).growth()))
}

pub fn Nest.reach(self, brood: Brood, bird: Bird) -> Reach {
  Reach { pip: can_reach(bird, @gape(brood, :pip)), fig: can_reach(bird, @gape(brood, :fig)) }
}

fn can_reach(bird: Bird, gape: Point) -> Bool {
  not bird.is_darting() and distance(bird.tip, gape) <= reach_length
}

// The spot between the two gapes.
pub fn Nest.feeding_spot(self, brood: Brood) -> Point {
  @gape(brood, :pip).mix(@gape(brood, :fig), 0.5)
}

pub fn Nest.focus(self, brood: Brood, bird: Bird) -> Focus {
  toward = @feeding_spot(brood) - bird.tip
  is_overhead = toward.x.abs() < half_width(brood)
  Focus {
    gap: toward.length(),
    inward: toward.normalize_or_zero(),
    facing: if is_overhead { bird.facing } else if toward.x > 0.0 { :right } else { :left },
    pitch: 0.8,
  }
}
