// The two chicks, and the choice of which one is fed.
import ./ledger { Sips }

pub const max_hunger = 40
const hunger_at_dawn = 30
pub const sips_to_fledge = 200
pub const sips_to_thrive = 400

// How many sips a chick has room for.
pub type Hunger = Int where 0 <= it <= max_hunger

pub table Name | label: Str {
  pip          | "Pip"
  fig          | "Fig"
}

pub data Chick { hunger: Hunger = hunger_at_dawn, fed_before: Sips = 0, fed_today: Sips = 0 }

pub fn Chick.fed_in_all(self) -> Int { @fed_before + @fed_today }

// A chick hatches at one gram, and each sip adds a hundredth.
pub fn grams_after(sips: Int) -> F64 { 1.0 + F64(sips) / 100.0 }

pub fn Chick.grams(self) -> F64 { grams_after(@fed_in_all()) }

// This goes from 0 for a hatchling to 1 for a chick that's fully grown.
pub fn Chick.growth(self) -> F64 {
  // Adding floats can't panic, so the claims about who's in reach hold for every brood.
  min((F64(@fed_before) + F64(@fed_today)) / F64(sips_to_thrive), 1.0)
}

pub data Brood { pip: Chick, fig: Chick }

// Which chicks the mother's bill can reach.
pub data Reach { pip: Bool, fig: Bool }

pub fn Reach.has(self, name: Name) -> Bool {
  if name == :pip { @pip } else { @fig }
}

pub fn Brood.chick(self, name: Name) -> Chick {
  if name == :pip { @pip } else { @fig }
}

// Chooses who gets the next sip. If they're equally hungry it's the lighter one, and then Pip.
pub fn Brood.next_to_feed(self, reach: Reach) -> Name? {
  claim if reach.pip and reach.fig and @pip.hunger > @fig.hunger { result == :pip }
  claim if reach.pip and reach.fig and @fig.hunger > @pip.hunger { result == :fig }

  claim if reach.pip and reach.fig and @pip.hunger == @fig.hunger > 0 {
    result
      == if @fig.fed_before + @fig.fed_today < @pip.fed_before + @pip.fed_today {
        :fig
      } else {
        :pip
      }
  }

  // Nobody is fed from afar or when full, and a begging chick in reach is never left for nobody.
  claim if result is some(name) { reach.has(name) and @chick(name).hunger > 0 }
  claim every name: Name {
    if reach.has(name) and @chick(name).hunger > 0 { result is not none }
  }

  match (reach.pip and @pip.hunger > 0, reach.fig and @fig.hunger > 0) {
    (true, true) => if is_needier(@fig, @pip) { :fig } else { :pip }
    (true, false) => :pip
    (false, true) => :fig
    (false, false) => none
  }
}

fn is_needier(chick: Chick, other: Chick) -> Bool {
  if chick.hunger != other.hunger { return chick.hunger > other.hunger }
  chick.fed_in_all() < other.fed_in_all()
}

pub fn Brood.feed(edit self, name: Name) {
  proved require @chick(name).hunger > 0

  edit chick = if name == :pip { @pip } else { @fig }
  chick.hunger -= 1
  chick.fed_today += 1
}

// Hunger stops at its limit, so a chick that's left waiting there misses meals for good.
pub fn Chick.digest(edit self) { @hunger = min(@hunger + 1, max_hunger) }
