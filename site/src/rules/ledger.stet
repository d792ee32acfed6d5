// The mother's account of her nectar since a dawn. It counts whole sips, so nothing is lost to
// rounding.

pub const crop_size = 60

// What she can hold in her crop.
pub type Load = Int where 0 <= it <= crop_size
pub type Sips = Int where it >= 0

pub type Ledger {
  pub readonly at_dawn: Load,
  pub readonly carried: Load,
  pub readonly sipped: Sips = 0,
  pub readonly burned: Sips = 0,
  pub readonly fed: Sips = 0,
}
  // Every sip is carried, burned or fed.
  claim @at_dawn + @sipped == @carried + @burned + @fed

pub fn Ledger.new(at_dawn: Load) -> Ledger { Ledger { at_dawn, carried: at_dawn } }

pub fn Ledger.of_totals(
  at_dawn: Load,
  sipped: Sips,
  burned: Sips,
  fed: Sips,
  carried: Load,
) -> Ledger {
  proved require at_dawn + sipped == carried + burned + fed

  Ledger { at_dawn, carried, sipped, burned, fed }
}

pub fn Ledger.is_full(self) -> Bool { @carried == crop_size }

pub fn Ledger.is_empty(self) -> Bool { @carried == 0 }

pub fn Ledger.sip(edit self) {
  proved require not @is_full()

  @sipped += 1
  @carried += 1
}

pub fn Ledger.burn(edit self) {
  proved require not @is_empty()

  @carried -= 1
  @burned += 1
}

pub fn Ledger.feed(edit self) {
  proved require not @is_empty()

  @carried -= 1
  @fed += 1
}
