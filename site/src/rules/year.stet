// The four years. The first has plenty of nectar and no pollen, and the rest are ever drier.

pub const last_year = 4

pub type Year = Int where 1 <= it <= last_year

pub fn is_dry(year: Year) -> Bool { year > 1 }

// How many times as long a flower takes to refill a sip.
pub table drought_in(year: Year) -> Int {
  1 => 1
  2 => 3
  3 => 4
  4 => 6
}
