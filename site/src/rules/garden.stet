// Where everything grows. The garden is the same each season, so a good route can be learned.
import ./flower { Flower }
import ./plane { point }
import ./species { supply_of }
import ./year { Year, is_dry }

pub const width = 1920.0
pub const height = 1200.0
pub const ground = 1130.0
pub const nest_site = point(960, 560)

// These are in the order that they open, so a flower keeps its position from day to day.
const plan = [
  Flower(:trumpet, point(1290, 690), :right),
  Flower(:trumpet, point(330, 770), :left),
  Flower(:trumpet, point(1590, 950), :right),
  Flower(:sage, point(660, 830), :left),
  Flower(:sage, point(1170, 950), :right),
  Flower(:sage, point(410, 970), :left),
  Flower(:fuchsia, point(600, 370), :left),
  Flower(:fuchsia, point(1350, 330), :right),
  Flower(:columbine, point(1540, 740), :right),
  Flower(:columbine, point(590, 630), :left),
  Flower(:heliconia, point(1630, 490), :right),
  Flower(:heliconia, point(270, 460), :left),
]

// `pollinated` has the positions of the flowers that were pollinated the day before.
pub fn open_on(day: Int, year: Year, pollinated: [Int]) -> List<Flower> {
  claim result.sum(flower => flower.given) == 0

  var flowers = plan.filter(flower => supply_of(flower.species).opens_on_day <= day)
  for index, edit flower in flowers {
    supply = supply_of(flower.species)
    is_full = not is_dry(year) or supply.opens_on_day == day or pollinated.has(index)
    if not is_full { flower.nectar = supply.capacity / 4 }
  }

  flowers
}

pub fn in_bud_on(day: Int) -> List<Flower> {
  plan.filter(flower => supply_of(flower.species).opens_on_day > day)
}

// How hard the breeze blows.
pub table wind_on(day: Int) -> F64 {
  1     => 0.6
  2     => 0.8
  3..=4 => 1.0
  else  => 1.7
}

expect [1, 2, 3, 4, 5].map(day => open_on(day, 1, []).size) == [6, 8, 10, 12, 12]
expect [1, 2, 3, 4, 5].map(day => in_bud_on(day).size) == [6, 4, 2, 0, 0]
