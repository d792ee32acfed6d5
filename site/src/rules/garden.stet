// Where everything grows. A year's garden is always the same, so a good route can be learned.
import ./flower { Flower }
import ./plane { point }
import ./species { Species, supply_of }
import ./year { Year, is_dry }

pub const width = 1920.0
pub const height = 1200.0
pub const ground = 1130.0
pub const nest_site = point(960, 560)

// Each plan is in the order that they open, so a flower keeps its position from day to day.
const lush = [
  Flower(:trumpet, point(1290, 690), :right),
  Flower(:trumpet, point(330, 770), :left),
  Flower(:trumpet, point(1590, 950), :right),
  Flower(:sage, point(660, 830), :left),
  Flower(:sage, point(1170, 950), :right),
  Flower(:sage, point(410, 970), :left),
  Flower(:fuchsia, point(600, 370), :left),
  Flower(:fuchsia, point(1350, 330), :right),
  Flower(:columbine, point(1540, 740), :right),
  Flower(:columbine, point(590, 630), :left),
  Flower(:heliconia, point(1630, 490), :right),
  Flower(:heliconia, point(270, 460), :left),
]

// In year 2, most kinds grow in patches, so pollen comes easily.
const patches = [
  Flower(:trumpet, point(1260, 760), :right),
  Flower(:trumpet, point(1560, 730), :right),
  Flower(:trumpet, point(1420, 960), :right),
  Flower(:sage, point(640, 750), :left),
  Flower(:sage, point(350, 840), :left),
  Flower(:sage, point(740, 970), :left),
  Flower(:fuchsia, point(1250, 330), :right),
  Flower(:fuchsia, point(1390, 530), :right),
  Flower(:columbine, point(670, 340), :left),
  Flower(:columbine, point(570, 540), :left),
  Flower(:heliconia, point(1660, 480), :right),
  Flower(:heliconia, point(270, 560), :left),
]

// In year 3, every kind is split between the two sides.
const scattered = [
  Flower(:trumpet, point(640, 670), :left),
  Flower(:trumpet, point(1230, 930), :right),
  Flower(:trumpet, point(400, 970), :left),
  Flower(:sage, point(1290, 630), :right),
  Flower(:sage, point(730, 920), :left),
  Flower(:sage, point(1540, 970), :right),
  Flower(:fuchsia, point(660, 340), :left),
  Flower(:fuchsia, point(1270, 370), :right),
  Flower(:columbine, point(430, 490), :left),
  Flower(:columbine, point(1520, 500), :right),
  Flower(:heliconia, point(280, 720), :left),
  Flower(:heliconia, point(1640, 730), :right),
]

// In year 4, they crowd round the sapling, since there's too little nectar to pay for long flights.
const huddled = [
  Flower(:trumpet, point(720, 600), :left),
  Flower(:trumpet, point(700, 790), :left),
  Flower(:trumpet, point(820, 960), :left),
  Flower(:sage, point(1200, 600), :right),
  Flower(:sage, point(1220, 790), :right),
  Flower(:sage, point(1080, 960), :right),
  Flower(:fuchsia, point(730, 400), :left),
  Flower(:fuchsia, point(1190, 400), :right),
  Flower(:columbine, point(1450, 860), :right),
  Flower(:columbine, point(470, 860), :left),
  Flower(:heliconia, point(1490, 610), :right),
  Flower(:heliconia, point(430, 610), :left),
]

table plan_for(year: Year) -> [Flower; 12] {
  1 => lush
  2 => patches
  3 => scattered
  4 => huddled
}

// `pollinated` has the positions of the flowers that were pollinated the day before.
pub fn open_on(day: Int, year: Year, pollinated: [Int]) -> List<Flower> {
  claim result.sum(flower => flower.given) == 0
  claim every i, flower in result {
    not flower.is_pollinated
      and flower.nectar == nectar_on(day, year, flower.species, pollinated.has(i))
  }

  open = plan_for(year).filter(flower => supply_of(flower.species).opens_on_day <= day)
  var flowers = List<Flower>()
  for index, flower in open {
    nectar = nectar_on(day, year, flower.species, pollinated.has(index))
    flowers.push(Flower { species: flower.species, home: flower.home, entry: flower.entry, nectar })
  }

  flowers
}

fn nectar_on(day: Int, year: Year, species: Species, was_pollinated: Bool) -> Int {
  supply = supply_of(species)
  is_full = not is_dry(year) or supply.opens_on_day == day or was_pollinated
  if is_full { supply.capacity } else { supply.capacity / 4 }
}

pub fn in_bud_on(day: Int, year: Year) -> List<Flower> {
  plan_for(year).filter(flower => supply_of(flower.species).opens_on_day > day)
}

// How hard the breeze blows.
pub table wind_on(day: Int) -> F64 {
  1     => 0.6
  2     => 0.8
  3..=4 => 1.0
  else  => 1.7
}

expect [1, 2, 3, 4, 5].map(day => open_on(day, 1, []).size) == [6, 8, 10, 12, 12]
expect [1, 2, 3, 4, 5].map(day => in_bud_on(day, 1).size) == [6, 4, 2, 0, 0]
