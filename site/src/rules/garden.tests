import ./plane { distance }

test "each year has the same twelve flowers in places of its own" {
  year = each(2..=4)
  flowers = open_on(5, year, [])
  for earlier in 1..year {
    others = open_on(5, earlier, [])
    expect flowers.map(flower => flower.species) == others.map(flower => flower.species)
    for i, flower in flowers { expect distance(flower.home, others[i].home) > 20.0 }
  }
}

test "a flower keeps its place, and its position in the list, all season" {
  (year, day) = (each(1..=4), each(1..=4))
  homes = open_on(5, year, []).map(flower => flower.home)
  expect (open_on(day, year, []) + in_bud_on(day, year)).map(flower => flower.home) == homes
}

test "the heliconias are at the two ends, as day 4's card says" {
  across = open_on(4, each(1..=4), []).sorted_by(flower => flower.home.x.to_int_clamped())
  expect across[0].species == :heliconia and across[11].species == :heliconia
}
