pub const hatchlings = Brood { pip: Chick {}, fig: Chick {} }

pub fn grown(pip: Sips, fig: Sips) -> Brood {
  Brood { pip: Chick { fed_before: pip }, fig: Chick { fed_before: fig } }
}

pub fn hungry(pip: Hunger, fig: Hunger) -> Brood {
  Brood { pip: Chick { hunger: pip }, fig: Chick { hunger: fig } }
}

const both = Reach { pip: true, fig: true }

expect hungry(9, 8).next_to_feed(both) == :pip
expect hungry(8, 9).next_to_feed(both) == :fig
expect hungry(0, 0).next_to_feed(both) is none

test "the only chick in reach is fed, unless it's full" {
  expect hungry(1, 40).next_to_feed(Reach { pip: true, fig: false }) == :pip
  expect hungry(0, 40).next_to_feed(Reach { pip: true, fig: false }) is none
}

test "a tie goes to the lighter chick, and then to Pip" {
  var brood = hungry(5, 5)
  expect brood.next_to_feed(both) == :pip
  brood.pip.fed_before = 1
  expect brood.next_to_feed(both) == :fig
}

test "a long meal evens out their hunger" {
  var brood = hungry(10, 30)
  for _ in 0..26 {
    brood.feed(brood.next_to_feed(both) else panic("both are still hungry"))
  }

  expect (brood.pip.hunger, brood.fig.hunger) == (7, 7)
  expect (brood.pip.fed_today, brood.fig.fed_today) == (3, 23)
}

test "hunger stops at its limit" {
  var chick = Chick { hunger: 39 }
  for _ in 0..3 { chick.digest() }
  expect chick.hunger == 40
}
