fn expect_readable(flowers: [Flower], visits: [Int]) {
  stops = visits.map(index => Stop { site: :flower(index), sips: 1, began_ms: 0, ended_ms: 0 })
  spots = number_spots(flowers, stops)
  expect spots.size == visits.size

  // A number's disc has a radius of 23, and a badge's 28. The title begins at 1130.
  for i, at in spots {
    expect 23.0 <= at.x <= 1897.0 and 23.0 <= at.y <= 1107.0
    expect spots[..i].all(other => distance(other, at) >= 46.0)
    expect flowers.all(flower => distance(flower.home + point(0, 62), at) >= 51.0)
    expect flowers.all(flower => distance(flower.tube().point_at(40), at) >= 40.0)
  }
}

test "no number is hidden, even if she shuttles between two flowers every second of the day" {
  flowers = garden.open_on(5, each(1..=4), [])
  one = each(1..12)
  for other in 0..one {
    expect_readable(flowers, List.filled_by(80, i => if i % 2 == 0 { one } else { other }))
  }
}

test "after five rounds of the garden, each number is still nearest to its own flower" {
  flowers = garden.open_on(each(1, 5), each(1..=4), [])
  visits = List.filled_by(5 * flowers.size, i => Int(i % flowers.size))
  stops = visits.map(index => Stop { site: :flower(index), sips: 1, began_ms: 0, ended_ms: 0 })
  for i, at in number_spots(flowers, stops) {
    expect flowers.all(other => distance(other.home, at) >= distance(flowers[visits[i]].home, at))
  }
}

// A sage gives the most, with its 12 sips and one more each second.
test "no number is hidden, even if she takes each of a flower's sips in a docking of its own" {
  flowers = garden.open_on(5, each(1..=4), [])
  expect_readable(flowers, List.filled(92, each(0..12)))
}
