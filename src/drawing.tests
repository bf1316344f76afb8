import ./helpers { weighing_of }

const origin = Point { x: 0, y: 0 }

// Thirteen coins, with the good one, put at most six on a pan.
test "the coins of a pan stay on it, and none covers another" {
  count = each(0..=6)
  centers = pile(count)
  expect centers.size == count
  for index, a in centers {
    expect a.x.abs() + coin_radius <= 50
    for b in centers[..index] {
      expect (a.x - b.x).pow(2) + (a.y - b.y).pow(2) >= (2 * coin_radius).pow(2)
    }
  }
}

test "the pan that sinks is drawn lower, with its own coins" {
  picture = scales(weighing_of([7], [good_coin]), :right_sinks, origin, none)
  [_, left, right] = picture.text().split_text("class=\"pan\"").list() else panic("two pans")
  expect left.contains("translate(-62 -42)") and left.contains(">7</text>")
  expect right.contains("translate(62 -14)") and right.contains(">G</text>")
}

test "a coin's color shows what's known of it only when that's asked for" {
  suspects = [Suspect { coin: 1, weight: :light }]
  expect coin(1, origin, suspects).text().contains(fill_of(:maybe_light))
  expect coin(2, origin, suspects).text().contains(fill_of(:cleared))
  expect coin(2, origin, none).text().contains(fill_of(:heavy_or_light))
}
