import ./helpers { weigh_in_grams, weighing_of }

test "a pan lists its coins in order, with the good coin last" {
  weighing = weighing_of([12, 3], [good_coin, 7])
  expect weighing.coins_on(:left) == [3, 12]
  expect weighing.coins_on(:right) == [7, good_coin]
}

test "a weighing needs equal pans, and coins that the club has" {
  puzzle = Puzzle { coins: 4, fault: :unknown }
  expect weighing_of([1, 2], [3, 4]).suits(puzzle)
  expect not weighing_of([1, 2], [3]).suits(puzzle)
  expect not weighing_of([], []).suits(puzzle)
  expect not weighing_of([1], [5]).suits(puzzle)
  expect not weighing_of([1], [good_coin]).suits(puzzle)
  expect weighing_of([1], [good_coin]).suits(Puzzle { ..puzzle, has_good_coin: true })
}

test "the heavier pan sinks" (culprit: Suspect) {
  weighing = weighing_of([1, 5, 12], [2, 9, good_coin])
  expect weighing.outcome(culprit) == weigh_in_grams(weighing, culprit)
}

test "a tilt leaves the heavy suspects on the low pan, and the light ones on the high pan" {
  suspects = Puzzle { coins: 3, fault: :unknown }.suspects()
  expect weighing_of([1], [2]).narrow(suspects, :right_sinks)
    == [Suspect { coin: 1, weight: :light }, Suspect { coin: 2, weight: :heavy }]
}
