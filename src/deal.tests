import ./puzzle { Puzzle }

fn dozen(seed: Int) -> Riddle { Riddle(Puzzle { coins: 12, fault: :unknown }, none, seed) }

test "six cases of the dozen are two of each kind, easiest first" (seed: Int) {
  expect choose_cases(dozen(seed), 6).map(case => difficulty(case.task)) == [1, 1, 2, 2, 3, 3]
}

test "no case comes twice, and none shows the weighing that another asks for" {
  cases = choose_cases(dozen(each(0..10)), each(6, 20, Int.max_value()))
  for case in cases {
    expect cases.count(other => other == case) == 1
    if case.task is :choose_last_weighing(last) {
      expect not cases.any(
        other => other.clues.size == 3
          and other.clues[..2] == case.clues
          and other.clues[2].weighing == last
      )
    }
  }
}

test "a small plan gives the cases that it has" {
  riddle = Riddle(Puzzle { coins: 3, fault: :heavy }, none, seed: 1)
  expect choose_cases(riddle, 6).size == 3
  expect choose_cases(riddle, 0).is_empty()
}
