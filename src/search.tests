import ./helpers { every_puzzle, weigh_in_grams, weighing_of }

// The textbook result: n weighings handle 3^n coins if the fault is known. If it isn't, they handle
// (3^n - 1) / 2 with a good coin, and without one they handle from 3 to (3^n - 3) / 2.
fn textbook_weighings(puzzle: Puzzle) -> Int? {
  if puzzle.fault == :unknown and not puzzle.has_good_coin and puzzle.coins < 3 { return none }
  for n in 0..=3 {
    most_coins = match (puzzle.fault, puzzle.has_good_coin) {
      (:unknown, true) => (3.pow(n) - 1) / 2
      (:unknown, false) => (3.pow(n) - 3) / 2
      else => 3.pow(n)
    }

    if puzzle.coins <= most_coins { return n }
  }

  panic("three weighings handle a dozen coins")
}

// Plays the plan with real weights, and returns the leaf's verdict.
fn play(plan: Plan, culprit: Suspect) -> Suspect? {
  match plan {
    :found(named) => named
    :cannot_happen => none
    :weigh(weighing, ..) => {
      expect weighing.coins_on(:left).size == weighing.coins_on(:right).size
      shown = weigh_in_grams(weighing, culprit)
      plan.branches().filter(branch => branch.0 == shown).map(branch => play(branch.1, culprit))[0]
    }
  }
}

fn count_verdicts(plan: Plan) -> Int {
  if plan is :found(_) { 1 } else { plan.branches().sum(branch => count_verdicts(branch.1)) }
}

test "every puzzle gets a plan exactly when the textbook says so, and a shortest one" {
  puzzle = each(every_puzzle())
  expect shortest_plan(puzzle, seed: each(0..5)).map(plan => plan.depth())
    == textbook_weighings(puzzle)
}

test "each possibility has one leaf, and real weights lead to it" (puzzle: Puzzle, seed: Int) {
  plan = shortest_plan(puzzle, seed)
  expect plan.map(found => found.depth()) == textbook_weighings(puzzle)
  if plan is some(found) {
    for culprit in puzzle.suspects() { expect play(found, culprit) == culprit }
    expect count_verdicts(found) == puzzle.suspects().size
  }
}

test "the classic dozen begins with four against four" {
  expect shortest_plan(Puzzle { coins: 12, fault: :unknown }, seed: 1) is some(:weigh(first, ..))
    and first == weighing_of([1, 2, 3, 4], [5, 6, 7, 8])
}

test "a seed repeats its plan, and other seeds find others" {
  puzzle = Puzzle { coins: 12, fault: :unknown }
  expect shortest_plan(puzzle, seed: 1) == shortest_plan(puzzle, seed: 1)
  expect shortest_plan(puzzle, seed: 1) != shortest_plan(puzzle, seed: 2)
}
