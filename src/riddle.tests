import ./balance { Outcome, Weighing }
import ./helpers { every_puzzle, weigh_in_grams }

// Returns every way to load the pans equally, with none of the search's shortcuts.
fn every_weighing(puzzle: Puzzle) -> List<Weighing> {
  var loads: List<Weighing> = [Weighing {}]
  for coin in (if puzzle.has_good_coin { 0 } else { 1 })..=puzzle.coins {
    for load in copy loads {
      var on_left = load, on_right = load
      on_left.places[coin] = :left
      on_right.places[coin] = :right
      loads.extend([on_left, on_right])
    }
  }

  loads.filter(load => load.coins_on(:left).size == load.coins_on(:right).size)
}

fn can_separate(suspects: [Suspect], weighings: [Weighing], allowed: Int) -> Bool {
  suspects.size <= 1
    or (allowed > 0 and weighings.any(weighing => Outcome.all.all(outcome => {
      rest = suspects.filter(suspect => weigh_in_grams(weighing, suspect) == outcome)
      can_separate(rest, weighings, allowed - 1)
    })))
}

fn is_made(puzzle: Puzzle, allowed: WeighingCount) -> Bool {
  _ = Riddle(puzzle, allowed, seed: 1) catch _ { return false }
  true
}

test "up to five coins, a riddle is refused exactly when trying every weighing fails" {
  puzzle = each(every_puzzle().filter(small => small.coins <= 5))
  allowed = each(0..=3)
  expect is_made(puzzle, allowed)
    == can_separate(puzzle.suspects(), every_weighing(puzzle), allowed)
}

// The counting argument is proved, and the test above covers what's left.
test "every refusal of more than five coins is by counting" {
  puzzle = each(every_puzzle().filter(large => large.coins > 5))
  _ = Riddle(puzzle, each(0..=3), seed: 1) catch refusal { expect refusal is :too_few_outcomes(..) }
}

test "a riddle allows the fewest weighings, unless the leader chooses more" {
  dozen = Puzzle { coins: 12, fault: :unknown }
  expect Riddle(dozen, none, seed: 1).allowed == 3
  generous = Riddle(dozen, Int.max_value(), seed: 1)
  expect generous.allowed == Int.max_value() and generous.plan.depth() == 3
}

test "each refusal has its reason" {
  expect Riddle(Puzzle { coins: 10, fault: :heavy }, 2, seed: 1) fails :too_few_outcomes(2, 10, 3)
  expect Riddle(Puzzle { coins: 4, fault: :unknown }, 2, seed: 1) fails :no_even_split(2, 8, 3)
  expect Riddle(Puzzle { coins: 2, fault: :unknown }, 99, seed: 1) fails :nothing_to_compare
}
