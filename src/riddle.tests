import ./balance { Outcome, Weighing }
import ./helpers { every_puzzle, weigh_in_grams }
import ./search { fewest_weighings }

// Returns every way to load the pans equally, with none of the search's shortcuts.
fn every_weighing(puzzle: Puzzle) -> List<Weighing> {
  var loads: List<Weighing> = [Weighing {}]
  for coin in (if puzzle.has_good_coin { 0 } else { 1 })..=puzzle.coins {
    for load in copy loads {
      var on_left = load, on_right = load
      on_left.positions[coin] = :left
      on_right.positions[coin] = :right
      loads.extend([on_left, on_right])
    }
  }

  loads.filter(load => load.coins_on(:left).size == load.coins_on(:right).size)
}

fn can_separate(suspects: [Suspect], weighings: [Weighing], allowed: Int) -> Bool {
  suspects.size <= 1
    or (allowed > 0 and weighings.any(weighing => Outcome.all.all(outcome => {
      rest = suspects.filter(suspect => weigh_in_grams(weighing, suspect) == outcome)
      can_separate(rest, weighings, allowed - 1)
    })))
}

fn is_made(puzzle: Puzzle, allowed: WeighingCount) -> Bool {
  _ = Riddle(puzzle, allowed, seed: 1) catch _ { return false }
  true
}

test "up to five coins, a riddle is refused exactly when trying every weighing fails" {
  puzzle = each(every_puzzle().filter(small => small.coins <= 5))
  allowed = each(0..=3)
  expect is_made(puzzle, allowed)
    == can_separate(puzzle.suspects(), every_weighing(puzzle), allowed)
}

test "up to four coins, any suspects take as many weighings as trying every weighing does" {
  puzzle = each(every_puzzle().filter(small => small.coins <= 4))
  weighings = every_weighing(puzzle)
  var subsets: List<List<Suspect>> = [[]]
  for suspect in puzzle.suspects() { subsets.append(subsets.map(subset => subset + [suspect])) }
  for suspects in subsets {
    expect fewest_weighings(puzzle, suspects)
      == [0, 1, 2, 3].find_where(allowed => can_separate(suspects, weighings, allowed))
  }
}

// proofs/riddle.stet rules out every plan in each of these situations.
test "every refusal is one of those that are proved right" {
  puzzle = each(every_puzzle())
  allowed = each(0..=4)
  is_unaided = puzzle.fault == :unknown and not puzzle.has_good_coin
  _ = Riddle(puzzle, allowed, seed: each(0..3)) catch refusal {
    match refusal {
      :too_few_outcomes(..) => expect 3.pow(allowed) < puzzle.suspects().size
      :no_even_split(..) => expect is_unaided and puzzle.coins == 4 and allowed == 2
      :nothing_to_compare => expect is_unaided and puzzle.coins < 3
    }
  }
}

test "a riddle allows the fewest weighings, unless the leader chooses more" {
  dozen = Puzzle { coins: 12, fault: :unknown }
  expect Riddle(dozen, none, seed: 1).allowed == 3
  generous = Riddle(dozen, Int.max_value(), seed: 1)
  expect generous.allowed == Int.max_value() and generous.plan.depth() == 3
}

test "each refusal has its reason" {
  expect Riddle(Puzzle { coins: 10, fault: :heavy }, 2, seed: 1) fails :too_few_outcomes(2, 10, 3)
  expect Riddle(Puzzle { coins: 4, fault: :unknown }, 2, seed: 1) fails :no_even_split(2, 8, 3)
  expect Riddle(Puzzle { coins: 2, fault: :unknown }, 99, seed: 1) fails :nothing_to_compare
}
