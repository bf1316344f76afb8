// The search for a plan with the fewest weighings.
import random
import ./balance { Outcome, Weighing, is_legal }
import ./plan { Plan, longest_path, names, solves, weighs_legally }
import ./puzzle { Coin, Puzzle, Suspect, standing }

// Returns a shortest plan, or none if no number of weighings is enough. The seed chooses among
// plans that are equally good.
pub fn shortest_plan(puzzle: Puzzle, seed: Int) -> Plan? {
  claim if result is some(plan) { solves(plan, puzzle) }

  shortest_separation(puzzle, puzzle.suspects(), seed)
}

// Returns the fewest weighings that always tell these suspects apart, using any of the club's
// coins, or none if no number is enough.
pub fn fewest_weighings(puzzle: Puzzle, suspects: [Suspect]) -> Int? {
  shortest_separation(puzzle, suspects, seed: 0).map(plan => plan.depth())
}

fn shortest_separation(puzzle: Puzzle, suspects: [Suspect], seed: Int) -> Plan? {
  claim if result is some(plan) {
    weighs_legally(plan, puzzle) and every culprit in suspects { names(plan, culprit) }
  }

  var rng = random.new(seed)

  // A weighing that's any use clears at least one suspect, so longer plans can't help.
  for budget in 0..=suspects.size {
    if separate(puzzle, suspects, budget, edit rng) is some(plan) { return plan }
  }

  none
}

// Returns a plan that tells the suspects apart in at most `budget` weighings, if there is one.
fn separate(puzzle: Puzzle, suspects: [Suspect], budget: Size, edit rng: random.Rng) -> Plan? {
  claim if result is some(plan) {
    weighs_legally(plan, puzzle) and longest_path(plan) <= budget
  }

  claim if result is some(plan) {
    every culprit in suspects { names(plan, culprit) }
  }

  if suspects.is_empty() { return Plan.cannot_happen }
  if suspects is [only] { return Plan.found(only) }
  if budget == 0 { return none }

  rest = budget - 1
  for weighing in candidates(puzzle, suspects, edit rng) {
    worst = worst_case(weighing, suspects)
    if worst == suspects.size or has_too_few_outcomes(rest, worst) { continue }

    after_left = weighing.narrow(suspects, :left_sinks)
    after_level = weighing.narrow(suspects, :level)
    after_right = weighing.narrow(suspects, :right_sinks)
    if_left = separate(puzzle, after_left, rest, edit rng) else continue
    if_level = separate(puzzle, after_level, rest, edit rng) else continue
    if_right = separate(puzzle, after_right, rest, edit rng) else continue
    return Plan.weigh(weighing, if_left, if_level, if_right)
  }

  none
}

// Each weighing has three outcomes, so n of them can't separate more than 3^n possibilities.
pub fn has_too_few_outcomes(weighings: Int, possibilities: Size) -> Bool {
  require weighings >= 0

  3.checked_pow(weighings) is some(outcomes) and outcomes < possibilities
}

// Returns how many suspects are left after the least helpful outcome.
fn worst_case(weighing: Weighing, suspects: [Suspect]) -> Size {
  var worst: Size = 0
  for outcome in Outcome.all {
    worst = max(worst, suspects.count(suspect => weighing.outcome(suspect) == outcome))
  }

  worst
}

// Returns every legal weighing, apart from those that only swap coins of which we know the same.
// The most revealing come first, and among those the ones with the fewest coins.
fn candidates(puzzle: Puzzle, suspects: [Suspect], edit rng: random.Rng) -> List<Weighing> {
  claim every weighing in result { is_legal(weighing, puzzle) }

  var weighings: List<Weighing> = [Weighing {}]
  for _, alike in puzzle.coins_at_hand().group_by(coin => standing(coin, suspects)) {
    weighings = weighings.flat_map(weighing => ways_to_add(weighing, alike))
  }

  rng.shuffle(edit weighings)
  weighings.sort_by(weighing => (worst_case(weighing, suspects), weighing.count_on(:left)))
  weighings.filter(weighing => weighing.suits(puzzle))
}

// Returns a copy of the weighing for each choice of how many of these coins go on each pan.
fn ways_to_add(weighing: Weighing, alike: [Coin]) -> List<Weighing> {
  var ways = List<Weighing>()
  for used in 0..=alike.size {
    for on_left in 0..=used {
      var way = weighing
      for coin in alike[..on_left] { way.positions[coin] = :left }
      for coin in alike[on_left..used] { way.positions[coin] = :right }
      ways.push(way)
    }
  }

  ways
}
