// A riddle is a puzzle, the weighings that it allows, and a plan that answers it.
import ./balance { few_coins_on_pans }
import ./plan { Plan, longest_path, names, solves, weighs_legally }
import ./puzzle { Puzzle, Suspect }
import ./search { has_too_few_outcomes, shortest_plan }

part proofs/riddle

pub type WeighingCount = Int where it >= 0

// Only this module can make a Riddle, so nothing unsolvable can be drawn.
pub type Riddle {
  pub readonly puzzle: Puzzle,
  pub readonly allowed: WeighingCount,
  pub readonly plan: Plan,
  pub readonly seed: Int,
}
  claim solves(@plan, @puzzle)
  claim longest_path(@plan) <= @allowed

pub type Refusal =
  | too_few_outcomes(allowed: WeighingCount, possibilities: Size, needed: Int)
  | no_even_split(allowed: WeighingCount, possibilities: Size, needed: Int)
  | nothing_to_compare

// With no `limit`, the riddle allows the fewest weighings that are enough.
pub fn Riddle.new(puzzle: Puzzle, limit: WeighingCount?, seed: Int) -> Riddle {
  claim if succeeds { result.puzzle == puzzle and result.seed == seed }
  claim if succeeds and limit is some(most) { result.allowed == most }

  // The limit doesn't choose the plan, and is accepted if that plan fits. So a riddle's own puzzle,
  // `allowed` and seed make it again.
  claim if succeeds { shortest_plan(puzzle, seed) == result.plan }
  claim if shortest_plan(puzzle, seed) is some(found) and limit is some(most) {
    succeeds == (longest_path(found) <= most)
  }

  // These are the terms on which `counting_refuses_rightly` rules out every plan.
  claim if fails :too_few_outcomes(counted, _, _) {
    limit == counted and has_too_few_outcomes(counted, puzzle.suspects().size)
  }

  plan = shortest_plan(puzzle, seed) else fail Refusal.nothing_to_compare
  needed = plan.depth()
  allowed = limit else needed
  if allowed < needed {
    possibilities = puzzle.suspects().size
    if has_too_few_outcomes(allowed, possibilities) {
      fail Refusal.too_few_outcomes(allowed, possibilities, needed)
    }

    fail Refusal.no_even_split(allowed, possibilities, needed)
  }

  Riddle { puzzle, allowed, plan, seed }
}

pub fn Refusal.explanation(self) -> Text {
  match self {
    :too_few_outcomes(allowed, possibilities, needed) => {
      reason = "that gives at most {3.pow(allowed).with_noun("outcome", "outcomes")} for {possibilities} possibilities"
      not_enough(allowed, reason, needed)
    }
    :no_even_split(allowed, possibilities, needed) => {
      not_enough(
        allowed,
        "no first weighing splits the {possibilities} possibilities evenly enough",
        needed,
      )
    }
    :nothing_to_compare => "no number of weighings can be enough: with fewer than 3 coins, telling heavy from light takes a known good coin."
  }
}

fn not_enough(allowed: Int, reason: Str, needed: Int) -> Text {
  "{allowed.with_noun("weighing", "weighings")} can't be enough: {reason}. It takes {needed}."
}
