// The arguments behind a refusal. Mostly, n weighings can't separate more than 3^n possibilities.
part of riddle

// No plan at all, however clever, solves a puzzle in a number of weighings that has too few
// outcomes.
pub proof fn counting_refuses_rightly(puzzle: Puzzle, allowed: WeighingCount, plan: Plan) {
  require longest_path(plan) <= allowed, solves(plan, puzzle)
  claim not has_too_few_outcomes(allowed, puzzle.suspects().size)

  names_at_most(plan, puzzle.suspects(), allowed)
}

// With an unknown fault and no good coin, no number of weighings is enough for one or two coins.
pub proof fn two_coins_have_no_plan(puzzle: Puzzle, plan: Plan) {
  require puzzle.coins < 3, puzzle.fault == :unknown, not puzzle.has_good_coin
  claim not solves(plan, puzzle)

  if solves(plan, puzzle) { confuses_twins(puzzle, plan) }
}

// The balance shows the same whether the first coin is heavy or the last one is light.
proof fn confuses_twins(puzzle: Puzzle, plan: Plan) {
  require puzzle.coins < 3, not puzzle.has_good_coin, weighs_legally(plan, puzzle)
  claim not (names(plan, Suspect { coin: 1, weight: :heavy })
    and names(plan, Suspect { coin: puzzle.coins, weight: :light }))

  if plan is :weigh(weighing, if_left, if_level, if_right) {
    confuses_twins(puzzle, if_left)
    confuses_twins(puzzle, if_level)
    confuses_twins(puzzle, if_right)
  }
}

// Nor are two weighings enough for four such coins, though they have 9 outcomes for 8
// possibilities.
pub proof fn four_coins_take_three(plan: Plan) {
  spec puzzle = Puzzle { coins: 4, fault: :unknown }
  claim if solves(plan, puzzle) { longest_path(plan) >= 3 }

  if solves(plan, puzzle) and longest_path(plan) <= 2 {
    all = [
      Suspect { coin: 1, weight: :heavy },
      Suspect { coin: 1, weight: :light },
      Suspect { coin: 2, weight: :heavy },
      Suspect { coin: 2, weight: :light },
      Suspect { coin: 3, weight: :heavy },
      Suspect { coin: 3, weight: :light },
      Suspect { coin: 4, weight: :heavy },
      Suspect { coin: 4, weight: :light },
    ]
    prove every suspect in all { names(plan, suspect) }
    if plan is :weigh(weighing, if_left, if_level, _) {
      few_coins_on_pans(weighing, puzzle)
      after_left = all.filter(suspect => weighing.outcome(suspect) == :left_sinks)
      after_level = all.filter(suspect => weighing.outcome(suspect) == :level)
      names_at_most(if_left, after_left, 1)
      names_at_most(if_level, after_level, 1)
      prove after_left.size == 4 or after_level.size == 4
    }
  }
}

proof fn names_at_most(plan: Plan, suspects: [Suspect], weighings: Int) {
  require longest_path(plan) <= weighings
  require every suspect in suspects { names(plan, suspect) }
  require every suspect: Suspect { suspects.count_of(suspect) <= 1 }
  claim suspects.size <= 3.power(weighings)

  match plan {
    // A leaf names at most one suspect, and a weighing shares the suspects among three plans.
    :cannot_happen | :found(_) => {}
    :weigh(weighing, if_left, if_level, if_right) => {
      after_left = suspects.filter(suspect => weighing.outcome(suspect) == :left_sinks)
      after_level = suspects.filter(suspect => weighing.outcome(suspect) == :level)
      after_right = suspects.filter(suspect => weighing.outcome(suspect) == :right_sinks)
      names_at_most(if_left, after_left, weighings - 1)
      names_at_most(if_level, after_level, weighings - 1)
      names_at_most(if_right, after_right, weighings - 1)
      prove suspects.size == after_left.size + after_level.size + after_right.size
    }
  }
}
