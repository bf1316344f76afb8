// The counting argument behind a refusal: n weighings can't separate more than 3^n possibilities.
part of riddle

// No plan at all, however clever, solves a puzzle in a number of weighings that has too few
// outcomes.
pub proof fn counting_refuses_rightly(puzzle: Puzzle, allowed: WeighingCount, plan: Plan) {
  require longest_path(plan) <= allowed, solves(plan, puzzle)
  claim not has_too_few_outcomes(allowed, puzzle.suspects().size)

  names_at_most(plan, puzzle.suspects(), allowed)
}

proof fn names_at_most(plan: Plan, suspects: [Suspect], weighings: Int) {
  require longest_path(plan) <= weighings
  require every suspect in suspects { names(plan, suspect) }
  require every suspect: Suspect { suspects.count_of(suspect) <= 1 }
  claim suspects.size <= 3.power(weighings)

  match plan {
    // A leaf names at most one suspect, and a weighing shares the suspects among three plans.
    :cannot_happen | :found(_) => {}
    :weigh(weighing, if_left, if_level, if_right) => {
      after_left = suspects.filter(suspect => weighing.outcome(suspect) == :left_sinks)
      after_level = suspects.filter(suspect => weighing.outcome(suspect) == :level)
      after_right = suspects.filter(suspect => weighing.outcome(suspect) == :right_sinks)
      names_at_most(if_left, after_left, weighings - 1)
      names_at_most(if_level, after_level, weighings - 1)
      names_at_most(if_right, after_right, weighings - 1)
      prove suspects.size == after_left.size + after_level.size + after_right.size
    }
  }
}
