// A plan is a complete decision tree: what to weigh first, and what to do after each outcome.
import ./balance { Outcome, Weighing, is_legal }
import ./puzzle { Puzzle, Suspect }

pub type Plan =
  | found(Suspect)
  | cannot_happen  // No possibility leads here.
  | weigh(Weighing, if_left: Plan, if_level: Plan, if_right: Plan)

// Returns the most weighings that the plan can take.
pub fn Plan.depth(self) -> Int {
  claim result == longest_path(self)

  :weigh(_, if_left, if_level, if_right) = self else return 0
  1 + max(if_left.depth(), max(if_level.depth(), if_right.depth()))
}

// Returns each outcome of the first weighing with the plan that follows it. A leaf has none.
pub fn Plan.branches(self) -> List<(Outcome, Plan)> {
  :weigh(_, if_left, if_level, if_right) = self else return []
  [(:left_sinks, if_left), (:level, if_level), (:right_sinks, if_right)]
}

pub spec fn longest_path(plan: Plan) -> Int {
  claim result >= 0

  :weigh(_, if_left, if_level, if_right) = plan else return 0
  1 + max(longest_path(if_left), max(longest_path(if_level), longest_path(if_right)))
}

// Whether following the plan ends at a leaf that names `culprit`, when `culprit` is the truth.
pub spec fn names(plan: Plan, culprit: Suspect) -> Bool {
  match plan {
    :found(named) => named == culprit
    :cannot_happen => false
    :weigh(weighing, if_left, if_level, if_right) => match weighing.outcome(culprit) {
      :left_sinks => names(if_left, culprit)
      :level => names(if_level, culprit)
      :right_sinks => names(if_right, culprit)
    }
  }
}

pub spec fn weighs_legally(plan: Plan, puzzle: Puzzle) -> Bool {
  :weigh(weighing, if_left, if_level, if_right) = plan else return true
  is_legal(weighing, puzzle)
    and weighs_legally(if_left, puzzle)
    and weighs_legally(if_level, puzzle)
    and weighs_legally(if_right, puzzle)
}

pub spec fn solves(plan: Plan, puzzle: Puzzle) -> Bool {
  weighs_legally(plan, puzzle) and every culprit: Suspect {
    if puzzle.allows(culprit) { names(plan, culprit) }
  }
}
