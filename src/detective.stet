// Detective cases: short questions that show the results along one branch of a plan.
import ./balance { Outcome, Weighing, is_legal }
import ./plan { Plan, longest_path, names, weighs_legally }
import ./puzzle { Puzzle, Suspect }
import ./riddle { Riddle }

pub data Clue { weighing: Weighing, outcome: Outcome }

// What a case asks for, with its answer.
pub type Task = list_suspects(List<Suspect>) | name_coin(Suspect) | choose_last_weighing(Weighing)

pub type Case {
  pub readonly puzzle: Puzzle,
  pub readonly clues: List<Clue>,
  pub readonly task: Task,
}
  claim @clues.size > 0
  claim every clue in @clues { is_legal(clue.weighing, @puzzle) }
  claim is_right_answer(@task, @puzzle, @clues)

// Whether someone who has only the card must still count `suspect` as possible.
pub spec fn fits(suspect: Suspect, puzzle: Puzzle, clues: [Clue]) -> Bool {
  puzzle.allows(suspect) and every clue in clues { clue.weighing.outcome(suspect) == clue.outcome }
}

pub spec fn is_right_answer(task: Task, puzzle: Puzzle, clues: [Clue]) -> Bool {
  match task {
    :list_suspects(listed) => every suspect: Suspect {
      listed.has(suspect) == fits(suspect, puzzle, clues)
    }
    :name_coin(named) => every suspect: Suspect {
      (suspect == named) == fits(suspect, puzzle, clues)
    }
    :choose_last_weighing(last) => is_legal(last, puzzle) and every a: Suspect, b: Suspect {
      if a != b and fits(a, puzzle, clues) and fits(b, puzzle, clues) {
        last.outcome(a) != last.outcome(b)
      }
    }
  }
}

// Returns every case that the riddle's branches give.
pub fn all_cases(riddle: Riddle) -> List<Case> {
  claim every case in result { case.puzzle == riddle.puzzle }

  cases_from(riddle.plan, riddle.puzzle, [], riddle.puzzle.suspects())
}

// `plan` is the part of the tree that `clues` lead to, and `suspects` are those that they leave.
fn cases_from(plan: Plan, puzzle: Puzzle, clues: [Clue], suspects: [Suspect]) -> List<Case> {
  proved require weighs_legally(plan, puzzle),
    every clue in clues { is_legal(clue.weighing, puzzle) }
  proved require every suspect: Suspect { suspects.has(suspect) == fits(suspect, puzzle, clues) }
  proved require every suspect in suspects { names(plan, suspect) }
  claim every case in result { case.puzzle == puzzle }

  var cases = List<Case>()
  if not clues.is_empty() {
    if suspects is [culprit] {
      cases.push(Case { puzzle, clues, task: :name_coin(culprit) })
    }

    if suspects.size > 1 {
      cases.push(Case { puzzle, clues, task: :list_suspects(suspects) })
    }

    if plan is :weigh(last, ..) and plan.depth() == 1 {
      cases.push(Case { puzzle, clues, task: :choose_last_weighing(last) })
    }
  }

  :weigh(weighing, ..) = plan else return cases
  for (outcome, rest) in plan.branches() {
    more_clues = clues + [Clue { weighing, outcome }]
    cases.append(cases_from(rest, puzzle, more_clues, weighing.narrow(suspects, outcome)))
  }

  cases
}

// Returns the suspects that are left after the first `count` clues.
pub fn Case.suspects_after(self, count: Size) -> List<Suspect> {
  require count <= @clues.size
  claim every suspect: Suspect {
    result.has(suspect) == fits(suspect, @puzzle, @clues[..count])
  }

  @puzzle.suspects()
    .filter(suspect => @clues[..count].all(clue => clue.weighing.outcome(suspect) == clue.outcome))
}

// Returns the suspects that the first weighing leaves, for a beginner's question card. There's no
// hint if those are the card's answer.
pub fn Case.hint(self) -> List<Suspect>? {
  claim if result is some(listed) {
    every suspect: Suspect { listed.has(suspect) == fits(suspect, @puzzle, @clues[..1]) }
  }

  // A card only goes without if it asks for suspects, and no later weighing clears any.
  claim if result is none {
    @task is not :choose_last_weighing(_) and every suspect: Suspect {
      fits(suspect, @puzzle, @clues[..1]) == fits(suspect, @puzzle, @clues)
    }
  }

  // A hint never misleads, and a member who just copies it doesn't have the answer.
  claim if result is some(listed) {
    every suspect: Suspect {
      if fits(suspect, @puzzle, @clues) { listed.has(suspect) }
    }
  }

  claim if result is some(listed) {
    match @task {
      :list_suspects(answer) => any suspect in listed { not answer.has(suspect) }
      :name_coin(answer) => any suspect in listed { suspect != answer }
      :choose_last_weighing(_) => true
    }
  }

  suspects = @suspects_after(1)
  remaining = @suspects_after(@clues.size)
  is_answer =
    @task is not :choose_last_weighing(_) and suspects.all(suspect => remaining.has(suspect))
  if is_answer { none } else { suspects }
}
