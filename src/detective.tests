import ./helpers { every_puzzle, weigh_in_grams }

fn cases_of(puzzle: Puzzle) -> List<Case> {
  all_cases(Riddle(puzzle, none, seed: 3) catch :nothing_to_compare { return [] })
}

test "the dozen gives a case for each leaf, each later weighing and each last weighing" {
  cases = cases_of(Puzzle { coins: 12, fault: :unknown })
  expect cases.count(case => case.task is :name_coin(_)) == 24
  expect cases.count(case => case.task is :list_suspects(_)) == 12
  expect cases.count(case => case.task is :choose_last_weighing(_)) == 9
}

test "with nothing to weigh, there's nothing to interpret" {
  expect cases_of(Puzzle { coins: 1, fault: :light }).is_empty()
}

test "trying each possibility with real weights gives each case's answer" {
  puzzle = each(every_puzzle())
  for case in cases_of(puzzle) {
    possible = puzzle.suspects().filter(
      suspect => case.clues.all(clue => weigh_in_grams(clue.weighing, suspect) == clue.outcome)
    )
    expect case.puzzle == puzzle and case.suspects_after(case.clues.size) == possible
    match case.task {
      :name_coin(culprit) => expect possible == [culprit]
      :list_suspects(listed) => expect possible == listed and listed.size > 1
      :choose_last_weighing(last) => {
        outcomes = Set.of(possible.map(suspect => weigh_in_grams(last, suspect)))
        expect possible.size > 1 and outcomes.size == possible.size
      }
    }
  }
}

test "a hint is what fits the first weighing, except where the card asks for just that" {
  puzzle = each(every_puzzle())
  for case in cases_of(puzzle) {
    first = case.clues[0]
    possible =
      puzzle.suspects().filter(suspect => weigh_in_grams(first.weighing, suspect) == first.outcome)
    if case.clues.size == 1 and case.task is :list_suspects(_) | :name_coin(_) {
      expect case.hint() is none
    } else {
      expect case.hint() == possible
    }
  }
}
