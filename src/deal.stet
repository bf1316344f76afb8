// Chooses which detective cases go on cards.
import random
import ./detective { Case, Task, all_cases }
import ./riddle { Riddle }

pub type CaseCount = Int where it >= 0

// Returns `count` cases of mixed kinds, easiest first, or fewer if the plan runs out of them.
pub fn choose_cases(riddle: Riddle, count: CaseCount) -> List<Case> {
  claim result.size <= count

  var pool = all_cases(riddle), chosen = List<Case>()
  var rng = random.new(riddle.seed)
  rng.shuffle(edit pool)
  while chosen.size < count {
    at = pool.find_min_by(case => familiarity(case, chosen)) else break
    next = pool.remove(at)
    pool.retain(case => not gives_away(case, next) and not gives_away(next, case))
    chosen.push(next)
  }

  chosen.sorted_by(case => (difficulty(case.task), case.clues.size))
}

// Ranks a case by how many of the chosen ones ask the same, and then by how many begin alike.
fn familiarity(case: Case, chosen: [Case]) -> (Int, Int) {
  same_kind = chosen.count(other => difficulty(other.task) == difficulty(case.task))
  same_start = chosen.count(other => other.clues[0] == case.clues[0])
  (same_kind, same_start)
}

// Whether one card pictures the very weighing that another asks the club to find.
fn gives_away(shown: Case, asked: Case) -> Bool {
  asked.task is :choose_last_weighing(_)
    and shown.clues.size > asked.clues.size
    and shown.clues[..asked.clues.size] == asked.clues
}

table difficulty(task: Task) -> Int {
  :list_suspects(_)        => 1
  :name_coin(_)            => 2
  :choose_last_weighing(_) => 3
}
