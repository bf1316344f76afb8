// Chooses which detective cases go on cards.
import random
import ./detective { Case, Task, all_cases }
import ./riddle { Riddle }

pub type CaseCount = Int where it >= 0

// Returns `count` cases of mixed kinds, easiest first, or fewer if the plan runs out of them.
pub fn choose_cases(riddle: Riddle, count: CaseCount) -> List<Case> {
  claim result.size <= count
  claim every case in result { case.puzzle == riddle.puzzle }
  claim every shown in result {
    every asked in result { not pictures_answer(shown, asked) }
  }

  claim every i in 1..result.size { difficulty(result[i - 1].task) <= difficulty(result[i].task) }

  var pool = all_cases(riddle), chosen = List<Case>()
  var rng = random.new(riddle.seed)
  rng.shuffle(edit pool)
  even_goal = min(count, largest_even_deal(pool))
  while chosen.size < count {
    invariant every case in pool { case.puzzle == riddle.puzzle }
    invariant every a in chosen {
      every b in chosen { not pictures_answer(a, b) }
    }

    invariant every a in chosen {
      every b in pool { not pictures_answer(a, b) and not pictures_answer(b, a) }
    }

    at = pool.find_min_by(case => rank(case, chosen, pool, even_goal)) else break
    next = pool.remove(at)
    pool.retain(case => not clash(case, next))
    chosen.push(next)
  }

  chosen.sorted_by(case => (difficulty(case.task), case.clues.size))
}

// Whether `shown` has the clues of `asked`, and then the weighing that's the answer to it.
pub spec fn pictures_answer(shown: Case, asked: Case) -> Bool {
  :choose_last_weighing(answer) = asked.task else return false
  at = asked.clues.size
  at < shown.clues.size and shown.clues[..at] == asked.clues and shown.clues[at].weighing == answer
}

// The next case is of the kind that's been chosen least. It leaves enough others for `even_goal`
// cards to be mixed evenly, and after that it begins like as few of the chosen ones as it can.
fn rank(case: Case, chosen: [Case], pool: [Case], even_goal: Int) -> (Int, Bool, Int) {
  same_kind = chosen.count(other => difficulty(other.task) == difficulty(case.task))
  spoils_mix = chosen.size < even_goal
    and largest_even_deal(chosen + pool.filter(other => not clash(other, case))) < even_goal
  same_start = chosen.count(other => other.clues[0] == case.clues[0])
  (same_kind, spoils_mix, same_start)
}

// Returns how many of these cases can be dealt together, with no kind more than one ahead.
fn largest_even_deal(cases: [Case]) -> Int {
  lists = cases.count(case => case.task is :list_suspects(_))
  var names: Int = cases.count(case => case.task is :name_coin(_))

  // Asking for a last weighing rules out naming the coins at its own leaves, and nothing else.
  costs = cases
    .filter(case => case.task is :choose_last_weighing(_))
    .map(asked => cases.count(shown => gives_away(shown, asked)))

  var largest = even_size(lists, names, 0)
  for index, cost in costs.sorted() {
    names -= cost
    largest = max(largest, even_size(lists, names, index + 1))
  }

  largest
}

fn even_size(lists: Int, names: Int, last_weighings: Int) -> Int {
  most = min(lists, min(names, last_weighings)) + 1
  min(lists, most) + min(names, most) + min(last_weighings, most)
}

fn clash(a: Case, b: Case) -> Bool { gives_away(a, b) or gives_away(b, a) }

// Whether one card pictures the very weighing that another asks the club to find.
fn gives_away(shown: Case, asked: Case) -> Bool {
  asked.task is :choose_last_weighing(_)
    and shown.clues.size > asked.clues.size
    and shown.clues[..asked.clues.size] == asked.clues
}

table difficulty(task: Task) -> Int {
  :list_suspects(_)        => 1
  :name_coin(_)            => 2
  :choose_last_weighing(_) => 3
}
