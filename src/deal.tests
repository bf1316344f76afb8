import crc
import ./balance { Weighing }
import ./helpers { every_puzzle }
import ./plan { Plan }
import ./puzzle { Puzzle }

fn dozen(seed: Int) -> Riddle { Riddle(Puzzle { coins: 12, fault: :unknown }, none, seed) }

test "six cases of the dozen are two of each kind, easiest first" (seed: Int) {
  expect choose_cases(dozen(seed), 6).map(case => difficulty(case.task)) == [1, 1, 2, 2, 3, 3]
}

test "the dozen's first three cases each begin with a different result" (seed: Int) {
  expect Set.of(choose_cases(dozen(seed), 3).map(case => case.clues[0].outcome)).size == 3
}

test "the seed chooses the cases, even where it gives the same plan" {
  riddles = List.filled_by(8, seed => Riddle(Puzzle { coins: 3, fault: :heavy }, none, seed))
  expect riddles.all(riddle => riddle.plan == riddles[0].plan)
  expect riddles.any(riddle => choose_cases(riddle, 1) != choose_cases(riddles[0], 1))
}

test "no case comes twice, and none shows the weighing that another asks for" {
  cases = choose_cases(dozen(each(0..10)), each(6, 20, Int.max_value()))
  for case in cases {
    expect cases.count(other => other == case) == 1
    if case.task is :choose_last_weighing(last) {
      expect not cases.any(
        other => other.clues.size == 3
          and other.clues[..2] == case.clues
          and other.clues[2].weighing == last
      )
    }
  }
}

test "a small plan gives the cases that it has" {
  riddle = Riddle(Puzzle { coins: 3, fault: :heavy }, none, seed: 1)
  expect choose_cases(riddle, 6).size == 3
  expect choose_cases(riddle, 0).is_empty()
}

// Whether `shown` pictures the answer to `asked`, straight after the same clues.
fn reveals(shown: Case, asked: Case) -> Bool {
  :choose_last_weighing(answer) = asked.task else return false
  at = asked.clues.size
  shown.clues.get(at)?.weighing == answer and shown.clues[..at] == asked.clues
}

// Counts the cases of each kind, easiest first.
fn tally(cases: [Case]) -> List<Int> {
  [
    cases.count(case => case.task is :list_suspects(_)),
    cases.count(case => case.task is :name_coin(_)),
    cases.count(case => case.task is :choose_last_weighing(_)),
  ]
}

// Returns how many cases are left if no kind may be more than one ahead of another.
fn even_part(counts: [Int]) -> Int {
  fewest = counts.min() else panic("three kinds")
  counts.sum(count => min(count, fewest + 1))
}

// Returns the size of the largest even mix, by trying each undecided case both in and out.
fn best_even_part(kept: [Case], undecided: [Case]) -> Int {
  asked = undecided.first() else return even_part(tally(kept))
  with_it = kept.filter(shown => not reveals(shown, asked)) + [asked]
  max(best_even_part(kept, undecided[1..]), best_even_part(with_it, undecided[1..]))
}

test "in every puzzle, the kinds are mixed as evenly as its cases allow" {
  set_time_limit(120s)
  riddle = Riddle(each(every_puzzle()), none, each(0..3)) catch :nothing_to_compare { return }
  cases = all_cases(riddle)
  best = best_even_part(
    cases.filter(case => case.task is not :choose_last_weighing(_)),
    cases.filter(case => case.task is :choose_last_weighing(_)),
  )

  for count in 0..=best {
    counts = tally(choose_cases(riddle, count))
    expect counts.sum() == count and even_part(counts) == count
  }
}

test "in every puzzle, no card gives another away, and a kind is only left behind when it's used up" {
  set_time_limit(120s)
  riddle = Riddle(each(every_puzzle()), none, each(0..3)) catch :nothing_to_compare { return }
  cases = all_cases(riddle)
  for count in [1, 2, 6, 10, 20, Int.max_value()] {
    dealt = choose_cases(riddle, count)
    expect dealt.all(case => cases.has(case) and dealt.count(other => other == case) == 1)
    expect not dealt.any(shown => dealt.any(asked => reveals(shown, asked)))
    expect dealt.map(case => tally([case]).find(1) else panic("a case has a kind")).is_sorted()

    spare = cases.filter(
      case => not dealt.any(other => other == case or reveals(other, case) or reveals(case, other))
    )
    expect dealt.size == count or spare.is_empty()
    counts = tally(dealt)
    for kind, spare_count in tally(spare) {
      expect spare_count == 0 or counts.all(other => other <= counts[kind] + 1)
    }
  }
}

test "an early choice doesn't use up the cases that an even mix needs" {
  seed = each(0..8)
  expect tally(choose_cases(Riddle(Puzzle { coins: 9, fault: :heavy }, none, seed), 6)) == [2, 2, 2]
  expect tally(choose_cases(Riddle(Puzzle { coins: 4, fault: :heavy }, none, seed), 3)) == [1, 1, 1]
}

// A card gives the number of cases that were made, and not the number that was asked for.
test "in every puzzle, asking for as many cases as it ran out after gives the same ones" (
  seed: Int,
) {
  set_time_limit(120s)
  for puzzle in every_puzzle() {
    riddle = Riddle(puzzle, none, seed) catch :nothing_to_compare { continue }
    dealt = choose_cases(riddle, Int.max_value())
    expect choose_cases(riddle, dealt.size) == dealt
    expect choose_cases(riddle, dealt.size + 1) == dealt
  }
}

test "in every puzzle, a hint is only the answer to a card with a lower number" (
  seed: Int,
  count: CaseCount,
) {
  set_time_limit(120s)
  for puzzle in every_puzzle() {
    riddle = Riddle(puzzle, none, seed) catch :nothing_to_compare { continue }
    for dealt in [choose_cases(riddle, count), choose_cases(riddle, Int.max_value())] {
      for at, case in dealt {
        hint = case.hint() else continue
        for other in dealt[at..] {
          if other.task is :list_suspects(answer) { expect Set.of(hint) != Set.of(answer) }
          if other.task is :name_coin(answer) { expect hint != [answer] }
        }
      }
    }
  }
}

fn pans_text(weighing: Weighing) -> Text {
  "{weighing.coins_on(:left)} against {weighing.coins_on(:right)}"
}

// The weighings decide a plan's leaves, and the clues and the kind decide a case's answer.
fn plan_text(plan: Plan) -> Text {
  :weigh(weighing, ..) = plan else return "done"
  "{pans_text(weighing)} ({plan.branches().map(((_, rest)) => plan_text(rest)).join("; ")})"
}

fn case_text(case: Case) -> Text {
  clues = case.clues.map(clue => "{pans_text(clue.weighing)} {Int(clue.outcome)}")
  "{clues.join("; ")}: {difficulty(case.task)}"
}

// Cards are in print, so these checksums must never change.
test "a seed still gives the plans and cases that it always has" {
  set_time_limit(120s)
  (seed, expected) =
    each((0, 1664480267), (5, 2679984118), (99_999, 2977507783), (Int.min_value(), 1149821361))
  var checksum: u32 = 0
  for puzzle in every_puzzle() {
    riddle = Riddle(puzzle, none, seed) catch :nothing_to_compare { continue }
    checksum = crc.crc32(checksum, plan_text(riddle.plan))
    for count in [1, 3, 6, 8, 20, Int.max_value()] {
      for case in choose_cases(riddle, count) { checksum = crc.crc32(checksum, case_text(case)) }
    }
  }

  expect checksum == expected
}
