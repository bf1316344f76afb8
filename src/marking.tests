import ./attempt { Step }
import ./helpers { every_puzzle }
import ./plan { Plan }
import ./report
import ./search { shortest_plan }

const two = Puzzle { coins: 2, fault: :heavy }
const dozen = Puzzle { coins: 12, fault: :unknown }

fn marked(puzzle: Puzzle, allowed: WeighingCount, text: Str) -> Text {
  job = Job { puzzle, suspects: puzzle.suspects(), allowed }
  report.text(mark_plan(Attempt.parse(text, puzzle), job))
}

fn copy_steps(plan: Plan, place: Place, edit steps: Map<Place, Step>) {
  if plan is :found(culprit) { steps[place] = :name(culprit) }
  if plan is :weigh(weighing, ..) { steps[place] = :weigh(weighing) }
  for (outcome, rest) in plan.branches() { copy_steps(rest, place + [outcome], edit steps) }
}

test "the answer sheet's plan is right and has no flaw, but not with one weighing less" {
  puzzle = each(every_puzzle())
  plan = shortest_plan(puzzle, seed: 1) else return
  var attempt = Attempt { steps: Map() }
  copy_steps(plan, [], edit attempt.steps)
  job = Job { puzzle, suspects: puzzle.suspects(), allowed: plan.depth() }
  marking = mark_plan(attempt, job)
  expect marking.is_right()
  expect not marking.marks.any(mark => mark.finding is :splits(_, _, some(_)))
  if job.allowed > 0 {
    expect not mark_plan(attempt, Job { ..job, allowed: job.allowed - 1 }).is_right()
  }
}

test "naming another coin, another weight or the good coin is wrong" {
  puzzle = Puzzle { coins: 3, fault: :heavy, has_good_coin: true }
  expect marked(puzzle, 1, "start: 1 v 2\nL: 2 heavy\nE: 3 light\nR: G heavy") == """
    start: 1 v 2 splits 3 into 1/1/1
    L: wrong: says 2 heavy, but coin 1 is heavy
    E: wrong: says 3 light, but coin 3 is heavy
    R: wrong: says G heavy, but coin 2 is heavy
    Not right: 0 of 3 found in time.

    """
}

test "a needless weighing is only held against a plan if it's over the limit" {
  text = "start: 1 v 2\nL: 1 v 2\nLL: 2 v 1"
  expect marked(two, 1, text) == """
    start: 1 v 2 splits 2 into 1/0/1
    L: 1 v 2 splits 1 into 1/0/0; over the limit
    LL: 2 v 1 splits 1 into 0/0/1; over the limit
    LLR: coin 1 is heavy
    R: coin 2 is heavy
    Not right: 1 of 2 found in time.

    """

  in_time = marked(two, each(3, Int.max_value()), text)
  expect not in_time.contains(";") and in_time.ends_with("\nRight: 2 of 2 found in time.\n")
}

test "a mistake names the result that takes most, and the first of them on a tie" {
  (weighing, remark) = each(
    ("1 2 3 4 5 v 6 7 8 9 10", "10/4/10; mistake: L takes 3 more, with 2 left"),
    ("1 v 2", "2/20/2; mistake: E takes 3 more, with 2 left"),
  )

  expect marked(dozen, 3, "start: {weighing}").lines()[0].ends_with(remark)
  expect not marked(dozen, 4, "start: {weighing}").contains("mistake")
}

test "once it's too late, a weighing that doesn't help is no mistake" {
  lines = marked(Puzzle { coins: 7, fault: :heavy }, 2, "start: 1 v 2\nE: 1 v 2")
  expect lines.starts_with(
    "start: 1 v 2 splits 7 into 1/5/1; mistake: E takes 2 more, with 1 left\n"
  )
  expect lines.contains("\nE: 1 v 2 splits 5 into 0/5/0\n")
}

test "a lone coin is found with no weighing" {
  expect marked(Puzzle { coins: 1, fault: :light }, 0, each("", "start: 1 light"))
    == "start: coin 1 is light\nRight: 1 of 1 found in time.\n"
}
