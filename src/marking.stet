// Marks a member's plan, by following every possibility through it.
import ./attempt { Attempt, Results }
import ./balance { Outcome, Weighing }
import ./puzzle { Puzzle, Suspect }
import ./riddle { WeighingCount }
import ./search { fewest_weighings }

// What a plan has to do: tell these suspects apart, in the allowed weighings.
pub data Job { puzzle: Puzzle, suspects: List<Suspect>, allowed: WeighingCount }

// There's a mark for each place that's reached, before those under its L, its E and its R.
pub data Marking { marks: List<Mark>, found_in_time: Size, possibilities: Size }

pub data Mark { place: Results, finding: Finding }

pub type Finding =
  | splits(Weighing, counts: List<Size>, flaw: Flaw?)
  | found(Suspect)
  | wrong(named: Suspect, culprit: Suspect)
  | unfinished(List<Suspect>, takes: Int)

pub type Flaw = over_the_limit | mistake(Outcome, takes: Int, left: Int)

// A place, the suspects that reach it, and the fewest weighings that would tell them apart.
data Branch { place: Results, suspects: List<Suspect>, takes: Int }

pub fn Marking.is_right(self) -> Bool { @found_in_time == @possibilities }

pub fn mark_plan(attempt: Attempt, job: Job) -> Marking {
  // A file can be as deep as it likes, so this doesn't recurse.
  start = Branch { place: [], suspects: job.suspects, takes: needed(job.puzzle, job.suspects) }
  var waiting: List<Branch> = [start], marks = List<Mark>()
  while waiting.pop() is some(branch) {
    finding: Finding = match attempt.steps.get(branch.place) {
      some(:weigh(weighing)) => {
        next = Outcome.all.map(outcome => branch.after(weighing, outcome, job.puzzle))
        waiting.append(next.filter(each => not each.suspects.is_empty()).reversed())
        :splits(weighing, next.map(each => each.suspects.size), flaw(branch, next, job.allowed))
      }
      some(:name(named)) => branch.ending(named)
      none => branch.ending(none)
    }

    marks.push(Mark { place: branch.place, finding })
  }

  found_in_time = marks.count(mark => mark.finding is :found(_) and mark.place.size <= job.allowed)
  Marking { marks, found_in_time, possibilities: job.suspects.size }
}

fn Branch.after(self, weighing: Weighing, outcome: Outcome, puzzle: Puzzle) -> Branch {
  suspects = weighing.narrow(@suspects, outcome)

  // A long run of weighings that reveal nothing shouldn't repeat the search.
  takes = if suspects.size == @suspects.size { @takes } else { needed(puzzle, suspects) }
  Branch { place: @place + [outcome], suspects, takes }
}

// Judges a place that has no weighing.
fn Branch.ending(self, named: Suspect?) -> Finding {
  [culprit] = @suspects else return :unfinished(@suspects, @takes)
  if named is some(other) and other != culprit { :wrong(other, culprit) } else { :found(culprit) }
}

// Judges the weighing at `branch`. `next` has the branch after each of its outcomes.
fn flaw(branch: Branch, next: [Branch], allowed: WeighingCount) -> Flaw? {
  if branch.place.size >= allowed { return Flaw.over_the_limit }

  left = allowed - branch.place.size - 1
  worst = next.find_max_by(each => each.takes) else panic("a weighing has outcomes")
  was_too_late = branch.takes > left + 1
  if was_too_late or next[worst].takes <= left { return none }
  Flaw.mistake(Outcome.all[worst], next[worst].takes, left)
}

fn needed(puzzle: Puzzle, suspects: [Suspect]) -> Int {
  fewest_weighings(puzzle, suspects) else panic("a puzzle that has no plan is refused")
}
