// Marks a member's plan, by following every possibility through it.
import ./attempt { Attempt, Place }
import ./balance { Outcome, Weighing }
import ./puzzle { Puzzle, Suspect }
import ./riddle { WeighingCount }
import ./search { fewest_weighings }

part proofs/marking

// What a plan has to do: tell these suspects apart, in the allowed weighings.
pub data Job { puzzle: Puzzle, suspects: List<Suspect>, allowed: WeighingCount }

// There's a mark for each place that's reached, before those under its L, its E and its R.
pub data Marking { marks: List<Mark>, found_in_time: Size, possibilities: Size }

pub data Mark { place: Place, finding: Finding }

pub type Finding =
  | splits(Weighing, counts: List<Size>, flaw: Flaw?)
  | found(Suspect)
  | wrong(named: Suspect, culprit: Suspect)
  | unfinished(List<Suspect>, takes: Int)

pub type Flaw = over_the_limit | mistake(Outcome, takes: Int, left: Int)

// A place, the suspects that reach it, and the fewest weighings that would tell them apart.
data Branch { place: Place, suspects: List<Suspect>, takes: Int }

pub fn Marking.is_right(self) -> Bool { @found_in_time == @possibilities }

// Whether someone who stands at `place` with these suspects, and follows the plan, singles out
// `culprit` in the weighings that are left, and names nothing else, when `culprit` is the truth.
pub spec fn finds(
  attempt: Attempt,
  place: [Outcome],
  suspects: [Suspect],
  left: Int,
  culprit: Suspect,
) -> Bool {
  decreases left + 1

  if left < 0 { return false }
  match attempt.steps.get(place) {
    some(:weigh(weighing)) => {
      shown = weighing.outcome(culprit)
      rest = suspects.filter(suspect => weighing.outcome(suspect) == shown)
      finds(attempt, place + [shown], rest, left - 1, culprit)
    }
    some(:name(named)) => suspects == [culprit] and named == culprit
    none => suspects == [culprit]
  }
}

pub fn mark_plan(attempt: Attempt, job: Job) -> Marking {
  claim result.possibilities == job.suspects.size
  claim result.found_in_time == number_found(attempt, [], job.suspects, job.allowed)
  claim result.is_right()
    == every culprit in job.suspects { finds(attempt, [], job.suspects, job.allowed, culprit) }

  // A file can be as deep as it likes, so this doesn't recurse.
  start = Branch { place: [], suspects: job.suspects, takes: needed(job.puzzle, job.suspects) }
  var waiting: List<Branch> = [start], marks = List<Mark>()
  while waiting.pop() is some(branch) {
    invariant marks.count(mark => mark.is_found_within(job.allowed))
        + waiting.sum(each => each.still_to_find(attempt, job.allowed))
      == number_found(attempt, [], job.suspects, job.allowed)

    (finding, reached) = branch.judge(attempt, job)
    waiting.append(reached.reversed())
    marks.push(Mark { place: branch.place, finding })
  }

  found_in_time = marks.count(mark => mark.is_found_within(job.allowed))
  Marking { marks, found_in_time, possibilities: job.suspects.size }
}

fn Mark.is_found_within(self, allowed: WeighingCount) -> Bool {
  @finding is :found(_) and @place.size <= allowed
}

// Returns the finding here, and the branches directly below that some possibility reaches.
fn Branch.judge(self, attempt: Attempt, job: Job) -> (Finding, List<Branch>) {
  claim @still_to_find(attempt, job.allowed)
    == result.1.sum(each => each.still_to_find(attempt, job.allowed))
      + if result.0 is :found(_) and @place.size <= job.allowed { 1 } else { 0 }

  match attempt.steps.get(@place) {
    some(:weigh(weighing)) => {
      next = Outcome.all.map(outcome => @after(weighing, outcome, job.puzzle))

      // The three branches are the three shares of what's still to be found.
      prove next.sum(each => each.still_to_find(attempt, job.allowed))
          == @still_to_find(attempt, job.allowed) by {
        left = job.allowed - @place.size
        weighing_shares_finds(attempt, @place, @suspects, left, weighing)
        prove every i in 0..3 {
          next[i].still_to_find(attempt, job.allowed)
            == found_after(attempt, @place, @suspects, left, weighing, Outcome.all[i])
        }
      }

      counts: List<Size> = next.map(each => each.suspects.size)
      finding = Finding.splits(weighing, counts, flaw(self, next, job.allowed))
      (finding, next.filter(each => not each.suspects.is_empty()))
    }
    some(:name(named)) => (@ending(named), [])
    none => (@ending(none), [])
  }
}

fn Branch.after(self, weighing: Weighing, outcome: Outcome, puzzle: Puzzle) -> Branch {
  claim result.place == @place + [outcome]
  claim result.suspects == @suspects.filter(suspect => weighing.outcome(suspect) == outcome)

  suspects = weighing.narrow(@suspects, outcome)

  // A long run of weighings that reveal nothing shouldn't repeat the search.
  takes = if suspects.size == @suspects.size { @takes } else { needed(puzzle, suspects) }
  Branch { place: @place + [outcome], suspects, takes }
}

// Judges a place that has no weighing.
fn Branch.ending(self, named: Suspect?) -> Finding {
  [culprit] = @suspects else return :unfinished(@suspects, @takes)
  if named is some(other) and other != culprit { :wrong(other, culprit) } else { :found(culprit) }
}

// Judges the weighing at `branch`. `next` has the branch after each of its outcomes.
fn flaw(branch: Branch, next: [Branch], allowed: WeighingCount) -> Flaw? {
  if branch.place.size >= allowed { return Flaw.over_the_limit }

  left = allowed - branch.place.size - 1
  worst = next.find_max_by(each => each.takes) else panic("a weighing has outcomes")
  was_too_late = branch.takes > left + 1
  if was_too_late or next[worst].takes <= left { return none }
  Flaw.mistake(Outcome.all[worst], next[worst].takes, left)
}

fn needed(puzzle: Puzzle, suspects: [Suspect]) -> Int {
  fewest_weighings(puzzle, suspects) else panic("a puzzle that has no plan is refused")
}
