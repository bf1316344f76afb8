// Why the marks that say "found" add up to the possibilities that a plan really finds.
part of marking

pub spec fn number_found(
  attempt: Attempt,
  place: [Outcome],
  suspects: [Suspect],
  left: Int,
) -> Int {
  suspects.count(culprit => finds(attempt, place, suspects, left, culprit))
}

spec fn Branch.still_to_find(self, attempt: Attempt, allowed: Int) -> Int {
  number_found(attempt, @place, @suspects, allowed - @place.size)
}

spec fn found_after(
  attempt: Attempt,
  place: [Outcome],
  suspects: [Suspect],
  left: Int,
  weighing: Weighing,
  shown: Outcome,
) -> Int {
  number_found(
    attempt,
    place + [shown],
    suspects.filter(suspect => weighing.outcome(suspect) == shown),
    left - 1,
  )
}

// Each possibility that's found from a weighing is found under just one of its outcomes.
proof fn weighing_shares_finds(
  attempt: Attempt,
  place: [Outcome],
  suspects: [Suspect],
  left: Int,
  weighing: Weighing,
) {
  require attempt.steps.get(place) is some(:weigh(given)) and given == weighing
  claim number_found(attempt, place, suspects, left)
    == found_after(attempt, place, suspects, left, weighing, :left_sinks)
      + found_after(attempt, place, suspects, left, weighing, :level)
      + found_after(attempt, place, suspects, left, weighing, :right_sinks)
}

// Where someone who follows the plan from `place` stands after at most `left` more weighings.
pub spec fn place_reached(
  attempt: Attempt,
  place: [Outcome],
  left: Int,
  culprit: Suspect,
) -> [Outcome] {
  if left <= 0 { return place }
  some(:weigh(weighing)) = attempt.steps.get(place) else return place
  place_reached(attempt, place + [weighing.outcome(culprit)], left - 1, culprit)
}

// A member never gets credit for a guess, a false accusation or an unfinished job. When time is up,
// no other possibility has shown the same results, and the plan has nothing left to say but the
// truth.
pub proof fn no_credit_for_guessing(
  attempt: Attempt,
  place: [Outcome],
  suspects: [Suspect],
  left: Int,
  culprit: Suspect,
  other: Suspect,
) {
  require finds(attempt, place, suspects, left, culprit)

  spec end = place_reached(attempt, place, left, culprit)
  claim if attempt.steps.get(end) is some(step) { step == :name(culprit) }
  claim if suspects.has(other) and other != culprit {
    place_reached(attempt, place, left, other) != end
  }

  decreases left + 1

  if attempt.steps.get(place) is some(:weigh(weighing)) {
    shown = weighing.outcome(culprit)
    rest = suspects.filter(suspect => weighing.outcome(suspect) == shown)
    no_credit_for_guessing(attempt, place + [shown], rest, left - 1, culprit, other)
    results_are_kept(attempt, place + [shown], left - 1, culprit, place.size)
    results_are_kept(attempt, place + [weighing.outcome(other)], left - 1, other, place.size)
  }
}

proof fn results_are_kept(
  attempt: Attempt,
  place: [Outcome],
  left: Int,
  culprit: Suspect,
  at: Int,
) {
  require 0 <= at < place.size

  spec end = place_reached(attempt, place, left, culprit)
  claim at < end.size and end[at] == place[at]

  if left > 0 and attempt.steps.get(place) is some(:weigh(weighing)) {
    results_are_kept(attempt, place + [weighing.outcome(culprit)], left - 1, culprit, at)
  }
}
