// A set of cards: all that its pictures and its "Make again with" line depend on.
import ./deal { CaseCount, choose_cases }
import ./detective { Case }
import ./riddle { Riddle }

// Only this module can make a CardSet, so its cases are always those dealt from its own riddle.
pub type CardSet {
  pub readonly riddle: Riddle,
  pub readonly cases: List<Case>,
  pub readonly has_hints: Bool,
}

// The set has fewer than `cases_wanted` if the riddle's plan runs out of them.
pub fn CardSet.new(take riddle: Riddle, cases_wanted: CaseCount, has_hints: Bool) -> CardSet {
  claim result.riddle == riddle and result.has_hints == has_hints
  claim any choose_cases(dealt_from, count) returned dealt {
    dealt_from == riddle and count == cases_wanted and dealt == result.cases
  }

  cases = choose_cases(riddle, cases_wanted)
  CardSet { riddle, cases, has_hints }
}
