// Returns a set with just this case and no hints, so that a test can draw any case of a riddle.
pub fn set_of_one(riddle: Riddle, case: Case) -> CardSet {
  CardSet { riddle, cases: [case], has_hints: false }
}
