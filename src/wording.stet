// The sentences that the club reads.
import ./puzzle { Puzzle }
import ./riddle { Riddle }

// Says all that the club knows before the first weighing.
pub fn setting(puzzle: Puzzle) -> Text {
  coins = if puzzle.coins == 1 {
    "Coin 1 is false."
  } else {
    "These {puzzle.coins} coins look alike, but exactly one is false."
  }

  fault = match puzzle.fault {
    :heavy => "It is a little heavier than a true coin."
    :light => "It is a little lighter than a true coin."
    :unknown => "It is a little heavier or lighter than a true coin, and nobody knows which."
  }

  helper = if puzzle.has_good_coin {
    " You also have coin G, which is known to be good."
  } else {
    ""
  }

  "{coins} {fault}{helper}"
}

pub fn plan_question(riddle: Riddle) -> Text {
  "Make a plan that always finds the false coin{and_its_weight(riddle.puzzle)} in at most {weighings(riddle.allowed)}."
}

pub const plan_rules = "Put the same number of coins on each pan. You may choose each weighing after seeing the last one, so say what you would do if the left pan sinks, if the pans stay level, and if the right pan sinks."

fn and_its_weight(puzzle: Puzzle) -> Str {
  if puzzle.fault == :unknown { ", and tells whether it is heavy or light," } else { "" }
}

pub fn weighings(count: Int) -> Text { count.with_noun("weighing", "weighings") }
