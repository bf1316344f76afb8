// The sentences that the club reads.
import ./balance { Outcome }
import ./puzzle { Coin, Puzzle, Suspect, Weight }
import ./riddle { Riddle }
import ./search { Standing }

// Says all that the club knows before the first weighing.
pub fn setting(puzzle: Puzzle) -> Text {
  coins = if puzzle.coins == 1 {
    "Coin 1 is false."
  } else {
    "These {puzzle.coins} coins look alike, but exactly one is false."
  }

  fault = match puzzle.fault {
    :heavy => "It is a little heavier than a true coin."
    :light => "It is a little lighter than a true coin."
    :unknown => "It is a little heavier or lighter than a true coin, and nobody knows which."
  }

  helper = if puzzle.has_good_coin {
    " You also have coin G, which is known to be good."
  } else {
    ""
  }

  "{coins} {fault}{helper}"
}

pub fn plan_question(riddle: Riddle) -> Text {
  "Make a plan that always finds the false coin{and_its_weight(riddle.puzzle)} in at most {weighings(riddle.allowed)}."
}

pub const plan_rules = "Put the same number of coins on each pan. You may choose each weighing after seeing the last one, so say what you would do if the left pan sinks, if the pans stay level, and if the right pan sinks."

fn and_its_weight(puzzle: Puzzle) -> Str {
  if puzzle.fault == :unknown { ", and tells whether it is heavy or light," } else { "" }
}

pub fn weighings(count: Int) -> Text { count.with_noun("weighing", "weighings") }

pub fn possibilities(count: Int) -> Text { count.with_noun("possibility", "possibilities") }

pub fn verdict(culprit: Suspect) -> Text { "Coin {culprit.coin} is {culprit.weight.name}" }

pub table outcome(shown: Outcome) -> Str {
  :left_sinks  => "left pan sinks"
  :level       => "pans are level"
  :right_sinks => "right pan sinks"
}

pub table standing(known: Standing) -> Str {
  :heavy_or_light => "may be heavy or light"
  :maybe_heavy    => "may be heavy"
  :maybe_light    => "may be light"
  :cleared        => "known to be good"
}

// Lists the suspects, with a line for the heavy ones and a line for the light ones.
pub fn suspect_lines(suspects: [Suspect]) -> List<Text> {
  var lines = List<Text>()
  for weight in Weight.all {
    coins = suspects.filter(suspect => suspect.weight == weight).map(suspect => suspect.coin)
    if not coins.is_empty() { lines.push("may be {weight.name}: {coin_list(coins)}") }
  }

  lines
}

// Shortens a run of three or more coins, as in "1, 2, 5–8".
fn coin_list(coins: [Coin]) -> Text {
  var runs = List<(Coin, Coin)>()
  for coin in coins {
    if edit runs.last() is some(run) and run.1 + 1 == coin {
      run.1 = coin
    } else {
      runs.push((coin, coin))
    }
  }

  runs
    .map(((first, last)) => match last - first {
      0 => "{first}"
      1 => "{first}, {last}"
      else => "{first}–{last}"
    })
    .join(", ")
}

expect coin_list([1, 2, 5, 6, 7, 8, 12]) == "1, 2, 5–8, 12"

expect suspect_lines([Suspect { coin: 2, weight: :light }, Suspect { coin: 3, weight: :heavy }])
  == ["may be heavy: 3", "may be light: 2"]
