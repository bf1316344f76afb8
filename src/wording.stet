// The sentences that the club reads, and the phrases that the leader's report shares with them.
import ./balance { Outcome, Position, Weighing }
import ./card_set { CardSet }
import ./detective { Case, Task }
import ./puzzle { Coin, Puzzle, Standing, Suspect, Weight, coin_label }
import ./riddle { Riddle }

// Says all that the club knows before the first weighing.
pub fn setting(puzzle: Puzzle) -> Text {
  coins = if puzzle.coins == 1 {
    "Coin 1 is false."
  } else {
    "These {puzzle.coins} coins look alike, but exactly one is false."
  }

  fault = match puzzle.fault {
    :heavy => "It is a little heavier than a true coin."
    :light => "It is a little lighter than a true coin."
    :unknown => "It is a little heavier or lighter than a true coin, and nobody knows which."
  }

  helper = if puzzle.has_good_coin {
    " You also have coin G, which is known to be good."
  } else {
    ""
  }

  "{coins} {fault}{helper}"
}

pub fn plan_question(riddle: Riddle) -> Text {
  "Make a plan that always finds the false coin{and_its_weight(riddle.puzzle)} in at most {weighings(riddle.allowed)}."
}

// Gives every option that the pictures depend on, as the leader would type it.
pub fn make_again(set: CardSet) -> Text {
  riddle = set.riddle
  puzzle = riddle.puzzle
  good_coin = if puzzle.has_good_coin { " --good-coin" } else { "" }
  hints = if set.has_hints { " --hints" } else { "" }
  "Make again with: --coins {puzzle.coins} --fault {puzzle.fault.name}{good_coin} --weighings {riddle.allowed} --cases {set.cases.size} --seed {riddle.seed}{hints}"
}

pub const plan_rules = "Put the same number of coins on each pan. You may choose each weighing after seeing the last one, so say what you would do if the left pan sinks, if the pans stay level, and if the right pan sinks."

pub table case_title(task: Task) -> Str {
  :list_suspects(_)        => "Round up the suspects"
  :name_coin(_)            => "Name the coin"
  :choose_last_weighing(_) => "Finish the job"
}

pub fn case_question(case: Case) -> Text {
  is_unknown = case.puzzle.fault == :unknown
  match case.task {
    :list_suspects(_) if is_unknown => "Which coins could still be false? For each one, say whether it could be heavy, light or either."
    :list_suspects(_) => "Which coins could still be false?"
    :name_coin(_) if is_unknown => "Which coin is false, and is it heavy or light?"
    :name_coin(_) => "Which coin is false?"
    :choose_last_weighing(_) => "Choose one more weighing that finds the false coin{and_its_weight(case.puzzle)} whatever the balance shows."
  }
}

pub table case_advice(task: Task) -> Str {
  :list_suspects(_) or :name_coin(_) => "Cross out the coins that you can clear."
  :choose_last_weighing(_)           => "Cross out the coins that you can clear. Then put the same number of coins on each pan."
}

pub fn case_answer(task: Task) -> Text {
  match task {
    :list_suspects(suspects) => {
      sentences = by_weight(suspects).map(((weight, coins)) => {
        "{if coins.size == 1 { "Coin" } else { "Coins" }} {coin_list(coins)} may be {weight.name}."
      })

      sentences.join(" ")
    }
    :name_coin(culprit) => "{verdict(culprit)}."
    :choose_last_weighing(last) =>
      "Weigh {pan_list(last, :left, ", ")} against {pan_list(last, :right, ", ")}."
  }
}

pub fn case_reason(case: Case) -> Text {
  match case.task {
    :list_suspects(suspects) => "That leaves {suspects.size} of the {possibilities(case.puzzle.suspects().size)}. The grey coins are cleared."
    :name_coin(_) => "No other possibility fits what the balance showed."
    :choose_last_weighing(last) => {
      suspects =
        case.suspects_after(case.clues.size).sorted_by(suspect => Int(last.outcome(suspect)))
      endings =
        suspects.map(suspect => "If the {outcome(last.outcome(suspect))}, {truth(suspect)}.")
      "{endings.join(" ")} Any other weighing that tells these apart is right too."
    }
  }
}

pub fn pan_list(weighing: Weighing, pan: Position, separator: Str) -> Text {
  weighing.coins_on(pan).map(coin => coin_label(coin)).join(separator)
}

fn and_its_weight(puzzle: Puzzle) -> Str {
  if puzzle.fault == :unknown { ", and tells whether it is heavy or light," } else { "" }
}

pub fn weighings(count: Int) -> Text { count.with_noun("weighing", "weighings") }

pub fn possibilities(count: Int) -> Text { count.with_noun("possibility", "possibilities") }

pub fn truth(culprit: Suspect) -> Text { "coin {culprit.coin} is {culprit.weight.name}" }

// Says the truth with a capital, to stand by itself.
pub fn verdict(culprit: Suspect) -> Text {
  words = truth(culprit)
  "{words[..1].upper_ascii()}{words[1..]}"
}

pub table outcome(shown: Outcome) -> Str {
  :left_sinks  => "left pan sinks"
  :level       => "pans are level"
  :right_sinks => "right pan sinks"
}

pub table standing(known: Standing) -> Str {
  :heavy_or_light => "may be heavy or light"
  :maybe_heavy    => "may be heavy"
  :maybe_light    => "may be light"
  :cleared        => "known to be good"
}

// Lists the suspects, with a line for the heavy ones and a line for the light ones.
pub fn suspect_lines(suspects: [Suspect]) -> List<Text> {
  by_weight(suspects).map(((weight, coins)) => "may be {weight.name}: {coin_list(coins)}")
}

fn by_weight(suspects: [Suspect]) -> List<(Weight, List<Coin>)> {
  var groups = List<(Weight, List<Coin>)>()
  for weight in Weight.all {
    coins = suspects.filter(suspect => suspect.weight == weight).map(suspect => suspect.coin)
    if not coins.is_empty() { groups.push((weight, coins)) }
  }

  groups
}

// Shortens a run of three or more coins, as in "1, 2, 5–8".
fn coin_list(coins: [Coin]) -> Text {
  var runs = List<(Coin, Coin)>()
  for coin in coins {
    if edit runs.last() is some(run) and run.1 + 1 == coin {
      run.1 = coin
    } else {
      runs.push((coin, coin))
    }
  }

  runs
    .map(((first, last)) => match last - first {
      0 => "{first}"
      1 => "{first}, {last}"
      else => "{first}–{last}"
    })
    .join(", ")
}

expect coin_list([1, 2, 5, 6, 7, 8, 12]) == "1, 2, 5–8, 12"

expect suspect_lines([Suspect { coin: 2, weight: :light }, Suspect { coin: 3, weight: :heavy }])
  == ["may be heavy: 3", "may be light: 2"]
