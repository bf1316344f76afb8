// Helpers that the tests share. They work from the spec's words, and not from the code's rules.
import ./balance { Outcome, Weighing }
import ./puzzle { Coin, Fault, Puzzle, Suspect }

pub fn weighing_of(left: [Coin], right: [Coin]) -> Weighing {
  var weighing = Weighing {}
  for coin in left { weighing.positions[coin] = :left }
  for coin in right { weighing.positions[coin] = :right }
  weighing
}

fn grams(pan: [Coin], culprit: Suspect) -> Int {
  pan.sum(coin => if coin != culprit.coin { 10 } else if culprit.weight == :heavy { 11 } else { 9 })
}

// Weighs the pans by adding up their coins.
pub fn weigh_in_grams(weighing: Weighing, culprit: Suspect) -> Outcome {
  left = grams(weighing.coins_on(:left), culprit)
  right = grams(weighing.coins_on(:right), culprit)
  if left > right { :left_sinks } else if left < right { :right_sinks } else { :level }
}

// Returns all 72 puzzles that the leader can choose.
pub fn every_puzzle() -> List<Puzzle> {
  var puzzles = List<Puzzle>()
  for coins in 1..=12 {
    for fault in Fault.all {
      for has_good_coin in [false, true] { puzzles.push(Puzzle { coins, fault, has_good_coin }) }
    }
  }

  puzzles
}

// An earlier version wrote these, with `--coins 2 --fault heavy --cases 1 --seed 5`.
pub const earlier_pictures = embed "samples/earlier/"
