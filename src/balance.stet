// The two-pan balance: what may go on it, and what it shows.
import ./puzzle { Coin, Puzzle, Suspect, good_coin, max_coins }

// Where a coin lies during a weighing.
pub type Position = left | right | aside

// Each coin has one position, so no coin can be weighed twice at once.
pub data Weighing { positions: [Position; max_coins + 1] = [:aside; max_coins + 1] }

pub type Outcome = left_sinks | level | right_sinks

// Returns the coins that lie in `position`, with the good coin last.
pub fn Weighing.coins_on(self, position: Position) -> List<Coin> {
  claim every coin: Coin { result.has(coin) == (@positions[coin] == position) }
  claim result.size == @positions.count_of(position)

  var coins = List<Coin>()
  for coin in 1..max_coins + 1 {
    invariant every other: Coin {
      coins.has(other) == (1 <= other < coin and @positions[other] == position)
    }

    invariant coins.size == @positions[1..coin].count_of(position)

    if @positions[coin] == position { coins.push(coin) }
  }

  if @positions[good_coin] == position { coins.push(good_coin) }
  coins
}

pub fn Weighing.count_on(self, position: Position) -> Size {
  @positions.count(each => each == position)
}

// The rule for a weighing: the pans hold equally many coins, and the club has each of them.
pub spec fn is_legal(weighing: Weighing, puzzle: Puzzle) -> Bool {
  opaque

  weighing.positions.count_of(:left) == weighing.positions.count_of(:right)
    and weighing.positions.has(:left)
    and (puzzle.has_good_coin or weighing.positions[good_coin] == :aside)
    and every coin in puzzle.coins + 1..max_coins + 1 { weighing.positions[coin] == :aside }
}

pub fn Weighing.suits(self, puzzle: Puzzle) -> Bool {
  claim result == is_legal(self, puzzle)

  @count_on(:left) == @count_on(:right)
    and @count_on(:left) > 0
    and (puzzle.has_good_coin or @positions[good_coin] == :aside)
    and @positions[puzzle.coins + 1..].all(position => position == :aside)
}

// Returns what the balance shows if `culprit` is the truth, and the pans hold equally many coins.
pub fn Weighing.outcome(self, culprit: Suspect) -> Outcome {
  match (@positions[culprit.coin], culprit.weight) {
    (:left, :heavy) | (:right, :light) => :left_sinks
    (:left, :light) | (:right, :heavy) => :right_sinks
    (:aside, _) => :level
  }
}

// Returns the suspects that would make the balance show `outcome`.
pub fn Weighing.narrow(self, suspects: [Suspect], outcome: Outcome) -> List<Suspect> {
  claim every suspect: Suspect {
    result.has(suspect) == (suspects.has(suspect) and @outcome(suspect) == outcome)
  }

  suspects.filter(suspect => @outcome(suspect) == outcome)
}

// The weight on a pan, if a true coin weighs 10 g and the false one is off by `error` grams.
spec fn grams_on(weighing: Weighing, pan: Position, culprit: Suspect, error: Int) -> Int {
  excess = if culprit.weight == :heavy { error } else { -error }
  10 * weighing.positions.count_of(pan)
    + if weighing.positions[culprit.coin] == pan { excess } else { 0 }
}

// On a legal weighing, `outcome` agrees with a real balance, where the heavier pan sinks.
pub proof fn heavier_pan_sinks(weighing: Weighing, puzzle: Puzzle, culprit: Suspect, error: Int) {
  require is_legal(weighing, puzzle), error > 0

  spec left = grams_on(weighing, :left, culprit, error)
  spec right = grams_on(weighing, :right, culprit, error)
  claim (weighing.outcome(culprit) == :left_sinks) == (left > right)
  claim (weighing.outcome(culprit) == :right_sinks) == (left < right)
}

// Spells out `is_legal` for up to four coins and no good one.
pub proof fn few_coins_on_pans(weighing: Weighing, puzzle: Puzzle) {
  require is_legal(weighing, puzzle), puzzle.coins <= 4, not puzzle.has_good_coin

  spec positions = [
    weighing.positions[1],
    weighing.positions[2],
    weighing.positions[3],
    weighing.positions[4],
  ]
  claim positions.count_of(:left) == positions.count_of(:right) and positions.has(:left)
  claim every coin in puzzle.coins + 1..5 { weighing.positions[coin] == :aside }
}
