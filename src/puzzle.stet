// The puzzle that the leader chooses, and the possibilities that it leaves open.

pub const max_coins = 12

pub type CoinCount = Int where 1 <= it <= max_coins

// The coins under suspicion are numbered from 1, and the known good coin is 0.
pub type Coin = Int where 0 <= it <= max_coins
pub const good_coin: Coin = 0

pub fn coin_label(number: Coin) -> Text {
  if number == good_coin { "G" } else { "{number}" }
}

// What the club is told about the false coin.
pub type Fault = heavy | light | unknown

pub type Weight = heavy | light

// One possibility, such as "coin 3 is the false one, and it's light".
pub data Suspect { coin: Coin, weight: Weight }

// What's known about one coin so far.
pub type Standing = heavy_or_light | maybe_heavy | maybe_light | cleared

pub fn standing(coin: Coin, suspects: [Suspect]) -> Standing {
  may_be_heavy = suspects.has(Suspect { coin, weight: :heavy })
  may_be_light = suspects.has(Suspect { coin, weight: :light })
  match (may_be_heavy, may_be_light) {
    (true, true) => :heavy_or_light
    (true, false) => :maybe_heavy
    (false, true) => :maybe_light
    (false, false) => :cleared
  }
}

pub data Puzzle { coins: CoinCount, fault: Fault, has_good_coin: Bool = false }

pub spec fn Puzzle.allows(self, suspect: Suspect) -> Bool {
  1 <= suspect.coin <= @coins and match @fault {
    :heavy => suspect.weight == :heavy
    :light => suspect.weight == :light
    :unknown => true
  }
}

// Returns every possibility, in the order of the coins.
pub fn Puzzle.suspects(self) -> List<Suspect> {
  claim every suspect: Suspect { result.has(suspect) == @allows(suspect) }
  claim every suspect: Suspect { result.count_of(suspect) <= 1 }

  var suspects = List<Suspect>()
  for coin in 1..@coins + 1 {
    invariant every suspect: Suspect {
      suspects.has(suspect) == (@allows(suspect) and suspect.coin < coin)
    }

    if @fault != :light { suspects.push(Suspect { coin, weight: :heavy }) }
    if @fault != :heavy { suspects.push(Suspect { coin, weight: :light }) }
  }

  suspects
}

// Returns the coins that may go on the balance, with the good coin last.
pub fn Puzzle.coins_at_hand(self) -> List<Coin> {
  var coins = List<Coin>()
  for coin in 1..=@coins { coins.push(coin) }
  if @has_good_coin { coins.push(good_coin) }
  coins
}

expect Puzzle { coins: 12, fault: :unknown }.suspects().size == 24

expect Puzzle { coins: 2, fault: :light, has_good_coin: true }.suspects()
  == [Suspect { coin: 1, weight: :light }, Suspect { coin: 2, weight: :light }]

expect Puzzle { coins: 2, fault: :light }.coins_at_hand() == [1, 2]
expect Puzzle { coins: 2, fault: :light, has_good_coin: true }.coins_at_hand() == [1, 2, good_coin]
