import ./riddle { Riddle }

fn tree_for(puzzle: Puzzle) -> Text {
  picture(CardSet(Riddle(puzzle, none, seed: 1), cases_wanted: 0, has_hints: false))
}

test "the dozen's tree has 13 weighings, and one leaf for each possibility" {
  tree = tree_for(Puzzle { coins: 12, fault: :unknown })
  expect tree.count("class=\"balance\"") == 13
  expect tree.count(">cannot happen<") == 3
  for coin in 1..=12 {
    expect tree.count(">Coin {coin} is heavy<") == 1 and tree.count(">Coin {coin} is light<") == 1
  }
}

test "one coin whose fault is known needs no weighing" {
  tree = tree_for(Puzzle { coins: 1, fault: :heavy })
  expect tree.contains(">Coin 1 is heavy<") and not tree.contains("class=\"balance\"")
}
