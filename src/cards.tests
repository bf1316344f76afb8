import ./card_set { set_of_one }
import ./detective { all_cases }
import ./puzzle { Puzzle }
import ./riddle { Riddle }

fn dozen() -> Riddle { Riddle(Puzzle { coins: 12, fault: :unknown }, none, seed: 1) }

test "a question card shows its clues, and nothing that's deduced from them" {
  riddle = dozen()
  for case in all_cases(riddle) {
    picture = case_card(set_of_one(riddle, case), number: 1)
    on_pans = case.clues.sum(clue => 2 * clue.weighing.count_on(:left))
    expect picture.count("class=\"coin\"") == on_pans + 12
    expect picture.count(drawing.fill_of(:heavy_or_light)) == on_pans + 12
    expect not picture.contains("may be") and not picture.contains("Coin 1")
  }
}

test "an answer card gives the answer, and the suspects that each weighing leaves" {
  riddle = dozen()
  case = all_cases(riddle)
      .first_where(each => each.task == :name_coin(Suspect { coin: 8, weight: :light }))
    else panic("every possibility has a case")
  picture = answer_card(set_of_one(riddle, case), number: 1)
  for line in ["Coin 8 is light.", "may be heavy: 1–4", "may be light: 5–8", "may be light: 8"] {
    expect picture.contains(">{line}<")
  }
}
