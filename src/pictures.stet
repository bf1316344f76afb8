// Which pictures a set has, and the name that each is saved under.
import ./card_set { CardSet }
import ./cards
import ./file_names { case_answer_name, case_name, plan_answer_name, plan_name }
import ./folder { Picture }
import ./tree

pub fn draw(set: CardSet) -> List<Picture> {
  var drawn: List<Picture> = [
    Picture { name: plan_name, svg: cards.plan_card(set) },
    Picture { name: plan_answer_name, svg: tree.picture(set) },
  ]

  for number in 1..=set.cases.size {
    drawn.push(Picture { name: case_name(number), svg: cards.case_card(set, number) })
    drawn.push(Picture { name: case_answer_name(number), svg: cards.answer_card(set, number) })
  }

  drawn
}
