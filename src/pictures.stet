// Which pictures a set has, and the name that each is saved under.
import ./card_set { CardSet }
import ./cards
import ./folder { Picture }
import ./tree

pub fn draw(set: CardSet) -> List<Picture> {
  var drawn: List<Picture> = [
    Picture { name: folder.plan_name, svg: cards.plan_card(set) },
    Picture { name: folder.plan_answer_name, svg: tree.picture(set) },
  ]

  for number in 1..=set.cases.size {
    drawn.push(Picture { name: folder.case_name(number), svg: cards.case_card(set, number) })
    drawn.push(Picture {
      name: folder.case_answer_name(number),
      svg: cards.answer_card(set, number),
    })
  }

  drawn
}
