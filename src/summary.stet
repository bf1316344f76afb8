// What's printed once a set is saved. It holds no answers, so that the club can watch the leader
// run the command.
import ./card_set { CardSet }
import ./deal { CaseCount }
import ./file_names { case_name, plan_name }
import ./wording

pub fn text(set: CardSet, cases_wanted: CaseCount, folder_name: Str) -> Text {
  var lines = """
    {wording.setting(set.riddle.puzzle)}
    {wording.plan_question(set.riddle)}

    Saved in {folder_name}, with seed {set.riddle.seed}:
      {plan_name}     Make a plan

    """

  for index, case in set.cases {
    lines.add("  {case_name(index + 1)}  {wording.case_title(case.task)}\n")
  }

  lines.add("Each card's answer is beside it, in NAME-answer.svg.\n")
  if set.cases.size < cases_wanted {
    lines.add("The plan ran out of detective cases after {set.cases.size}.\n")
  }

  lines.add("{wording.make_again(set)}\n")
  lines
}
