// The report on a member's plan. It's for the leader, so it may hold answers.
import ./attempt { letter, place_label }
import ./marking { Finding, Flaw, Marking }
import ./puzzle { Suspect, coin_label }
import ./wording { pan_list, truth }

pub fn text(marking: Marking) -> Text {
  var lines = ""
  for mark in marking.marks {
    lines.add("{place_label(mark.place)}: {describe(mark.finding)}\n")
  }

  verdict = if marking.is_right() { "Right" } else { "Not right" }
  lines.add("{verdict}: {marking.found_in_time} of {marking.possibilities} found in time.\n")
  lines
}

fn describe(finding: Finding) -> Text {
  match finding {
    :splits(weighing, counts, flaw) => {
      pans = "{pan_list(weighing, :left, " ")} v {pan_list(weighing, :right, " ")}"
      shares = counts.map(count => "{count}").join("/")
      "{pans} splits {counts.sum()} into {shares}{remark(flaw)}"
    }
    :found(culprit) => truth(culprit)
    :wrong(named, culprit) => "wrong: says {label(named)}, but {truth(culprit)}"
    :unfinished(suspects, takes) => {
      "unfinished: {suspects.map(suspect => label(suspect)).join(", ")}; takes {takes} more"
    }
  }
}

fn remark(flaw: Flaw?) -> Text {
  match flaw {
    none => ""
    some(:over_the_limit) => "; over the limit"
    some(:mistake(outcome, takes, left)) =>
      "; mistake: {letter(outcome)} takes {takes} more, with {left} left"
  }
}

fn label(suspect: Suspect) -> Text { "{coin_label(suspect.coin)} {suspect.weight.name}" }
