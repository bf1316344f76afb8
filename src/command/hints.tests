// What --hints prints on the cards.
import server/scenarios { CommandResult, read_file, run_command }
import ../main { checked, saved, with_tool }
import ./summaries { Cases, expect_made }

// Returns the first weighing's caption on a question card, and every hint that the card has.
fn hinted(file: Str) -> List<Text> {
  card = read_file(file) else panic("the card wasn't saved")
  var found = List<Text>()
  for element in card.split_text("</text>") {
    words = element.cut_last('>').1 else ""
    is_caption = words.ends_with(" pan sinks") or words == "pans are level"
    if words.starts_with("may be") or (is_caption and found.is_empty()) { found.push(words) }
  }

  found
}

test "with --hints, a case shows the suspects that its first weighing leaves" with scenarios {
  with_tool(() => {
    expect_made(
      "cards",
      typed: "--seed 1 --hints",
      line: "--coins 12 --fault unknown --weighings 3 --cases 6 --seed 1 --hints",
      Cases { round_up: 2, name: 2, finish: 2 },
    )

    expect hinted("cards/case-01.svg")
      == ["pans are level", "may be heavy: 9–12", "may be light: 9–12"]
    expect hinted("cards/case-02.svg")
      == ["left pan sinks", "may be heavy: 1–4", "may be light: 5–8"]

    expect_made(
      "cards",
      typed: "--seed 1",
      line: "--coins 12 --fault unknown --weighings 3 --cases 6 --seed 1",
      Cases { round_up: 2, name: 2, finish: 2 },
    )

    expect hinted("cards/case-02.svg") == ["left pan sinks"]
  })
}

test "with a known fault, a hint has one line" with scenarios {
  with_tool(() => {
    expect_made(
      "nine",
      typed: "--hints -c 9 -f light -n 1 --seed 1",
      line: "--coins 9 --fault light --weighings 2 --cases 1 --seed 1 --hints",
      Cases { name: 1 },
    )

    expect hinted("nine/case-01.svg") == ["pans are level", "may be light: 7–9"]

    expect_made(
      "again",
      typed: "--coins 12 --fault heavy --good-coin --weighings 4 --cases 3 --seed 2 --hints",
      line: "--coins 12 --fault heavy --good-coin --weighings 4 --cases 3 --seed 2 --hints",
      Cases { round_up: 1, name: 1, finish: 1 },
    )

    expect hinted("again/case-03.svg") == ["pans are level", "may be heavy: 9–12"]
  })
}

test "after only one weighing, just a \"Finish the job\" has a hint, since it would answer the others"
    with scenarios {
  with_tool(() => {
    expect run_command("-o club -c 5 -f heavy --seed 0 --hints").exit_code == 0
    expect saved("case-01-answer.svg").contains(">Coins 1, 2 may be heavy.<")
    expect hinted("club/case-01.svg") == ["left pan sinks"]
    expect saved("case-03-answer.svg").contains(">Coin 5 is heavy.<")
    expect hinted("club/case-03.svg") == ["pans are level"]
    expect saved("case-05.svg").contains(": Finish the job<")
    expect hinted("club/case-05.svg") == ["left pan sinks", "may be heavy: 1, 2"]
  })
}

test "a hint may give the coin, if its weight is still to be found" with scenarios {
  with_tool(() => {
    expect run_command("-o club -c 3 --seed 6 --hints").exit_code == 0
    expect saved("case-04.svg").contains(": Name the coin<")
    expect hinted("club/case-04.svg") == ["pans are level", "may be heavy: 3", "may be light: 3"]
  })
}

test "the line ends with --hints even if there are no cases" with scenarios {
  with_tool(() => {
    expect_made(
      "plain",
      typed: "-c 5 --hints -n 0 --seed 3",
      line: "--coins 5 --fault unknown --weighings 3 --cases 0 --seed 3 --hints",
      Cases {},
    )
  })
}

test "checking ignores --hints" with scenarios {
  options = "--card 6 --coins 12 --fault unknown --weighings 3 --cases 6 --seed 1"

  stdout = """
    start: 2 v 4 splits 3 into 1/1/1
    L: coin 4 is light
    E: coin 3 is light
    R: coin 2 is light
    Right: 3 of 3 found in time.

    """

  with_tool(() => {
    expect checked("start: 2 v 4\n", "{options} --hints") == CommandResult { exit_code: 0, stdout }
    expect checked("start: 2 v 4\n", options) == CommandResult { exit_code: 0, stdout }
    expect checked("start: 1 v 2\n", "-c 4 --hints") == checked("start: 1 v 2\n", "-c 4")
  })
}
