// Making a riddle and its cases, or refusing to.
import server/scenarios { CommandResult, read_file, run_command }
import ../main { saved, with_tool }

test "the riddle is printed, and its cards and answers are saved" with scenarios {
  with_tool(() => {
    expect run_command("-o club --coins 9 --fault light --good-coin --cases 3 --seed 7")
      == CommandResult {
        stdout: """
          These 9 coins look alike, but exactly one is false. It is a little lighter than a true coin. You also have coin G, which is known to be good.
          Make a plan that always finds the false coin in at most 2 weighings.

          Saved in club, with seed 7:
            plan.svg     Make a plan
            case-01.svg  Round up the suspects
            case-02.svg  Name the coin
            case-03.svg  Finish the job
          Each card's answer is beside it, in NAME-answer.svg.
          Make again with: --coins 9 --fault light --good-coin --weighings 2 --cases 3 --seed 7

          """,
      }

    expect saved("plan.svg").count("class=\"coin\"") == 10
    expect saved("plan-answer.svg").count(" is light<") == 9
    expect saved("case-02.svg").contains(">Which coin is false?<")
    expect saved("case-02-answer.svg").contains(" is light.<")
  })
}

test "the card allows what the leader allowed, and the tree is still a shortest plan"
    with scenarios {
  allowed = each(3, 4, 100)
  with_tool(() => {
    expect run_command("-o club -n 0 -w {allowed}").stdout
      .contains(" at most {allowed} weighings.\n")
    expect saved("plan.svg").contains(" at most {allowed} weighings.<")
    expect saved("plan-answer.svg").contains(">Answer: a plan with 3 weighings<")
  })
}

test "a small plan says that it ran out of cases" with scenarios {
  with_tool(() => {
    expect run_command("-o club -c 3 -f heavy").stdout.contains(
      "ran out of detective cases after 3.\nMake again with: --coins 3 --fault heavy --weighings 1 --cases 3 --seed "
    )
    expect read_file("club/case-04.svg") is none
  })
}

test "a large plan gives as many cases as were asked for" with scenarios {
  with_tool(() => {
    printed = run_command("-o club -n 24 --seed 1").stdout
    expect printed.count("  case-") == 24 and not printed.contains("ran out")
    expect saved("case-24-answer.svg").contains(">Answer to case 24 of 24<")
  })
}

test "headings give the number of cases that were made" with scenarios {
  with_tool(() => {
    expect run_command("-o club --seed 5 --cases 8").exit_code == 0
    expect saved("case-03.svg").contains(">Case 3 of 8: Round up the suspects<")
    expect saved("case-03-answer.svg").contains(">Answer to case 3 of 8<")

    expect run_command("-o club -c 5 -f heavy --seed 0 --cases 8").exit_code == 0
    expect saved("case-03.svg").contains(">Case 3 of 5: Name the coin<")
    expect saved("case-03-answer.svg").contains(">Answer to case 3 of 5<")
  })
}

fn refused(reason: Str) -> CommandResult {
  CommandResult { exit_code: 1, stderr: "false-coin: {reason}\n" }
}

test "too few weighings give a reason, and no riddle or line to make it again" with scenarios {
  with_tool(() => {
    expect run_command("-o club -w 2") == refused(
      "2 weighings can't be enough: that gives at most 9 outcomes for 24 possibilities. It takes 3."
    )

    for options in [
      "-o club -c 4 -w 2",
      "-o four -c 4 -w 2 --seed 1",
      "-o four -c 4 -w 2 --hints",
    ] {
      expect run_command(options) == refused(
        "2 weighings can't be enough: no first weighing splits the 8 possibilities evenly enough. It takes 3."
      )
    }

    for options in ["-o club -c 2", "-o two -c 2 -w 9"] {
      expect run_command(options) == refused(
        "no number of weighings can be enough: with fewer than 3 coins, telling heavy from light takes a known good coin."
      )
    }

    expect read_file("club/plan.svg") is none
  })
}

test "a good coin makes two weighings enough for four coins" with scenarios {
  with_tool(() => { expect run_command("-o club -c 4 -w 2 -g").exit_code == 0 })
}
