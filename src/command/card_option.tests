// Marking an answer to a "Finish the job" card, with --card.
import server/scenarios { CommandResult, run_command, write_file }
import ../main { checked, with_tool, wrong_options }

fn lacks_options() -> CommandResult {
  wrong_options("--card needs --check, --coins, --fault, --cases and --seed")
}

test "a card's answer starts after its clues" with scenarios {
  plan = "start: 8 12 v 6 1\n"

  stdout = """
    start: 8 12 v 1 6 splits 3 into 1/1/1
    L: coin 6 is light
    E: coin 7 is light
    R: coin 8 is light
    Right: 3 of 3 found in time.

    """

  with_tool(() => {
    expect checked(plan, "--coins 12 --fault unknown --weighings 3 --cases 8 --seed 5 --card 7")
      == CommandResult { exit_code: 0, stdout }
  })
}

test "a card allows one weighing, however many the riddle does" with scenarios {
  with_tool(() => {
    result = checked("start: 8 v 1\nE: 6 v 7\n", "-c 12 -f unknown -w 5 -n 8 --seed 5 --card 7")
    expect result.exit_code == 4
    expect result.stdout == """
      start: 8 v 1 splits 3 into 0/2/1; mistake: E takes 1 more, with 0 left
      E: 6 v 7 splits 2 into 1/0/1; over the limit
      EL: coin 7 is light
      ER: coin 6 is light
      R: coin 8 is light
      Not right: 1 of 3 found in time.

      """
  })
}

test "a card with a good coin and a negative seed is marked from its own line" with scenarios {
  options = "--card 3 --coins 4 --fault unknown --good-coin --weighings 5 --cases 3 --seed -7"

  stdout = """
    start: 1 v G splits 2 into 0/2/0; mistake: E takes 1 more, with 0 left
    E: 4 v G splits 2 into 1/0/1; over the limit
    EL: coin 4 is heavy
    ER: coin 4 is light
    Not right: 0 of 2 found in time.

    """

  with_tool(() => {
    expect checked("start: 1 v G\nE: 4 v G\n", options) == CommandResult { exit_code: 4, stdout }
  })
}

test "any other card is a wrong option, with or without a file" with scenarios {
  number = each(3, 6, 9, 0, -1, Int.min_value())
  options = "--coins 12 --fault unknown --weighings 3 --cases 8 --seed 5 --card {number}"
  stderr = "false-coin: --card {number} isn't a \"Finish the job\" in this set. Give all of the card's \"Make again with\" options.\n"
  with_tool(() => {
    expect run_command("--check missing.txt {options}") == CommandResult { exit_code: 2, stderr }
    expect checked("start: 9 v 10\n", options) == CommandResult { exit_code: 2, stderr }
  })
}

test "--card without its other options is a wrong command line" with scenarios {
  arguments = each("-o club --seed 5 --card 5", "--check plan.txt --card 5", "--seed 5 --card 5")
  with_tool(() => { expect run_command(arguments) == lacks_options() })
}

test "an answer isn't marked against another set's card when an option is forgotten"
    with scenarios {
  stdout = """
    start: 7 v 8 splits 3 into 1/1/1
    L: coin 7 is heavy
    E: coin 1 is light
    R: coin 8 is heavy
    Right: 3 of 3 found in time.

    """

  with_tool(() => {
    expect checked("start: 7 v 8\n", "--card 6 -c 12 -f unknown -n 7 --seed 1")
      == CommandResult { exit_code: 0, stdout }
    expect checked("start: 7 v 8\n", "--card 6 --seed 1") == lacks_options()
    expect checked("start: 7 v 8\n", "--card 6 --coins 12 --fault unknown --seed 1")
      == lacks_options()
    expect checked("start: 4 v 5\n", "--card 6 --coins 9 --cases 6 --seed 1") == lacks_options()
  })
}

test "--card needs all five options, long or short, even where the default would do"
    with scenarios {
  typed = [
    each("", "--check plan.txt"),
    each("", "-c 12", "--coins 12"),
    each("", "-f unknown", "--fault unknown"),
    each("", "-n 6", "--cases 6"),
    each("", "--seed 1"),
  ].filter(part => not part.is_empty())

  command = "--card 6 {typed.join(" ")}"
  with_tool(() => {
    refusal = run_command("{command} -w 2")
    unread = run_command(command)
    write_file("plan.txt", "start: 2 v 4\n")
    results = [refusal, unread, run_command(command)]
    if typed.size == 5 {
      expect results.map(result => result.exit_code) == [1, 3, 0]
    } else {
      for result in results { expect result == lacks_options() }
    }
  })
}
