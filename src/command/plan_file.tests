// How --check reads a member's file, and which line it blames.
import server/scenarios { CommandResult, run_command, write_file }
import ../main { checked, with_tool }

test "a plan that can't be read exits with 3, unless the puzzle is refused first" with scenarios {
  with_tool(() => {
    result = run_command("--check missing.txt{each("", " -c 9 -f light")}")
    expect result.exit_code == 3 and result.stdout == "" and result.stderr.contains("missing.txt")

    for options in ["-w 2", "-c 4 -w 2", "-c 2"] {
      refusal = run_command("--check missing.txt {options}")
      expect refusal.exit_code == 1 and refusal == run_command("-o club {options}")
    }
  })
}

test "bytes that aren't UTF-8 only matter outside a comment" with scenarios {
  with_tool(() => {
    write_file("plan.txt", concat([
      "# Zo",
      [0xeb],
      each("\n", "\r", "\u{85}", "\u{2028}"),
      "start: 1 v 2\n",
    ]))
    expect run_command("--check plan.txt -c 3 -f heavy").exit_code == 0

    write_file("plan.txt", concat(["start: 1 v 2", [0xeb]]))
    result = run_command("--check plan.txt -c 3 -f heavy")
    expect result.exit_code == 2 and result.stderr.contains("line 1")
  })
}

test "a comment stops at any line end, and line numbers count them all" with scenarios {
  stdout = """
    start: 1 v 2 splits 3 into 1/1/1
    L: coin 2 is light
    E: coin 3 is light
    R: coin 1 is light
    Right: 3 of 3 found in time.

    """

  mixed = "# Ann\r\n# nine coins\u{2028}start: 1 2 3 v 4 5 6\r# left\u{b}L: 4 v 5\n# level\u{2029}E: 7 8 v 9\n"
  with_tool(() => {
    expect checked("# Ann\rstart: 1 v 2\r", "-c 3 -f light")
      == CommandResult { exit_code: 0, stdout }
    expect checked(mixed, "-c 9 -f light") == CommandResult {
      exit_code: 2,
      stderr: "false-coin: line 7: the pans have different numbers of coins.\n",
    }
  })
}

test "a bad line gives its number and its reason, and no report" with scenarios {
  with_tool(() => {
    expect checked("# Nine coins\nstart: 1 2 3 v 4 5 6\nL: 4 5 v 6\n", "-c 9 -f light")
      == CommandResult {
        exit_code: 2,
        stderr: "false-coin: line 3: the pans have different numbers of coins.\n",
      }
  })
}

test "a line that follows no weighing is reported before a later bad step" with scenarios {
  with_tool(() => {
    expect checked("start: 1 2 3 v 4 5 6\nLR: 4 light\nE: 7 v 10\n", "-c 9 -f light")
      == CommandResult {
        exit_code: 2,
        stderr: "false-coin: line 2: there's no weighing at L for it to follow.\n",
      }
  })
}

test "a line that lacks its place or its colon is blamed, and not one that follows it"
    with scenarios {
  with_tool(() => {
    expect checked("L: 2 light\n{each("start 1 v 2", "strat: 1 v 2")}\n", "-c 3 -f light")
      == CommandResult {
        exit_code: 2,
        stderr: "false-coin: line 2: it has to begin with a place and a colon, like \"start:\" or \"LE:\".\n",
      }
  })
}
