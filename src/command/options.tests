// The command line's defaults, and the options that it turns down.
import server/scenarios { run_command }
import ../main { with_tool, wrong_options }

test "by default there are six cases, of a dozen coins with an unknown fault" with scenarios {
  with_tool(() => {
    result = run_command("-o club --seed 1")
    expect result.exit_code == 0
    expect result == run_command("-o club --seed 1 --coins 12 --fault unknown --cases 6")
  })
}

test "a wrong command line exits with 2" with scenarios {
  (arguments, message) = each(
    ("", "--out is needed"),
    ("-o club --check plan.txt", "--out can't go with --check, which saves nothing"),
    ("-o club -c 0", "--coins must be 1 to 12"),
    ("-o club -c 13", "--coins must be 1 to 12"),
    ("-o big -c 13", "--coins must be 1 to 12"),
    ("-o club -w -1", "--weighings must be at least 0"),
    ("-o club -n -1", "--cases must be at least 0"),
    ("-o club -f odd", "--fault has to be one of heavy, light, unknown"),
  )

  with_tool(() => { expect run_command(arguments) == wrong_options(message) })
}
