// These tests run the real main on a simulated machine.
import crc
import server/scenarios { CommandResult, read_file, run_command, write_file }
import ./command/summaries { Cases, expect_made }
import ./helpers { every_puzzle }

pub fn with_tool(scene: fn()) { scenarios.run(main, autostart: false, scene) }

pub fn saved(name: Str) -> Text { read_file("club/{name}") else panic("{name} wasn't saved") }

// Marks a plan, which must leave its file as it was.
pub fn checked(plan: Str, options: Str) -> CommandResult {
  write_file("plan.txt", plan)
  result = run_command("--check plan.txt {options}")
  expect read_file("plan.txt") == plan
  result
}

pub fn wrong_options(message: Str) -> CommandResult {
  CommandResult { exit_code: 2, stderr: "false-coin: {message} (see --help)\n" }
}

fn refused(reason: Str) -> CommandResult {
  CommandResult { exit_code: 1, stderr: "false-coin: {reason}\n" }
}

test "the riddle is printed, and its cards and answers are saved" with scenarios {
  with_tool(() => {
    expect run_command("-o club --coins 9 --fault light --good-coin --cases 3 --seed 7")
      == CommandResult {
        stdout: """
          These 9 coins look alike, but exactly one is false. It is a little lighter than a true coin. You also have coin G, which is known to be good.
          Make a plan that always finds the false coin in at most 2 weighings.

          Saved in club, with seed 7:
            plan.svg     Make a plan
            case-01.svg  Round up the suspects
            case-02.svg  Name the coin
            case-03.svg  Finish the job
          Each card's answer is beside it, in NAME-answer.svg.
          Make again with: --coins 9 --fault light --good-coin --weighings 2 --cases 3 --seed 7

          """,
      }

    expect saved("plan.svg").count("class=\"coin\"") == 10
    expect saved("plan-answer.svg").count(" is light<") == 9
    expect saved("case-02.svg").contains(">Which coin is false?<")
    expect saved("case-02-answer.svg").contains(" is light.<")
  })
}

test "a small plan says that it ran out of cases" with scenarios {
  with_tool(() => {
    expect run_command("-o club -c 3 -f heavy").stdout.contains(
      "ran out of detective cases after 3.\nMake again with: --coins 3 --fault heavy --weighings 1 --cases 3 --seed "
    )
    expect read_file("club/case-04.svg") is none
  })
}

test "a large plan gives as many cases as were asked for" with scenarios {
  with_tool(() => {
    printed = run_command("-o club -n 24 --seed 1").stdout
    expect printed.count("  case-") == 24 and not printed.contains("ran out")
    expect saved("case-24-answer.svg").contains(">Answer to case 24 of 24<")
  })
}

test "headings give the number of cases that were made" with scenarios {
  with_tool(() => {
    expect run_command("-o club --seed 5 --cases 8").exit_code == 0
    expect saved("case-03.svg").contains(">Case 3 of 8: Round up the suspects<")
    expect saved("case-03-answer.svg").contains(">Answer to case 3 of 8<")

    expect run_command("-o club -c 5 -f heavy --seed 0 --cases 8").exit_code == 0
    expect saved("case-03.svg").contains(">Case 3 of 5: Name the coin<")
    expect saved("case-03-answer.svg").contains(">Answer to case 3 of 5<")
  })
}

test "too few weighings give a reason, and no riddle" with scenarios {
  with_tool(() => {
    expect run_command("-o club -w 2") == refused(
      "2 weighings can't be enough: that gives at most 9 outcomes for 24 possibilities. It takes 3."
    )
    expect run_command("-o club -c 4 -w 2") == refused(
      "2 weighings can't be enough: no first weighing splits the 8 possibilities evenly enough. It takes 3."
    )
    for options in ["-o club -c 2", "-o two -c 2 -w 9"] {
      expect run_command(options) == refused(
        "no number of weighings can be enough: with fewer than 3 coins, telling heavy from light takes a known good coin."
      )
    }

    expect read_file("club/plan.svg") is none
  })
}

test "a good coin makes two weighings enough for four coins" with scenarios {
  with_tool(() => { expect run_command("-o club -c 4 -w 2 -g").exit_code == 0 })
}

test "the card allows what the leader allowed, and the tree is still a shortest plan"
    with scenarios {
  allowed = each(3, 4, 100)
  with_tool(() => {
    expect run_command("-o club -n 0 -w {allowed}").stdout
      .contains(" at most {allowed} weighings.\n")
    expect saved("plan.svg").contains(" at most {allowed} weighings.<")
    expect saved("plan-answer.svg").contains(">Answer: a plan with 3 weighings<")
  })
}

// Returns the options that a picture says to type.
fn options_on(picture: Str) -> Text {
  after = picture.cut_text(">Make again with: ").1 else panic("it doesn't say how to make it again")
  after.cut('<').0
}

pub fn seed_on(card: Str) -> Text {
  options_on(card).cut_text(" --seed ").1 else panic("every card has a seed")
}

test "each run picks a fresh seed, and the one on the cards repeats them" with scenarios {
  names = ["plan.svg", "plan-answer.svg", "case-01.svg", "case-01-answer.svg"]
  with_tool(() => {
    first = run_command("-o club -n 1")
    cards = names.map(name => saved(name))
    seed = seed_on(saved("case-01.svg"))

    expect run_command("-o club -n 1").exit_code == 0
    expect seed_on(saved("case-01.svg")) != seed

    expect run_command("-o club -n 1 --seed {seed}") == first
    expect names.map(name => saved(name)) == cards
  })
}

test "a printed card says how to get its own answer back" with scenarios {
  with_tool(() => {
    expect run_command("--out club --seed 5 --cases 8").exit_code == 0
    printed = saved("case-03.svg")
    expect run_command("--out club --seed 6").exit_code == 0

    expect run_command("--out club {options_on(printed)}").exit_code == 0
    expect saved("case-03.svg") == printed
    expect saved("case-03-answer.svg").contains(">Coins 10, 11 may be heavy. Coin 9 may be light.<")
  })
}

// Returns the pictures in a folder, by name. No plan gives more than 78 cases.
pub fn pictures_in(club: Str) -> Map<Text, Text> {
  var names: List<Text> = [folder.plan_name, folder.plan_answer_name], found = Map<Text, Text>()
  for number in 1..=78 {
    names.extend([folder.case_name(number), folder.case_answer_name(number)])
  }

  for name in names {
    if read_file("{club}/{name}") is some(picture) { found[name] = picture }
  }

  found
}

fn option(name: Str, value: Int?) -> Text { value.map(number => " {name} {number}") else "" }

fn options_for(puzzle: Puzzle) -> Text {
  "-c {puzzle.coins} -f {puzzle.fault.name}{if puzzle.has_good_coin { " -g" } else { "" }}"
}

const print_style = `<style>@media print { svg:root { width: 100%; height: 100% } }</style>`

// The checksum comes from the last version that had no hints. Since then, a tree has gained one
// line, which does nothing on screen.
test "without hints, every puzzle's pictures and summary are as they were" with scenarios {
  set_time_limit(120s)
  with_tool(() => {
    var checksum: u32 = 0
    for seed, puzzle in every_puzzle() {
      checksum =
        crc.crc32(checksum, run_command("-o {seed} {options_for(puzzle)} --seed {seed}").stdout)
      for name, picture in pictures_in("{seed}") {
        on_screen = if name == "plan-answer.svg" {
          picture.replace("{print_style}\n", "")
        } else {
          picture
        }

        checksum = crc.crc32(checksum, name + on_screen)
      }
    }

    expect checksum == 2585491422
  })
}

test "whatever was typed, every picture has the summary's last line, which makes them all again" (
  puzzle: Puzzle,
  weighings: WeighingCount?,
  cases: CaseCount?,
  seed: Int?,
  has_hints: Bool,
) with scenarios {
  set_time_limit(120s)
  var typed = options_for(puzzle)
  typed.add(option("-w", weighings) + option("-n", cases) + option("--seed", seed))
  if has_hints { typed.add(" --hints") }
  with_tool(() => {
    first = run_command("-o club {typed}")
    if first.exit_code == 1 {
      expect first.stdout == "" and not first.stderr.contains("Make again")
      return
    }

    made = pictures_in("club")
    options = options_on(saved("plan.svg"))
    expect made.all((_, picture) => options_on(picture) == options)
    expect first.stdout.ends_with("\nMake again with: {options}\n")

    expect run_command("-o again {options}").exit_code == 0
    expect pictures_in("again") == made
  })
}

test "the line has all five options, and tells eight cases from the default six" with scenarios {
  with_tool(() => {
    expect_made(
      "cards",
      typed: "--seed 5 --cases 8",
      line: "--coins 12 --fault unknown --weighings 3 --cases 8 --seed 5",
      Cases { round_up: 3, name: 3, finish: 2 },
    )

    expect_made(
      "cards",
      typed: "--seed 5",
      line: "--coins 12 --fault unknown --weighings 3 --cases 6 --seed 5",
      Cases { round_up: 2, name: 2, finish: 2 },
    )
  })
}

test "when the cases run out, the line gives the number that were made" with scenarios {
  with_tool(() => {
    expect_made(
      "five",
      typed: "-c 5 -f heavy --seed 0",
      line: "--coins 5 --fault heavy --weighings 2 --cases 5 --seed 0",
      Cases { round_up: 2, name: 1, finish: 2, has_run_out: true },
    )

    expect_made(
      "again",
      typed: "--coins 5 --fault heavy --weighings 2 --cases 5 --seed 0",
      line: "--coins 5 --fault heavy --weighings 2 --cases 5 --seed 0",
      Cases { round_up: 2, name: 1, finish: 2 },
    )

    expect pictures_in("again") == pictures_in("five")
  })
}

test "the line has the good coin, the weighings that are allowed and a negative seed"
    with scenarios {
  with_tool(() => {
    expect_made(
      "four",
      typed: "--seed -7 -n 3 -w 5 -g -c 4",
      line: "--coins 4 --fault unknown --good-coin --weighings 5 --cases 3 --seed -7",
      Cases { round_up: 1, name: 1, finish: 1 },
    )
  })
}

test "one coin's line has no weighings and no cases, and its seed has no commas" with scenarios {
  with_tool(() => {
    expect_made(
      "one",
      typed: "-c 1 -f heavy -g --seed -9223372036854775807",
      line: "--coins 1 --fault heavy --good-coin --weighings 0 --cases 0 --seed -9223372036854775807",
      Cases { has_run_out: true },
    )
  })
}

// Returns the first weighing's caption on a question card, and every hint that the card has.
fn hinted(file: Str) -> List<Text> {
  card = read_file(file) else panic("the card wasn't saved")
  var found = List<Text>()
  for element in card.split_text("</text>") {
    words = element.cut_last('>').1 else ""
    is_caption = words.ends_with(" pan sinks") or words == "pans are level"
    if words.starts_with("may be") or (is_caption and found.is_empty()) { found.push(words) }
  }

  found
}

test "with --hints, a case shows the suspects that its first weighing leaves" with scenarios {
  with_tool(() => {
    expect_made(
      "cards",
      typed: "--seed 1 --hints",
      line: "--coins 12 --fault unknown --weighings 3 --cases 6 --seed 1 --hints",
      Cases { round_up: 2, name: 2, finish: 2 },
    )

    expect hinted("cards/case-01.svg")
      == ["pans are level", "may be heavy: 9–12", "may be light: 9–12"]
    expect hinted("cards/case-02.svg")
      == ["left pan sinks", "may be heavy: 1–4", "may be light: 5–8"]

    expect_made(
      "cards",
      typed: "--seed 1",
      line: "--coins 12 --fault unknown --weighings 3 --cases 6 --seed 1",
      Cases { round_up: 2, name: 2, finish: 2 },
    )

    expect hinted("cards/case-02.svg") == ["left pan sinks"]
  })
}

test "with a known fault, a hint has one line" with scenarios {
  with_tool(() => {
    expect_made(
      "nine",
      typed: "--hints -c 9 -f light -n 1 --seed 1",
      line: "--coins 9 --fault light --weighings 2 --cases 1 --seed 1 --hints",
      Cases { name: 1 },
    )

    expect hinted("nine/case-01.svg") == ["pans are level", "may be light: 7–9"]

    expect_made(
      "again",
      typed: "--coins 12 --fault heavy --good-coin --weighings 4 --cases 3 --seed 2 --hints",
      line: "--coins 12 --fault heavy --good-coin --weighings 4 --cases 3 --seed 2 --hints",
      Cases { round_up: 1, name: 1, finish: 1 },
    )

    expect hinted("again/case-03.svg") == ["pans are level", "may be heavy: 9–12"]
  })
}

test "the line ends with --hints even if there are no cases" with scenarios {
  with_tool(() => {
    expect_made(
      "plain",
      typed: "-c 5 --hints -n 0 --seed 3",
      line: "--coins 5 --fault unknown --weighings 3 --cases 0 --seed 3 --hints",
      Cases {},
    )
  })
}

test "after only one weighing, just a \"Finish the job\" has a hint, since it would answer the others"
    with scenarios {
  with_tool(() => {
    expect run_command("-o club -c 5 -f heavy --seed 0 --hints").exit_code == 0
    expect saved("case-01-answer.svg").contains(">Coins 1, 2 may be heavy.<")
    expect hinted("club/case-01.svg") == ["left pan sinks"]
    expect saved("case-03-answer.svg").contains(">Coin 5 is heavy.<")
    expect hinted("club/case-03.svg") == ["pans are level"]
    expect saved("case-05.svg").contains(": Finish the job<")
    expect hinted("club/case-05.svg") == ["left pan sinks", "may be heavy: 1, 2"]
  })
}

test "a hint may give the coin, if its weight is still to be found" with scenarios {
  with_tool(() => {
    expect run_command("-o club -c 3 --seed 6 --hints").exit_code == 0
    expect saved("case-04.svg").contains(": Name the coin<")
    expect hinted("club/case-04.svg") == ["pans are level", "may be heavy: 3", "may be light: 3"]
  })
}

test "a refusal prints no line" with scenarios {
  with_tool(() => {
    expect run_command("-o four -c 4 -w 2 {each("--seed 1", "--hints")}") == refused(
      "2 weighings can't be enough: no first weighing splits the 8 possibilities evenly enough. It takes 3."
    )
  })
}

test "checking ignores --hints" with scenarios {
  options = "--card 6 --coins 12 --fault unknown --weighings 3 --cases 6 --seed 1"

  stdout = """
    start: 2 v 4 splits 3 into 1/1/1
    L: coin 4 is light
    E: coin 3 is light
    R: coin 2 is light
    Right: 3 of 3 found in time.

    """

  with_tool(() => {
    expect checked("start: 2 v 4\n", "{options} --hints") == CommandResult { exit_code: 0, stdout }
    expect checked("start: 2 v 4\n", options) == CommandResult { exit_code: 0, stdout }
    expect checked("start: 1 v 2\n", "-c 4 --hints") == checked("start: 1 v 2\n", "-c 4")
  })
}
