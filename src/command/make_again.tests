// The "Make again with" line, and the cards that are already in print.
import crc
import server/scenarios { run_command }
import ../deal { CaseCount }
import ../helpers { every_puzzle }
import ../main { options_on, pictures_in, saved, seed_on, with_tool }
import ../puzzle { Puzzle }
import ../riddle { WeighingCount }
import ./summaries { Cases, expect_made }

test "the line has all five options, and tells eight cases from the default six" with scenarios {
  with_tool(() => {
    expect_made(
      "cards",
      typed: "--seed 5 --cases 8",
      line: "--coins 12 --fault unknown --weighings 3 --cases 8 --seed 5",
      Cases { round_up: 3, name: 3, finish: 2 },
    )

    expect_made(
      "cards",
      typed: "--seed 5",
      line: "--coins 12 --fault unknown --weighings 3 --cases 6 --seed 5",
      Cases { round_up: 2, name: 2, finish: 2 },
    )
  })
}

test "when the cases run out, the line gives the number that were made" with scenarios {
  with_tool(() => {
    expect_made(
      "five",
      typed: "-c 5 -f heavy --seed 0",
      line: "--coins 5 --fault heavy --weighings 2 --cases 5 --seed 0",
      Cases { round_up: 2, name: 1, finish: 2, has_run_out: true },
    )

    expect_made(
      "again",
      typed: "--coins 5 --fault heavy --weighings 2 --cases 5 --seed 0",
      line: "--coins 5 --fault heavy --weighings 2 --cases 5 --seed 0",
      Cases { round_up: 2, name: 1, finish: 2 },
    )

    expect pictures_in("again") == pictures_in("five")
  })
}

test "the line has the good coin, the weighings that are allowed and a negative seed"
    with scenarios {
  with_tool(() => {
    expect_made(
      "four",
      typed: "--seed -7 -n 3 -w 5 -g -c 4",
      line: "--coins 4 --fault unknown --good-coin --weighings 5 --cases 3 --seed -7",
      Cases { round_up: 1, name: 1, finish: 1 },
    )
  })
}

test "one coin's line has no weighings and no cases, and its seed has no commas" with scenarios {
  with_tool(() => {
    expect_made(
      "one",
      typed: "-c 1 -f heavy -g --seed -9223372036854775807",
      line: "--coins 1 --fault heavy --good-coin --weighings 0 --cases 0 --seed -9223372036854775807",
      Cases { has_run_out: true },
    )
  })
}

test "each run picks a fresh seed, and the one on the cards repeats them" with scenarios {
  names = ["plan.svg", "plan-answer.svg", "case-01.svg", "case-01-answer.svg"]
  with_tool(() => {
    first = run_command("-o club -n 1")
    cards = names.map(name => saved(name))
    seed = seed_on(saved("case-01.svg"))

    expect run_command("-o club -n 1").exit_code == 0
    expect seed_on(saved("case-01.svg")) != seed

    expect run_command("-o club -n 1 --seed {seed}") == first
    expect names.map(name => saved(name)) == cards
  })
}

test "a printed card says how to get its own answer back" with scenarios {
  with_tool(() => {
    expect run_command("--out club --seed 5 --cases 8").exit_code == 0
    printed = saved("case-03.svg")
    expect run_command("--out club --seed 6").exit_code == 0

    expect run_command("--out club {options_on(printed)}").exit_code == 0
    expect saved("case-03.svg") == printed
    expect saved("case-03-answer.svg").contains(">Coins 10, 11 may be heavy. Coin 9 may be light.<")
  })
}

fn option(name: Str, value: Int?) -> Text { value.map(number => " {name} {number}") else "" }

fn options_for(puzzle: Puzzle) -> Text {
  "-c {puzzle.coins} -f {puzzle.fault.name}{if puzzle.has_good_coin { " -g" } else { "" }}"
}

test "whatever was typed, every picture has the summary's last line, which makes them all again" (
  puzzle: Puzzle,
  weighings: WeighingCount?,
  cases: CaseCount?,
  seed: Int?,
  has_hints: Bool,
) with scenarios {
  set_time_limit(120s)
  var typed = options_for(puzzle)
  typed.add(option("-w", weighings) + option("-n", cases) + option("--seed", seed))
  if has_hints { typed.add(" --hints") }
  with_tool(() => {
    first = run_command("-o club {typed}")
    if first.exit_code == 1 {
      expect first.stdout == "" and not first.stderr.contains("Make again")
      return
    }

    made = pictures_in("club")
    options = options_on(saved("plan.svg"))
    expect made.all((_, picture) => options_on(picture) == options)
    expect first.stdout.ends_with("\nMake again with: {options}\n")

    expect run_command("-o again {options}").exit_code == 0
    expect pictures_in("again") == made
  })
}

const print_style = `<style>@media print { svg:root { width: 100%; height: 100% } }</style>`

// The checksum comes from the last version that had no hints. Since then, a tree has gained one
// line, which does nothing on screen.
test "without hints, every puzzle's pictures and summary are as they were" with scenarios {
  set_time_limit(120s)
  with_tool(() => {
    var checksum: u32 = 0
    for seed, puzzle in every_puzzle() {
      checksum =
        crc.crc32(checksum, run_command("-o {seed} {options_for(puzzle)} --seed {seed}").stdout)
      for name, picture in pictures_in("{seed}") {
        on_screen = if name == "plan-answer.svg" {
          picture.replace("{print_style}\n", "")
        } else {
          picture
        }

        checksum = crc.crc32(checksum, name + on_screen)
      }
    }

    expect checksum == 2585491422
  })
}
