// What a run replaces in its folder, and what it keeps. folder.tests tries saving by itself.
import server/scenarios { CommandResult, check_concurrent, read_file, run_command, write_file }
import ../helpers { earlier_pictures }
import ../main { pictures_in, saved, seed_on, with_tool }
import ./summaries { Cases, expect_made }

fn name_taken(name: Str) -> CommandResult {
  CommandResult {
    exit_code: 3,
    stderr: "false-coin: {name} isn't one of this command's pictures, so nothing was changed. Move it, or choose another folder.\n",
  }
}

test "a new riddle replaces the old one's cards, and nothing else" with scenarios {
  with_tool(() => {
    expect run_command("-o club --seed 1").exit_code == 0
    write_file("club/case-notes.svg", "mine")
    expect run_command("-o club --seed 2 --cases 1").exit_code == 0
    expect seed_on(saved("case-01.svg")) == "2"
    expect read_file("club/case-02.svg") is none and read_file("club/case-06-answer.svg") is none
    expect saved("case-notes.svg") == "mine"
  })
}

test "a folder that an earlier version wrote is replaced" with scenarios {
  with_tool(() => {
    for (name, contents) in earlier_pictures { write_file("club/{name}", contents) }
    expect saved("case-01.svg").contains(">Seed 5<")
    expect run_command("-o club --cases 0").exit_code == 0
    expect saved(each("plan.svg", "plan-answer.svg")).contains(">These 12 coins ")
    expect read_file("club/case-01.svg") is none and read_file("club/case-01-answer.svg") is none
  })
}

test "my-card.svg is left as it was" with scenarios {
  mine = "<svg><text>Work in pairs</text></svg>\n"
  with_tool(() => {
    write_file("club/my-card.svg", mine)
    expect_made(
      "club",
      typed: "-c 3 -f light -n 1 --seed 1",
      line: "--coins 3 --fault light --weighings 1 --cases 1 --seed 1",
      Cases { name: 1 },
    )
    expect saved("my-card.svg") == mine
  })
}

test "someone else's file with a card's name is kept, and so is the old riddle" with scenarios {
  name = each("plan.svg", "case-01-answer.svg", "case-17.svg")
  with_tool(() => {
    expect run_command("-o club --seed 1").exit_code == 0
    write_file("club/{name}", "<svg>Our floor plan</svg>")
    result = run_command("-o club --seed 2")
    expect read_file("club/{name}") == "<svg>Our floor plan</svg>"
    expect seed_on(saved("case-06.svg")) == "1"
    expect result == name_taken(name)
  })
}

test "someone else's file with a card's name stops a first run too" with scenarios {
  floor_plan = "<svg><text>Our floor plan</text></svg>\n"
  with_tool(() => {
    write_file("club/plan.svg", floor_plan)
    expect run_command("-o club -c 3 -f light --seed 1") == name_taken("plan.svg")
    expect saved("plan.svg") == floor_plan
  })
}

test "a card that's renamed to another case is kept, and so is the old riddle" with scenarios {
  (made_with, from, to, run_with) = each(
    ("--seed 1", "case-02.svg", "case-07.svg", "--seed 1"),
    ("--seed 1 -n 10", "case-10-answer.svg", "case-01-answer.svg", "-c 9 -f light --seed 1"),
  )

  with_tool(() => {
    expect run_command("-o club {made_with}").exit_code == 0
    card = saved(from).replace("Cross out the coins that you can clear.", "Work in pairs.")
    write_file("club/{to}", card)
    before = pictures_in("club")
    expect run_command("-o club {run_with}") == name_taken(to)
    expect pictures_in("club") == before
  })
}

test "a refusal leaves the old riddle in place" with scenarios {
  with_tool(() => {
    expect run_command("-o club --seed 1").exit_code == 0
    before = saved("plan.svg")
    expect run_command("-o club -w 1").exit_code == 1
    expect saved("plan.svg") == before
  })
}

test "a folder that can't be made exits with 3" with scenarios {
  with_tool(() => {
    write_file("club", "not a folder")
    result = run_command("-o club")
    expect result.exit_code == 3 and result.stdout == "" and result.stderr.contains("club")
  })
}

test "two runs at once don't mix their cards" with scenarios {
  with_tool(() => check_concurrent("-o club -c 3 -n 1 --seed 1", "-o club -c 4 -n 0 --seed 2"))
}
