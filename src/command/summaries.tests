// The summary that a run should print, in the tests' own words. A test gives just the "Make again
// with" line and the cases, since the rest follows from those.
import server/scenarios { CommandResult, run_command }
import ../main { pictures_in }

// How many cases of each kind the summary lists.
pub data Cases { round_up: Int = 0, name: Int = 0, finish: Int = 0, has_run_out: Bool = false }

// Runs the command, which must print the whole summary, and put its last line on every picture.
pub fn expect_made(folder: Str, typed: Str, line: Str, cases: Cases) {
  last_line = "Make again with: {line}"
  stdout = "{setting(line)}\n{question(line)}\n\n{listing(folder, line, cases)}{last_line}\n"
  expect run_command("--out {folder} {typed}") == CommandResult { stdout }

  made = pictures_in(folder)
  expect made.size == 2 + 2 * (cases.round_up + cases.name + cases.finish)
  expect made.all((_, picture) => picture.count(">{last_line}<") == 1)
}

fn value_of(option: Str, line: Str) -> Text {
  (line.cut_text("{option} ").1 else panic("the line lacks {option}")).cut(' ').0
}

fn setting(line: Str) -> Text {
  coins = value_of("--coins", line)
  var words: Text = if coins == "1" {
    "Coin 1 is false."
  } else {
    "These {coins} coins look alike, but exactly one is false."
  }

  words.add(match value_of("--fault", line) {
    "heavy" => " It is a little heavier than a true coin."
    "light" => " It is a little lighter than a true coin."
    else => " It is a little heavier or lighter than a true coin, and nobody knows which."
  })

  if line.contains("--good-coin") {
    words.add(" You also have coin G, which is known to be good.")
  }

  words
}

fn question(line: Str) -> Text {
  is_unknown = value_of("--fault", line) == "unknown"
  weight = if is_unknown { ", and tells whether it is heavy or light," } else { "" }
  allowed = value_of("--weighings", line)
  noun = if allowed == "1" { "weighing" } else { "weighings" }
  "Make a plan that always finds the false coin{weight} in at most {allowed} {noun}."
}

fn listing(folder: Str, line: Str, cases: Cases) -> Text {
  titles = List.filled(cases.round_up, "Round up the suspects")
    + List.filled(cases.name, "Name the coin")
    + List.filled(cases.finish, "Finish the job")

  var lines =
    "Saved in {folder}, with seed {value_of("--seed", line)}:\n  plan.svg     Make a plan\n"
  for index, title in titles { lines.add("  case-{(index + 1).zero_pad(2)}.svg  {title}\n") }
  lines.add("Each card's answer is beside it, in NAME-answer.svg.\n")
  if cases.has_run_out {
    lines.add("The plan ran out of detective cases after {titles.size}.\n")
  }

  lines
}
