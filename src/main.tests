// Helpers for the tests in command/, which run the real main on a simulated machine. There's a file
// there for each of the command's jobs.
import server/scenarios { CommandResult, read_file, run_command, write_file }
import ./file_names { case_answer_name, case_name, plan_answer_name, plan_name }

pub fn with_tool(scene: fn()) { scenarios.run(main, autostart: false, scene) }

pub fn saved(name: Str) -> Text { read_file("club/{name}") else panic("{name} wasn't saved") }

// Marks a plan, which must leave its file as it was.
pub fn checked(plan: Str, options: Str) -> CommandResult {
  write_file("plan.txt", plan)
  result = run_command("--check plan.txt {options}")
  expect read_file("plan.txt") == plan
  result
}

pub fn wrong_options(message: Str) -> CommandResult {
  CommandResult { exit_code: 2, stderr: "false-coin: {message} (see --help)\n" }
}

// Returns the options that a picture says to type.
pub fn options_on(picture: Str) -> Text {
  after = picture.cut_text(">Make again with: ").1 else panic("it doesn't say how to make it again")
  after.cut('<').0
}

pub fn seed_on(card: Str) -> Text {
  options_on(card).cut_text(" --seed ").1 else panic("every card has a seed")
}

// Returns the pictures in a folder, by name. No plan gives more than 78 cases.
pub fn pictures_in(club: Str) -> Map<Text, Text> {
  var names: List<Text> = [plan_name, plan_answer_name], found = Map<Text, Text>()
  for number in 1..=78 { names.extend([case_name(number), case_answer_name(number)]) }

  for name in names {
    if read_file("{club}/{name}") is some(picture) { found[name] = picture }
  }

  found
}
