// false-coin --out FOLDER [OPTIONS]
// false-coin --check FILE [--card N] [OPTIONS]
//
// Makes a weighing riddle, and saves its cards and their answers as SVG pictures. With --check, it
// marks a member's own plan for that riddle instead.
import cli
import io
import system
import ./attempt { Attempt, BadLine }
import ./card_set { CardSet }
import ./deal { CaseCount, choose_cases }
import ./detective { fits }
import ./folder { NameTaken }
import ./marking { Job, finds, mark_plan }
import ./pictures
import ./puzzle { CoinCount, Fault, Puzzle, Suspect }
import ./report
import ./riddle { Refusal, Riddle, WeighingCount }
import ./summary

// A seed that the program picks is short enough to copy from a card.
const fresh_seeds = 100_000

// These aren't defaults of the fields below, because --card has to know which options were typed.
const default_coins = 12
const default_fault = Fault.unknown
const default_cases = 6

// Makes a riddle about finding one false coin with a two-pan balance, as SVG cards with answers.
// Or, with --check, marks a member's plan. Its file has a line for each step, in any order:
//   start: 1 2 3 v 4 5 6
//   L: 4 v 5
//   LR: 4 light
// A place is start, or the results so far: L (left pan sinks), E (level), R (right pan sinks).
// G is the good coin. Checking exits with 0 if the plan is right, and 4 if it isn't.
data Options {
  out: cli.File?,  // the folder to save the pictures in (required, except with --check)
  coins: CoinCount?,  // how many coins may be the false one (12 by default)
  fault: Fault?,  // what the club is told about the false coin (unknown by default)
  good_coin: Bool,  // allow one more coin, which is known to be good
  weighings: WeighingCount?,  // how many weighings to allow (default: the fewest that are enough)
  cases: CaseCount?,  // how many detective cards to make (6 by default)
  seed: Int?,  // repeat the cards that have this seed, if the other options match
  hints: Bool,  // show the suspects that a case's first weighing leaves, unless they're its answer
  check: cli.File?,  // mark the plan in this file, and save nothing
  card: Int?,  // with --check, -c, -f, -n and --seed, mark an answer to this "Finish the job" case
}
  where card is none
      or (check is not none
        and coins is not none
        and fault is not none
        and cases is not none
        and seed is not none), "--card needs --check, --coins, --fault, --cases and --seed",
    out is not none or check is not none, "--out is needed",
    out is none or check is none, "--out can't go with --check, which saves nothing"

Options is cli.Cli {
  out as "-o --out FOLDER",
  coins as "-c --coins N",
  fault as "-f --fault",
  good_coin as "-g --good-coin",
  weighings as "-w --weighings N",
  cases as "-n --cases N",
  check as "--check FILE",
  card as "--card N"
}

// A refusal saves nothing, removes nothing and prints no riddle.
claim before folder.save(_, _) { Riddle.new returned _ }
claim before io.write_stdout(_) { folder.save returned _ or mark_plan returned _ }
claim never uses files except [folder.save, Attempt.read]

spec fn Options.describes(self, puzzle: Puzzle) -> Bool {
  puzzle.coins == (@coins else default_coins)
    and puzzle.fault == (@fault else default_fault)
    and puzzle.has_good_coin == @good_coin
}

fn Options.riddle(self) -> Riddle {
  puzzle = Puzzle {
    coins: @coins else default_coins,
    fault: @fault else default_fault,
    has_good_coin: @good_coin,
  }

  Riddle(puzzle, @weighings, @seed else Random.below(fresh_seeds))
}

fn Options.cases_wanted(self) -> CaseCount { @cases else default_cases }

// --card gave the number of another kind of case, or of none in the set.
data WrongCard { number: Int }

// Returns what the member was asked for: a whole plan, or one card's last weighing.
fn Options.job(self) -> Job {
  claim if succeeds { @describes(result.puzzle) }
  claim if succeeds {
    every suspect: Suspect { result.suspects.count_of(suspect) <= 1 }
  }

  claim if succeeds and @card is none {
    every suspect: Suspect {
      result.suspects.has(suspect) == result.puzzle.allows(suspect)
    }
      and any Riddle.new(_, _, _) returned made { result.allowed == made.allowed }
      and (@weighings is none or @weighings == result.allowed)
  }

  // A card comes from the same deal as when it was drawn, and leaves the suspects that fit its
  // clues. That deal goes by what the leader typed, and never by a default.
  claim before choose_cases(dealt_from, count) {
    @coins == dealt_from.puzzle.coins
      and @fault == dealt_from.puzzle.fault
      and @good_coin == dealt_from.puzzle.has_good_coin
      and @seed == dealt_from.seed
      and @cases == count
  }

  claim if succeeds and @card is some(n) {
    result.allowed == 1 and any choose_cases(_, _) returned dealt {
      1 <= n <= dealt.size
        and dealt[n - 1].task is :choose_last_weighing(_)
        and every suspect: Suspect {
          result.suspects.has(suspect) == fits(suspect, result.puzzle, dealt[n - 1].clues)
        }
    }
  }

  riddle = @riddle()
  puzzle = riddle.puzzle
  number = @card else return Job { puzzle, suspects: puzzle.suspects(), allowed: riddle.allowed }
  cases = choose_cases(riddle, @cases_wanted())
  if not (1 <= number <= cases.size) { fail WrongCard { number } }
  case = cases[number - 1]
  if case.task is not :choose_last_weighing(_) { fail WrongCard { number } }
  Job { puzzle, suspects: case.suspects_after(case.clues.size), allowed: 1 }
}

// Returns the exit code.
fn run(options: Options) -> u8 {
  // Checking never changes a file, since only a save can.
  claim if options.check is not none { folder.save never called }

  if options.check is some(file) { return check_plan(options, file.path()) }
  out = options.out else panic("the options have --out or --check")
  make_cards(options, out)
  0
}

fn check_plan(options: Options, file: Path) -> u8 {
  claim never uses files except [files.read]
  claim before Attempt.read(path, _) { path == file and Options.job returned _ }
  claim before io.write_stdout(_) { Attempt.read returned _ }
  claim if succeeds {
    any Options.job(_) returned asked {
      any Attempt.read(_, puzzle) returned attempt {
        puzzle == asked.puzzle
          and (result == 0) == every culprit in asked.suspects {
            finds(attempt, [], asked.suspects, asked.allowed, culprit)
          }
      }
    }
  }

  job = options.job()
  marking = mark_plan(Attempt.read(file, job.puzzle), job)
  io.write_stdout(report.text(marking))
  if marking.is_right() { 0 } else { 4 }
}

fn make_cards(options: Options, out: cli.File) {
  claim before io.write_stdout(_) { folder.save returned _ }

  // The leader's own choices are the ones that are judged, and then dealt and drawn.
  claim before Riddle.new(asked, limit, _) {
    options.describes(asked) and limit == options.weighings
  }

  claim before CardSet.new(riddle, cases_wanted, has_hints) {
    options.describes(riddle.puzzle)
      and (options.weighings is none or options.weighings == riddle.allowed)
      and (options.seed is none or options.seed == riddle.seed)
      and cases_wanted == (options.cases else default_cases)
      and has_hints == options.hints
  }

  set = CardSet(options.riddle(), options.cases_wanted(), options.hints)
  folder.save(out.path(), pictures.draw(set))
  io.write_stdout(summary.text(set, options.cases_wanted(), out.text()))
}

fn main() -> u8 {
  options = cli.read<Options>("false-coin") catch e { return cli.report(e) }
  run(options) catch failure {
    match failure {
      Refusal(refusal) => io.report(1, "false-coin: {system.unquoted_line(refusal.explanation())}")
      WrongCard(card) => io.report(
        2,
        "false-coin: --card {card.number} isn't a \"Finish the job\" in this set. Give all of the card's \"Make again with\" options.",
      )
      BadLine(bad) => io.report(2, "false-coin: {system.unquoted_line(bad.explanation())}")
      NameTaken(taken) => io.report(
        3,
        "false-coin: {taken.name} isn't one of this command's pictures, so nothing was changed. Move it, or choose another folder.",
      )
      io.Error(e) => io.report(3, "false-coin: {e}")
    }
  }
}
