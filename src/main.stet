// false-coin --out FOLDER [OPTIONS]
//
// Makes a weighing riddle, and saves its cards and their answers as SVG pictures.
import cli
import io
import system
import ./cards
import ./deal { CaseCount, choose_cases }
import ./detective { Case }
import ./folder { NameTaken, Picture }
import ./puzzle { CoinCount, Fault, Puzzle }
import ./riddle { Refusal, Riddle, WeighingCount }
import ./tree
import ./wording

// A seed that the program picks is short enough to copy from a card.
const fresh_seeds = 100_000

// Makes a riddle about finding one false coin with a two-pan balance, as SVG cards with answers.
data Options {
  out: cli.File,              // the folder to save the pictures in
  coins: CoinCount = 12,      // how many coins may be the false one
  fault: Fault = :unknown,    // what the club is told about the false coin
  good_coin: Bool,            // allow one more coin, which is known to be good
  weighings: WeighingCount?,  // how many weighings to allow (default: the fewest that are enough)
  cases: CaseCount = 6,       // how many detective cards to make
  seed: Int?,                 // repeat the cards that have this seed, if the other options match
}

Options is cli.Cli {
  out as "-o --out FOLDER",
  coins as "-c --coins N",
  fault as "-f --fault",
  good_coin as "-g --good-coin",
  weighings as "-w --weighings N",
  cases as "-n --cases N"
}

// A refusal saves nothing, removes nothing and prints no riddle.
claim before folder.save(_, _) { Riddle.new returned _ }
claim before io.write_stdout(_) { folder.save returned _ }
claim never uses files except [folder.save]

spec fn Options.describes(self, puzzle: Puzzle) -> Bool {
  puzzle.coins == @coins and puzzle.fault == @fault and puzzle.has_good_coin == @good_coin
}

fn run(options: Options) {
  // The leader's own choices are the ones that are judged, and then drawn.
  claim before Riddle.new(asked, limit, _) {
    options.describes(asked) and limit == options.weighings
  }

  claim before choose_cases(_, count) { count == options.cases }
  claim before pictures(drawn, _) {
    options.describes(drawn.puzzle)
      and (options.weighings is none or options.weighings == drawn.allowed)
      and (options.seed is none or options.seed == drawn.seed)
  }

  // The cases that are drawn are those that were dealt from that same riddle.
  claim before pictures(drawn, shown) {
    any choose_cases(dealt_from, _) returned dealt { dealt_from == drawn and dealt == shown }
  }

  // Each "Make again" line is about that riddle too, and gives the number of cases that were dealt.
  claim before wording.make_again(described, case_count) {
    any choose_cases(dealt_from, _) returned dealt {
      dealt_from == described and dealt.size == case_count
    }
  }

  puzzle = Puzzle { coins: options.coins, fault: options.fault, has_good_coin: options.good_coin }
  riddle = Riddle(puzzle, options.weighings, options.seed else Random.below(fresh_seeds))
  cases = choose_cases(riddle, options.cases)
  folder.save(options.out.path(), pictures(riddle, cases))
  io.write_stdout(summary(riddle, cases, options))
}

fn pictures(riddle: Riddle, cases: [Case]) -> List<Picture> {
  var made: List<Picture> = [
    Picture { name: folder.plan_name, svg: cards.plan_card(riddle, cases.size) },
    Picture { name: folder.plan_answer_name, svg: tree.picture(riddle, cases.size) },
  ]

  for index, case in cases {
    number = index + 1
    made.push(Picture {
      name: folder.case_name(number),
      svg: cards.case_card(riddle, case, number, cases.size),
    })

    made.push(Picture {
      name: folder.case_answer_name(number),
      svg: cards.answer_card(riddle, case, number, cases.size),
    })
  }

  made
}

// The summary holds no answers, so that the club can watch the leader run the command.
fn summary(riddle: Riddle, cases: [Case], options: Options) -> Text {
  var text = """
    {wording.setting(riddle.puzzle)}
    {wording.plan_question(riddle)}

    Saved in {options.out.text()}, with seed {riddle.seed}:
      {folder.plan_name}     Make a plan

    """

  for index, case in cases {
    text.add("  {folder.case_name(index + 1)}  {wording.case_title(case.task)}\n")
  }

  text.add("Each card's answer is beside it, in NAME-answer.svg.\n")
  if cases.size < options.cases {
    text.add("The plan ran out of detective cases after {cases.size}.\n")
  }

  text.add("{wording.make_again(riddle, cases.size)}\n")
  text
}

fn main() -> u8 {
  options = cli.read<Options>("false-coin") catch e { return cli.report(e) }
  run(options) catch failure {
    return match failure {
      Refusal(refusal) => io.report(1, "false-coin: {system.unquoted_line(refusal.explanation())}")
      NameTaken(taken) => io.report(
        3,
        "false-coin: {taken.name} isn't one of this command's pictures, so nothing was changed. Move it, or choose another folder.",
      )
      io.Error(e) => io.report(3, "false-coin: {e}")
    }
  }

  0
}
