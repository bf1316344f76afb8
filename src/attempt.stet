// A member's own plan, and the file that it's written in. It may be unfinished or wrong.
import io
import unicode
import ./balance { Outcome, Position, Weighing, is_legal }
import ./puzzle { Coin, Puzzle, Suspect, Weight, coin_label, good_coin }

// A place in a plan is known by the results so far. At the start there are none.
pub type Place = List<Outcome>

pub type Step = weigh(Weighing) | name(Suspect)

pub data Attempt { steps: Map<Place, Step> }

pub data BadLine { number: Int, problem: Problem }

pub type Problem =
  | not_a_place
  | not_a_step
  | no_such_coin(Text)
  | coin_twice(Coin)
  | empty_pan
  | unequal_pans
  | place_repeated
  | follows_no_weighing(previous: Place)

// A file whose lines have been read, but not yet checked for what they follow. Each line is either
// under its place, or is unplaced because its place can't be read or was already given.
data Draft { placed: Map<Place, Line> = Map(), unplaced: List<BadLine> = [] }

data Line { number: Int, reading: Reading }

type Reading = step(Step) | bad_step(Problem)

// A step only weighs legally, or names a coin that the club has.
pub spec fn is_fair(step: Step, puzzle: Puzzle) -> Bool {
  match step {
    :weigh(weighing) => is_legal(weighing, puzzle)
    :name(named) =>
      1 <= named.coin <= puzzle.coins or (named.coin == good_coin and puzzle.has_good_coin)
  }
}

pub fn Attempt.read(file: Path, puzzle: Puzzle) -> Attempt {
  claim never uses files except [files.read]

  // A comment may have a name in another encoding, and is still only a comment.
  Attempt.parse(io.read(file).utf8_lossy(), puzzle)
}

// Fails with the first line that's bad.
pub fn Attempt.parse(text: Str, puzzle: Puzzle) -> Attempt {
  claim if succeeds {
    every _, step in result.steps { is_fair(step, puzzle) }
  }

  draft = Draft.of(text, puzzle)
  if draft.first_bad_line() is some(bad) { fail bad }

  var steps = Map<Place, Step>()
  for place, line in take draft.placed {
    :step(step) = line.reading else panic("a bad step is always blamed")
    steps[place] = step
  }

  Attempt { steps }
}

// The rule for blame. Of the lines that have no place of their own, have a bad step, or follow no
// weighing, the first in the file is reported.
fn Draft.first_bad_line(self) -> BadLine? {
  // A line whose place can't be read may be the very weighing that another follows.
  has_unread_place = @unplaced.any(bad => bad.problem == :not_a_place)
  stranded = if has_unread_place { [] } else { @lines_that_follow_no_weighing() }
  (@unplaced.first_items(1) + @lines_with_bad_steps() + stranded).min_by(bad => bad.number)
}

fn Draft.lines_with_bad_steps(self) -> List<BadLine> {
  @placed.filter_map((_, line) => {
    :bad_step(problem) = line.reading else return none
    BadLine { number: line.number, problem }
  })
}

fn Draft.lines_that_follow_no_weighing(self) -> List<BadLine> {
  @placed.filter_map((place, line) => {
    if place.is_empty() or line.reading is :bad_step(_) { return none }
    previous = place[..place.size - 1]
    if @may_have_weighing_at(previous) { return none }
    BadLine { number: line.number, problem: :follows_no_weighing(previous) }
  })
}

// A bad step may have been meant as a weighing, and then its own line is the one to mend.
fn Draft.may_have_weighing_at(self, place: [Outcome]) -> Bool {
  @placed.get(place) is some(line) and line.reading is :step(:weigh(_)) | :bad_step(_)
}

fn Draft.of(text: Str, puzzle: Puzzle) -> Draft {
  claim every _, line in result.placed {
    if line.reading is :step(step) { is_fair(step, puzzle) }
  }

  var draft = Draft {}
  for index, written in with_line_feeds(text).lower_ascii().lines() {
    line = unicode.trim(written)
    if line.is_empty() or line.starts_with("#") { continue }
    number = index + 1
    draft.add(number, line, puzzle) catch problem {
      draft.unplaced.push(BadLine { number, problem })
    }
  }

  draft
}

// Puts the line under its place, or fails if it has none of its own.
fn Draft.add(edit self, number: Int, line: Str, puzzle: Puzzle) {
  (label, some(step)) = line.cut(':') else fail Problem.not_a_place
  place = parse_place(unicode.trim(label)) else fail Problem.not_a_place
  if @placed.has(place) { fail Problem.place_repeated }
  reading = Reading.step(parse_step(unicode.words(step), puzzle)) catch problem {
    :bad_step(problem)
  }

  @placed[place] = Line { number, reading }
}

// CR LF comes before CR, since it's one end and not two.
const other_line_ends = ["\r\n", "\r", "\u{b}", "\u{c}", "\u{85}", "\u{2028}", "\u{2029}"]

fn with_line_feeds(text: Str) -> Text {
  var plain: Text = text
  for end in other_line_ends { plain = plain.replace(end, "\n") }
  plain
}

fn parse_place(label: Str) -> Place? {
  if label.is_empty() { return none }
  var place = List<Outcome>()
  if label == "start" { return place }
  for written in label.upper_ascii().chars {
    place.push(try Outcome.all.first_where(outcome => letter(outcome) == written))
  }

  place
}

fn parse_step(words: [Str], puzzle: Puzzle) -> Step {
  if words.find("v") is some(at) {
    return :weigh(parse_weighing(words[..at], words[at + 1..], puzzle))
  }

  [coin, last] = words else fail Problem.not_a_step
  weight = Weight.from_name(last) else fail Problem.not_a_step
  :name(Suspect { coin: parse_coin(coin, puzzle), weight })
}

fn parse_weighing(left: [Str], right: [Str], puzzle: Puzzle) -> Weighing {
  var weighing = Weighing {}
  load_pan(edit weighing, :left, left, puzzle)
  load_pan(edit weighing, :right, right, puzzle)

  // The pans have passed the rest of the rule for a weighing.
  if not weighing.suits(puzzle) { fail Problem.unequal_pans }
  weighing
}

fn load_pan(edit weighing: Weighing, pan: Position, words: [Str], puzzle: Puzzle) {
  if words.is_empty() { fail Problem.empty_pan }
  for word in words {
    coin = parse_coin(word, puzzle)
    if weighing.positions[coin] != :aside { fail Problem.coin_twice(coin) }
    weighing.positions[coin] = pan
  }
}

fn parse_coin(word: Str, puzzle: Puzzle) -> Coin {
  if word == "g" {
    if not puzzle.has_good_coin { fail Problem.no_such_coin("G") }
    return good_coin
  }

  if not word.bytes.all(byte => byte.is_digit()) { fail Problem.not_a_step }
  if word.to_int() is some(number) and 1 <= number <= puzzle.coins { return number }
  fail Problem.no_such_coin(word)
}

pub table letter(outcome: Outcome) -> Char {
  :left_sinks  => 'L'
  :level       => 'E'
  :right_sinks => 'R'
}

pub fn place_label(place: [Outcome]) -> Text {
  if place.is_empty() { return "start" }
  var label = ""
  for outcome in place { label.push_char(letter(outcome)) }
  label
}

pub fn BadLine.explanation(self) -> Text {
  reason: Text = match @problem {
    :not_a_place => `it has to begin with a place and a colon, like "start:" or "LE:"`
    :not_a_step => `a step is a weighing, like "1 2 v 3 4", or a named coin, like "4 light"`
    :no_such_coin(label) => "the club has no coin {label}"
    :coin_twice(coin) => "coin {coin_label(coin)} is on the balance twice"
    :empty_pan => "a pan is empty"
    :unequal_pans => "the pans have different numbers of coins"
    :place_repeated => "its place has already been given"
    :follows_no_weighing(previous) =>
      "there's no weighing at {place_label(previous)} for it to follow"
  }

  "line {@number}: {reason}."
}
