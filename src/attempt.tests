import random
import ./helpers { weighing_of }

const nine = Puzzle { coins: 9, fault: :light }
const with_good_coin = Puzzle { coins: 12, fault: :unknown, has_good_coin: true }

fn complaint(text: Str, puzzle: Puzzle = nine) -> Text? {
  _ = Attempt.parse(text, puzzle) catch bad { return bad.explanation() }
  none
}

test "order, capitals, spaces, blank lines and comments make no difference" {
  text = each(
    "start: 1 2 3 v 4 5 6\nL: 4 v 5\nLR: 4 light\n",
    "lr: 4 LIGHT\n\n# L: 1 v 2\nl:04 V 5\n \n  # Ann's\n Start :  3 1 2  v  6 5 4 ",
    "\u{feff}start:\t1 2 3 v 4 5 6\r\n\r\n\u{a0}L: 4\u{a0}v 5\r\nLR: 4 light\r\n",
  )

  steps = Attempt.parse(text, nine).steps
  expect steps.size == 3
  expect steps[[]] == :weigh(weighing_of([1, 2, 3], [4, 5, 6]))
  expect steps[[:left_sinks]] == :weigh(weighing_of([4], [5]))
  expect steps[[:left_sinks, :right_sinks]] == :name(Suspect { coin: 4, weight: :light })
}

test "a line of another form is bad" {
  for line in ["1 v 2", "start 1 v 2", ": 1 v 2", "LX: 1 v 2", "L R: 1 v 2", "startL: 1 v 2"] {
    expect complaint(line)
      == `line 1: it has to begin with a place and a colon, like "start:" or "LE:".`
  }

  weighings = ["", "1v2", "1 vs 2", "1 v 2 v 3", "1, 2 v 3, 4", "+1 v 2", "1 v 2 # why", ": 1 v 2"]
  for step in weighings[..] + ["1", "light", "light 1", "1 unknown", "1 2 light", "-1 light"] {
    expect complaint("start: {step}")
      == `line 1: a step is a weighing, like "1 2 v 3 4", or a named coin, like "4 light".`
  }
}

test "each bad step has its reason, and ignored lines are counted too" {
  (step, reason) = each(
    ("1 v 10", "the club has no coin 10"),
    ("10 light", "the club has no coin 10"),
    ("1 v 99999999999999999999", "the club has no coin 99999999999999999999"),
    ("1 v g", "the club has no coin G"),
    ("G light", "the club has no coin G"),
    ("1 1 v 2 3", "coin 1 is on the balance twice"),
    ("1 2 v 3 02", "coin 2 is on the balance twice"),
    ("v", "a pan is empty"),
    ("1 v", "a pan is empty"),
    ("v 1", "a pan is empty"),
    ("4 5 v 6", "the pans have different numbers of coins"),
  )

  expect complaint("# Nine coins\n\nstart: {step}") == "line 3: {reason}."
}

test "the good coin is G, and never 0" {
  expect complaint("start: 12 v G\nL: G heavy", with_good_coin) is none
  expect complaint("start: 1 v 0", with_good_coin) == "line 1: the club has no coin 0."
  expect complaint("start: G v g", with_good_coin) == "line 1: coin G is on the balance twice."
}

test "a place is given once, and directly follows a weighing" {
  expect complaint("start: 1 v 2\nSTART: 1 v 2") == "line 2: its place has already been given."
  expect complaint("L: 1 v 2") == "line 1: there's no weighing at start for it to follow."
  expect complaint(each("start: 1 v 2\nLR: 1 v 2", "start: 1 v 2\nLR: 1 light\nL: 2 light"))
    == "line 2: there's no weighing at L for it to follow."
}

test "the first bad line is reported, and a line isn't blamed for following a bad one" {
  expect Attempt.parse("RR: 1 v 2\nstart: 1 v 2\nL: v", nine) fails BadLine { number: 1, .. }
  expect Attempt.parse("L: v\nstart: 1 v 2\nRR: 1 v 2", nine) fails BadLine { number: 1, .. }
  expect Attempt.parse("L: 1 v 2\nstart: 1 2 v 3", nine) fails BadLine { number: 2, .. }
  expect Attempt.parse("LL: 1 v 2\nL: 1 v 2", nine) fails BadLine { number: 2, .. }
}

test "a line with two problems is blamed for its place, then its step, then what it follows" {
  expect complaint("start: 1 v 2\nstart: v") == "line 2: its place has already been given."
  expect complaint("LL: v") == "line 1: a pan is empty."
}

type Slip = no_colon | no_place | misspelled_place | bad_step

fn line_with(slip: Slip?, place: Str) -> Text {
  match slip {
    none => "{place}: 1 v 2\n"
    some(:no_colon) => "{place} 1 v 2\n"
    some(:no_place) => ": 1 v 2\n"
    some(:misspelled_place) => "{place}x: 1 v 2\n"
    some(:bad_step) => "{place}: 1 v\n"
  }
}

test "in any order, and with any slips, the line that's blamed is the first that has one" (
  slips: [Slip?; 5],
  seed: Int,
) {
  var places = ["start", "L", "LE", "LER", "R"], rng = random.new(seed)
  rng.shuffle(edit places)
  text = List.filled_by(5, at => line_with(slips[at], places[at])).join("")
  if slips.find_where(slip => slip is not none) is some(first) {
    expect complaint(text) is some(words) and words.starts_with("line {first + 1}: ")
  } else {
    expect complaint(text) is none
  }
}

test "while a line lacks its place, no line is blamed for having no weighing to follow" {
  stranded = each("RR: 1 v 2\nstart: 1 v 2\n", "L: 1 v 2\nstart: 1 light\n")
  unplaced = line_with(each(Slip.no_colon, :no_place, :misspelled_place), "E")
  expect Attempt.parse("{stranded}{unplaced}", nine) fails BadLine {
    number: 3,
    problem: :not_a_place,
  }

  expect Attempt.parse("{stranded}EE: v\n{unplaced}", nine) fails BadLine {
    number: 3,
    problem: :empty_pan,
  }
}

table LineEnd         | written: Str {
  line_feed           | "\n"
  carriage_return     | "\r"
  both                | "\r\n"
  vertical_tab        | "\u{b}"
  form_feed           | "\u{c}"
  next_line           | "\u{85}"
  line_separator      | "\u{2028}"
  paragraph_separator | "\u{2029}"
}

// The comment's letters share bytes with U+0085 and U+2028.
table Ignored | written: Str {
  empty       | ""
  spaces      | " \t"
  comment     | "# Åsa… ‧ ¨ start: 1 v 2"
}

// Writes a line for each item. CR and then LF would be one end, so a space keeps those apart.
fn file_of(lines: [(Str, LineEnd)]) -> Text {
  var text = ""
  for (line, end) in lines {
    text.add(line)
    if text.ends_with("\r") and end == :line_feed { text.add(" ") }
    text.add(end.written)
  }

  text
}

test "a plan's steps, and its bad line's number, are the same with any mix of line ends" (
  ignored: List<(Ignored, LineEnd)>,
) {
  gap: List<(Str, LineEnd)> = ignored.map(((line, end)) => (line.written, end))
  expected = Attempt.parse("start: 1 v 2\nL: 2 light", nine)
  for first in LineEnd.all {
    for second in LineEnd.all {
      text = file_of(gap + [("start: 1 v 2", first)] + gap + [("L: 2 light", second)])
      expect Attempt.parse(text, nine) == expected
      expect complaint("{text}R: v") == "line {2 * gap.size + 3}: a pan is empty."
    }
  }
}
