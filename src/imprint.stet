// What every picture carries: a heading, the game's name, a coin and the small print.
//
// Saving depends on the first three. A run only replaces a file in which `is_our_picture` finds
// them, and leaders have folders that earlier versions wrote. So don't edit the constants below. To
// draw one of them differently, add a new one, and go on reading the old one too.
import markup
import ./card_set { CardSet }
import ./detective { Task }
import ./file_names { case_answer_name, case_name, plan_answer_name, plan_name }
import ./svg { Point, Style }
import ./wording

const game = "Find the False Coin"
pub const coin_role = "coin"

// Nothing else may be printed in this size, or it would be taken for a heading.
const heading_size = 28

pub const plan_heading = "Make a plan"
const tree_prefix = "Answer: a plan with "
const case_prefix = "Case "
const answer_prefix = "Answer to case "

pub fn tree_heading(depth: Int) -> Text { "{tree_prefix}{wording.weighings(depth)}" }

pub fn case_heading(set: CardSet, number: Int, task: Task) -> Text {
  "{case_prefix}{number} of {set.cases.size}: {wording.case_title(task)}"
}

pub fn answer_heading(set: CardSet, number: Int) -> Text {
  "{answer_prefix}{number} of {set.cases.size}"
}

pub fn heading(words: Str, at: Point, color: Str) -> Html {
  svg.text(words, at, Style { size: heading_size, color, is_bold: true })
}

pub fn game_name(end: Point, size: Int, color: Str) -> Html {
  svg.text(game, end, Style { size, color, anchor: :end })
}

pub fn small_print(set: CardSet, end: Point) -> Html {
  svg.text(wording.make_again(set), end, Style { size: 11, color: svg.faint, anchor: :end })
}

// This is how every version has spelled them in a saved file. An early tree has its seed after the
// game's name.
const game_markup = ">{game}"
const coin_markup = "<g class=\"{coin_role}\" transform="
const heading_markup = "font-size=\"{heading_size}\""

// Whether a run wrote this file under this name. It has the game's name, at least one coin, and a
// heading that goes with its name. A larger drawing may have several headings, and all of them
// count.
pub fn is_our_picture(name: Str, contents: [u8]) -> Bool {
  contents.contains(game_markup)
    and contents.contains(coin_markup)
    and contents.contains(heading_markup)
    and headings_in(contents.utf8_lossy()).all(words => name_for(words) == name)
}

// Returns the titles, the printed headings, and any other words that read like a picture's heading.
fn headings_in(picture: Str) -> List<Str> {
  var found = List<Str>()
  for element in picture.split('<') {
    (tag, some(words)) = element.cut('>') else continue
    if tag == "title" or tag.contains(heading_markup) or name_for(words) is not none {
      found.push(words)
    }
  }

  found
}

// Returns the name that a picture with this heading is saved under.
fn name_for(words: Str) -> Text? {
  if words == plan_heading { return plan_name }
  if words.starts_with(tree_prefix) { return plan_answer_name }
  if words.strip_prefix(answer_prefix) is some(rest) {
    return case_answer_name(try case_number(rest))
  }

  (label, some(_)) = words.cut(':') else return none
  case_name(try case_number(try label.strip_prefix(case_prefix)))
}

// Reads "3 of 8", or an earlier version's "3".
fn case_number(words: Str) -> Int? { words.cut_text(" of ").0.parse_digits(10) }
