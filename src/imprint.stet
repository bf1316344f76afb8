// What marks a picture as ours.
import ./file_names { case_answer_name, case_name, plan_answer_name, plan_name }

// Every version has printed its headings in this size, and nothing else.
const heading_size = `font-size="28"`

// Every picture that a run writes has the game's name on it, at least one of its coins, and a
// heading that goes with its name. A larger drawing may have several headings, and all of them
// count.
pub fn is_our_picture(name: Str, contents: [u8]) -> Bool {
  contents.contains(">Find the False Coin")
    and contents.contains(`<g class="coin" transform=`)
    and contents.contains(heading_size)
    and headings(contents.utf8_lossy()).all(heading => name_for(heading) == name)
}

// Returns the titles, the printed headings, and any other words that read like a picture's heading.
fn headings(svg: Str) -> List<Str> {
  var found = List<Str>()
  for element in svg.split('<') {
    (tag, some(words)) = element.cut('>') else continue
    if tag == "title" or tag.contains(heading_size) or name_for(words) is not none {
      found.push(words)
    }
  }

  found
}

// Returns the name that a picture with this heading is saved under.
fn name_for(heading: Str) -> Text? {
  if heading == "Make a plan" { return plan_name }
  if heading.starts_with("Answer: a plan with ") { return plan_answer_name }
  if heading.strip_prefix("Answer to case ") is some(rest) {
    return case_answer_name(try case_number(rest))
  }

  (label, some(_)) = heading.cut(':') else return none
  case_name(try case_number(try label.strip_prefix("Case ")))
}

// Reads "3 of 8", or an earlier version's "3".
fn case_number(words: Str) -> Int? { words.cut_text(" of ").0.parse_digits(10) }
