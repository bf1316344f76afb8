// The folder that a run's pictures are saved in.
import io

pub data Picture { name: Text, svg: Text }

// Something has a picture's name that no run gave it.
pub data NameTaken { name: Text }

pub const plan_name = "plan.svg"
pub const plan_answer_name = "plan-answer.svg"

pub fn case_name(number: Int) -> Text { "case-{number.zero_pad(2)}.svg" }
pub fn case_answer_name(number: Int) -> Text { "case-{number.zero_pad(2)}-answer.svg" }

// Replaces the riddle that's in the folder, and leaves other files alone. The old pictures all go
// first, so that even a run that's cut short can't leave a card beside another riddle's answer.
// If something else has a picture's name, it fails with NameTaken before it changes anything.
pub fn save(folder: Path, pictures: [Picture]) {
  // Nobody else's file is lost. One is only removed once it has been read and found to be our
  // picture of that name, and `save_new` can't overwrite anything.
  claim before io.remove(removed, _) {
    any io.read(file, _) returned contents {
      file == removed and any is_our_picture(name, judged) returned is_ours {
        is_ours and judged == contents and removed == file_in(folder, name)
      }
    }
  }

  // Nothing is removed once a new picture has been written, and nothing is written after a removal
  // has failed. Both are durable, so a power cut can't put them in another order.
  claim before io.remove(_, durable) { durable and io.save_new never called }
  claim before io.save_new(_, _, _) { io.remove never failed }

  // By the first write, there has been a removal for each picture that was in the folder.
  claim before io.save_new(_, _, _) {
    any io.list(_) returned entries {
      io.remove.calls.size == entries.count(entry => is_picture_name(entry.name))
    }
  }

  claim before io.list(_) { io.lock returned _ }
  claim if succeeds {
    io.save_new.calls.size == pictures.size and io.save_new never failed
  }

  claim if fails NameTaken { .. } { io.remove never called and io.save_new never called }
  claim never uses files except [files.read, io.make_folders, io.lock, io.remove, io.save_new]

  io.make_folders(folder)
  _lock = io.lock("{folder}/")
  present = io.list(folder)
  var earlier = List<Path>()
  for index, entry in present {
    invariant earlier.size == present[..index].count(each => is_picture_name(each.name))

    if not is_picture_name(entry.name) { continue }
    file = file_in(folder, entry.name)
    if entry.stat.kind != :file or not is_our_picture(entry.name, io.read(file)) {
      fail NameTaken { name: entry.name }
    }

    earlier.push(file)
  }

  for index, file in earlier {
    invariant io.remove.calls.size == index

    io.remove(file)
  }

  for picture in pictures { io.save_new(file_in(folder, picture.name), picture.svg) }
}

fn file_in(folder: Path, name: Str) -> Path { "{folder}/{name}" }

// Every version has printed its headings in this size, and nothing else.
const heading_size = `font-size="28"`

// Every picture that a run writes has the game's name on it, at least one of its coins, and a
// heading that goes with its name. A larger drawing may have several headings, and all of them
// count.
fn is_our_picture(name: Str, contents: [u8]) -> Bool {
  contents.contains(">Find the False Coin")
    and contents.contains(`<g class="coin" transform=`)
    and contents.contains(heading_size)
    and headings(contents.utf8_lossy()).all(heading => name_for(heading) == name)
}

// Returns the titles, the printed headings, and any other words that read like a picture's heading.
fn headings(svg: Str) -> List<Str> {
  var found = List<Str>()
  for element in svg.split('<') {
    (tag, some(words)) = element.cut('>') else continue
    if tag == "title" or tag.contains(heading_size) or name_for(words) is not none {
      found.push(words)
    }
  }

  found
}

// Returns the name that a picture with this heading is saved under.
fn name_for(heading: Str) -> Text? {
  if heading == "Make a plan" { return plan_name }
  if heading.starts_with("Answer: a plan with ") { return plan_answer_name }
  if heading.strip_prefix("Answer to case ") is some(rest) {
    return case_answer_name(try case_number(rest))
  }

  (label, some(_)) = heading.cut(':') else return none
  case_name(try case_number(try label.strip_prefix("Case ")))
}

// Reads "3 of 8", or an earlier version's "3".
fn case_number(words: Str) -> Int? { words.cut_text(" of ").0.parse_digits(10) }

fn is_picture_name(name: Str) -> Bool {
  if name == plan_name or name == plan_answer_name { return true }
  digits = name.strip_prefix("case-")?.first_bytes(2) else return false
  digits.to_int() is some(number)
    and number >= 1
    and (name == case_name(number) or name == case_answer_name(number))
}

test "only names of the form that a run writes count as its pictures" {
  expect is_picture_name(each("plan.svg", "plan-answer.svg", "case-01.svg", "case-36-answer.svg"))
  expect not is_picture_name(
    each(
      "",
      "case-",
      "case-1.svg",
      "case-00.svg",
      "case--1.svg",
      "case-01-mine.svg",
      "case-01.svg.bak",
      "plans.svg",
    )
  )
}
