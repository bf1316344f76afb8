import file_details
import system { FakeDisk }
import ./card_set { CardSet }
import ./file_names { case_answer_name, case_name, plan_answer_name, plan_name }
import ./helpers { earlier_pictures }
import ./pictures
import ./puzzle { Puzzle }
import ./riddle { Riddle }

with Fs, Disk, FileInfo, FileControl = FakeDisk.new()

// Returns the pictures of a riddle with this many cases. Each holds just the riddle's name, and
// what marks it as ours.
fn riddle_named(riddle: Str, cases: Int) -> List<Picture> {
  var headed: List<(Text, Text)> = [
    (plan_name, "Make a plan"),
    (plan_answer_name, "Answer: a plan with 3 weighings"),
  ]
  for number in 1..=cases {
    headed.push((case_name(number), "Case {number} of {cases}: Name the coin"))
    headed.push((case_answer_name(number), "Answer to case {number} of {cases}"))
  }

  body = "<text>Find the False Coin, {riddle}</text><g class=\"coin\" transform=\"scale(1)\"/>"
  headed.map(((name, heading)) => Picture {
    name,
    svg: "<text font-size=\"28\">{heading}</text>{body}",
  })
}

// Returns what a visitor sees in the folder, which leaves out the hidden file of an unfinished
// save.
fn in_folder() -> Set<Picture> {
  names = io.list_names("club").filter(name => not name.starts_with("."))
  Set.of(names.map(name => Picture { name, svg: io.read_text("club/{name}") }))
}

fn is_part_of(riddle: [Picture]) -> Bool { Set.of(riddle).has_all(in_folder()) }

test "a save that's cut short at any point leaves pictures of only one riddle" {
  (old_cases, new_cases) = each((2, 1), (1, 2))
  earlier = riddle_named("earlier", old_cases)
  later = riddle_named("later", new_cases)
  save("club", earlier)

  // The disk fails one change, or loses power there. The last choices come after the save's end.
  change = each(0..50)
  is_power_cut = each(false, true)
  if is_power_cut { Disk.power_loss_after = change } else { Fs.failing_changes = [change] }
  var is_saved = true
  save("club", later) catch _ { is_saved = false }
  Fs.failing_changes = []
  if is_power_cut { Disk.restart(each(0..4)) }

  expect is_part_of(earlier) or is_part_of(later)
  if change == 0 { expect not is_saved }
  if change == 49 { expect is_saved }
  if is_saved { expect in_folder() == Set.of(later) }

  save("club", later)
  expect in_folder() == Set.of(later)
}

test "every picture of the longest riddle is replaced, and nobody else's file" {
  // A tree of three weighings has 39 branches, and none of them gives more than two cases.
  save("club", riddle_named("earlier", 2 * 39))
  others = ["notes.txt", "plan.png", "case-01-mine.svg", "case-1.svg", "my-plan.svg"].map(
    name => Picture { name, svg: "mine" }
  )
  for other in others { io.save("club/{other.name}", other.svg) }

  later = riddle_named("later", 0)
  save("club", later)
  expect in_folder() == Set.of(later + others)
}

test "nothing is written if an old picture can't be removed" {
  earlier = riddle_named("earlier", 1)
  save("club", earlier)
  Fs.denied = ["club/{each(earlier).name}"]
  expect save("club", riddle_named("later", 0)) fails io.Error { reason: :denied, .. }
  Fs.denied = []
  expect is_part_of(earlier)
}

test "nothing changes if someone else's file has a picture's name" {
  earlier = riddle_named("earlier", 2)
  save("club", earlier)
  name = each(riddle_named("any", 3)).name
  io.save(
    "club/{name}",
    each(
      "",
      "<svg><text>Find the False Coin</text><text>Thursday, room 4</text></svg>",
      `<svg><g class="coin" transform="scale(2)"/></svg>`,
    ),
  )

  before = in_folder()
  expect save("club", riddle_named("later", 1)) fails NameTaken { name }
  expect in_folder() == before
}

test "a folder or a link that has a picture's name is kept" {
  save("club", riddle_named("earlier", 1))
  taken: Path = "club/case-02.svg"
  if each(false, true) {
    io.make_folders(taken)
  } else {
    file_details.make_symlink(each("plan.svg", "nowhere"), taken)
  }

  before = io.list("club")
  expect save("club", riddle_named("later", 0)) fails NameTaken { name: "case-02.svg" }
  expect io.list("club") == before
}

// Returns pictures of every kind, from today's version and an earlier one. Case 1's number is the
// start of case 10's.
fn sample_pictures() -> List<Picture> {
  riddle = Riddle(Puzzle { coins: 12, fault: :heavy }, none, seed: 1)
  todays = pictures.draw(CardSet(riddle, cases_wanted: 10, has_hints: false))
  expect todays.size == 22
  todays + earlier_pictures.map(((name, contents)) => Picture { name, svg: contents.utf8_lossy() })
}

fn title_of(picture: Picture) -> Text {
  (picture.svg.cut_text("<title>").1 else panic("every picture has a title")).cut('<').0
}

// Returns files that a leader might make from `card`, and save under the name of `other`.
fn made_from(card: Picture, other: Picture) -> List<Text> {
  title = "<title>{title_of(card)}</title>"
  retitled = card.svg.replace(title, "<title>{title_of(other)}</title>")
  [
    card.svg,
    card.svg.replace(title, ""),
    card.svg.replace(">{title_of(card)}</text>", ">{title_of(other)}</text>"),
    card.svg.replace(title_of(card), ""),
    retitled,
    retitled.replace(title_of(card), "Warm-up"),
    "<svg><text>Thursday</text>{card.svg}</svg>",
    "<svg>{card.svg}{other.svg}</svg>",
    "<svg>{other.svg}{card.svg}</svg>",
    "<svg>{other.svg}{card.svg.replace(title, "")}</svg>",
    "<svg>{other.svg}{card.svg.replace(title, "").replace(`"`, "'")}</svg>",
  ]
}

test "any picture is replaced under its own name, and kept under any other, even in a drawing" {
  set_time_limit(120s)
  samples = sample_pictures()
  named = each(samples)
  file: Path = "club/{named.name}"
  io.make_folders("club")
  for card in samples.filter(card => card.name != named.name) {
    for mine in made_from(card, named) {
      io.save(file, mine)
      expect save("club", samples[..2]) fails NameTaken { name: named.name }
      expect io.read_text(file) == mine and io.list_names("club") == [named.name]
    }
  }

  io.save(file, named.svg)
  save("club", [])
  expect io.list_names("club").is_empty()
}
