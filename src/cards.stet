// The cards that the leader hands out. They have the shape of an A5 sheet on its side.
import markup
import ./balance { Outcome, Weighing }
import ./card_set { CardSet }
import ./detective { Case }
import ./drawing
import ./imprint
import ./puzzle { Suspect }
import ./svg { Point, Style }
import ./wording

const width = 840
const height = 594
const margin = 48
const text_width = width - 2 * margin
const middle = width / 2

const question_color = "#1f5560"
const answer_color = "#8a3b2a"

// A case's weighings stand side by side. Three are enough for a dozen coins, and that many fit.
const slot_width = 256

pub fn plan_card(set: CardSet) -> Text {
  riddle = set.riddle
  card(set, imprint.plan_heading, question_color, [
    drawing.coin_row(riddle.puzzle.coins_at_hand(), Point { x: middle, y: 204 }, none, scale: 1.6),
    drawing.scales(Weighing {}, :level, Point { x: middle, y: 366 }, none, scale: 1.9),
    headline(wording.plan_question(riddle), y: 424),
    remark(wording.plan_rules, y: 492),
  ])
}

pub fn case_card(set: CardSet, number: Int) -> Text {
  require 1 <= number <= set.cases.size

  // The only suspects that a question card lists are its own hint, and only if that was asked for.
  claim before wording.suspect_lines(listed) {
    set.has_hints
      and any Case.hint(hinted) returned hint { hinted == set.cases[number - 1] and hint == listed }
  }

  case = set.cases[number - 1]
  var slots = List<Html>()
  for index, clue in case.clues {
    notes = if set.has_hints and index == 0 { hint_lines(case) } else { [] }
    slots.push(slot(clue.weighing, clue.outcome, none, wording.outcome(clue.outcome), notes))
  }

  if case.task is :choose_last_weighing(_) {
    slots.push(slot(Weighing {}, :level, none, "your choice", []))
  }

  card(set, imprint.case_heading(set, number, case.task), question_color, [
    side_by_side(slots),
    headline(wording.case_question(case), y: 396),
    remark(wording.case_advice(case.task), y: 470),
    drawing.coin_row(case.puzzle.coins_at_hand(), Point { x: middle, y: 516 }, none, scale: 1.5),
  ])
}

fn hint_lines(case: Case) -> List<Text> {
  suspects = case.hint() else return []
  wording.suspect_lines(suspects)
}

// Shows the same weighings again, with the suspects that each one leaves.
pub fn answer_card(set: CardSet, number: Int) -> Text {
  require 1 <= number <= set.cases.size

  case = set.cases[number - 1]
  var slots = List<Html>()
  for index, clue in case.clues {
    before = case.suspects_after(index)
    notes = wording.suspect_lines(case.suspects_after(index + 1))
    slots.push(slot(clue.weighing, clue.outcome, before, wording.outcome(clue.outcome), notes))
  }

  remaining = case.suspects_after(case.clues.size)
  if case.task is :choose_last_weighing(last) {
    slots.push(slot(last, :level, remaining, "one way to finish", []))
  }

  card(set, imprint.answer_heading(set, number), answer_color, [
    side_by_side(slots),
    headline(wording.case_answer(case.task), y: 414),
    remark(wording.case_reason(case), y: 444),
    drawing.coin_row(
      case.puzzle.coins_at_hand(),
      Point { x: middle, y: 516 },
      remaining,
      scale: 1.5,
    ),
  ])
}

// Draws a balance that stands on the origin, with its caption and notes below.
fn slot(
  weighing: Weighing,
  tilt: Outcome,
  suspects: [Suspect]?,
  caption: Str,
  notes: [Text],
) -> Html {
  var parts: List<Html> = [
    drawing.scales(weighing, tilt, Point { x: 0, y: 0 }, suspects),
    svg.text(caption, Point { x: 0, y: 22 }, Style { size: 16, is_bold: true, anchor: :middle }),
  ]

  for index, note in notes {
    parts.push(
      svg.text(note, Point { x: 0, y: 41 + 17 * index }, Style { size: 14, anchor: :middle })
    )
  }

  Html.join(parts)
}

fn side_by_side(slots: [Html]) -> Html {
  var parts = List<Html>()
  for index, picture in slots {
    x = middle + (2 * index + 1 - slots.size) * slot_width / 2
    label = svg.text(
      "Weighing {index + 1}",
      Point { x: 0, y: -133 },
      Style { size: 15, color: svg.faint, anchor: :middle },
    )
    parts.push(svg.group("slot", Point { x, y: 314 }, [label, picture]))
  }

  Html.join(parts)
}

fn headline(words: Str, y: Int) -> Html {
  svg.paragraph(words, Point { x: margin, y }, text_width, Style { size: 21, is_bold: true })
}

fn remark(words: Str, y: Int) -> Html {
  svg.paragraph(words, Point { x: margin, y }, text_width, Style { size: 16, color: svg.faint })
}

// Every card states the whole puzzle, so that it can be handed out alone, and how to make it again.
// A later run only replaces a card that has its imprint and a coin: see imprint.stet.
fn card(set: CardSet, heading: Str, color: Str, body: [Html]) -> Text {
  frame: Html = """
    <rect x="16" y="16" width="{width - 32}" height="{height - 32}" rx="14" fill="none" stroke="{color}" stroke-width="3"/>
    <path d="M16 84 V30 q0 -14 14 -14 H{width - 30} q14 0 14 14 V84 Z" fill="{color}"/>

    """

  var parts: List<Html> = [
    frame,
    imprint.heading(heading, Point { x: margin, y: 61 }, svg.paper),
    imprint.game_name(Point { x: width - margin, y: 59 }, size: 17, svg.paper),
    svg.paragraph(
      wording.setting(set.riddle.puzzle),
      Point { x: margin, y: 118 },
      text_width,
      Style { size: 17 },
    ),
    imprint.small_print(set, Point { x: width - 32, y: height - 27 }),
  ]

  parts.extend(body)
  svg.document(heading, width, height, parts)
}
