// The cards that the leader hands out. They have the shape of an A5 sheet on its side.
import markup
import ./balance { Weighing }
import ./drawing
import ./riddle { Riddle }
import ./svg { Point, Style }
import ./wording

const width = 840
const height = 594
const margin = 48
const text_width = width - 2 * margin
const middle = width / 2

const question_color = "#1f5560"

pub fn plan_card(riddle: Riddle) -> Text {
  card(riddle, "Make a plan", question_color, [
    drawing.coin_row(riddle.puzzle.coins_at_hand(), Point { x: middle, y: 204 }, none, scale: 1.6),
    drawing.scales(Weighing {}, :level, Point { x: middle, y: 366 }, none, scale: 1.9),
    question(wording.plan_question(riddle), y: 424),
    svg.paragraph(wording.plan_rules, Point { x: margin, y: 492 }, text_width, Style {
      size: 16,
      color: svg.faint,
    }),
  ])
}

fn question(words: Str, y: Int) -> Html {
  svg.paragraph(words, Point { x: margin, y }, text_width, Style { size: 21, is_bold: true })
}

// Every card states the whole puzzle, so that it can be handed out alone.
fn card(riddle: Riddle, title: Str, color: Str, body: [Html]) -> Text {
  frame: Html = """
    <rect x="16" y="16" width="{width - 32}" height="{height - 32}" rx="14" fill="none" stroke="{color}" stroke-width="3"/>
    <path d="M16 84 V30 q0 -14 14 -14 H{width - 30} q14 0 14 14 V84 Z" fill="{color}"/>

    """

  var parts: List<Html> = [
    frame,
    svg.text(
      title,
      Point { x: margin, y: 61 },
      Style { size: 28, color: svg.paper, is_bold: true },
    ),
    svg.text(
      "Find the False Coin",
      Point { x: width - margin, y: 59 },
      Style { size: 17, color: svg.paper, anchor: :end },
    ),
    svg.paragraph(wording.setting(riddle.puzzle), Point { x: margin, y: 118 }, text_width, Style {
      size: 17,
    }),
    svg.text(
      "Seed {riddle.seed}",
      Point { x: width - 32, y: height - 27 },
      Style { size: 11, color: svg.faint, anchor: :end },
    ),
  ]

  parts.extend(body)
  svg.document(title, width, height, parts)
}
