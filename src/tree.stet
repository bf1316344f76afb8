// The answer to the plan card: the whole decision tree, growing from left to right.
import markup
import ./balance { Outcome, Weighing }
import ./card_set { CardSet }
import ./drawing
import ./imprint
import ./plan { Plan }
import ./puzzle { Puzzle, Standing, Suspect }
import ./svg { Point, Style }
import ./wording

const margin = 40
const header_height = 168

// This leaves room for the heading and the small print around a small tree.
const least_width = 880

// A weighing's box is a little shorter than the three leaves that may follow it.
const leaf_height = 58
const box_height = 162
const box_width = 216
const leaf_width = 160
const branch_length = 128

// A browser only shrinks a large picture so far to print it, and then cuts it off. This makes the
// picture as large as the paper, and its viewBox then scales the tree to fit.
const fit_to_paper: Html = """
  <style>@media print \{ svg:root \{ width: 100%; height: 100% } }</style>

  """

// A drawn part of the tree. A branch joins it on its left edge, `joint` below its top.
data Subtree { picture: Html, height: Int, joint: Int }

// A later run only replaces a tree that has its imprint and a coin: see imprint.stet.
pub fn picture(set: CardSet) -> Text {
  riddle = set.riddle
  depth = riddle.plan.depth()
  root = subtree(riddle.plan, riddle.puzzle, riddle.puzzle.suspects(), number: 1)
  width = max(least_width, 2 * margin + depth * (box_width + branch_length) + leaf_width)
  height = header_height + root.height + margin
  heading = imprint.tree_heading(depth)
  svg.document(heading, width, height, [
    fit_to_paper,
    imprint.heading(heading, Point { x: margin, y: 58 }, svg.ink),
    imprint.game_name(Point { x: width - margin, y: 56 }, size: 15, svg.faint),
    svg.paragraph(
      wording.setting(riddle.puzzle),
      Point { x: margin, y: 90 },
      least_width - 2 * margin,
      Style { size: 17 },
    ),
    legend(riddle.puzzle, Point { x: margin, y: 144 }),
    svg.group("tree", Point { x: margin, y: header_height }, [root.picture]),
    imprint.small_print(set, Point { x: width - margin, y: height - 16 }),
  ])
}

fn legend(puzzle: Puzzle, at: Point) -> Html {
  shown: List<Standing> = match puzzle.fault {
    :heavy => [:maybe_heavy, :cleared]
    :light => [:maybe_light, :cleared]
    :unknown => Standing.all
  }

  var parts = List<Html>()
  for index, known in shown {
    x = index * 190
    parts.push("<circle cx='{x + 9}' r='9' fill='{drawing.fill_of(known)}' stroke='{svg.faint}'/>")
    parts.push(svg.text(wording.standing(known), Point { x: x + 25, y: 5 }, Style { size: 14 }))
  }

  svg.group("legend", at, parts)
}

// `suspects` are those that reach this part of the plan, and `number` counts its first weighing.
fn subtree(plan: Plan, puzzle: Puzzle, suspects: [Suspect], number: Int) -> Subtree {
  weighing = match plan {
    :weigh(first, ..) => first
    :cannot_happen => return leaf([
      svg.text("cannot happen", Point { x: 8, y: 5 }, Style { size: 14, color: svg.faint }),
    ])
    :found(culprit) => return leaf([
      drawing.coin(culprit.coin, Point { x: 18, y: 0 }, [culprit], scale: 1.25),
      svg.text(wording.verdict(culprit), Point { x: 44, y: 5 }, Style { size: 15, is_bold: true }),
    ])
  }

  var children = List<(Outcome, Int, Subtree)>(), height = 0, joint = 0
  for (outcome, rest) in plan.branches() {
    child = subtree(rest, puzzle, weighing.narrow(suspects, outcome), number + 1)
    if outcome == :level { joint = height + child.joint }
    children.push((outcome, height, child))
    height += child.height
  }

  var parts = children.map(((outcome, top, child)) => branch(outcome, joint, top, child))
  parts.push(box(weighing, suspects, number, Point { x: 0, y: joint - box_height / 2 }))
  Subtree { picture: Html.join(parts), height, joint }
}

fn leaf(parts: [Html]) -> Subtree {
  joint = leaf_height / 2
  Subtree {
    picture: svg.group("leaf", Point { x: 0, y: joint }, parts),
    height: leaf_height,
    joint,
  }
}

// Draws a labeled line from the box whose middle is at `from`, to a child whose top is at `top`.
fn branch(outcome: Outcome, from: Int, top: Int, child: Subtree) -> Html {
  fork = box_width + 16
  end = Point { x: box_width + branch_length, y: top + child.joint }
  line: Html = """
    <path d="M{box_width} {from} H{fork} V{end.y} H{end.x}" fill="none" stroke="{svg.faint}" stroke-width="1.6" stroke-linejoin="round"/>

    """

  label = Point { x: (fork + end.x) / 2, y: end.y - 7 }
  svg.group("branch", Point { x: 0, y: 0 }, [
    line,
    svg.text(wording.outcome(outcome), label, Style { size: 13, anchor: :middle }),
    svg.group("then", Point { x: end.x, y: top }, [child.picture]),
  ])
}

fn box(weighing: Weighing, suspects: [Suspect], number: Int, corner: Point) -> Html {
  frame: Html = """
    <rect width="{box_width}" height="{box_height}" rx="10" fill="#fff" stroke="{svg.rule}" stroke-width="1.6"/>

    """

  var parts: List<Html> = [
    frame,
    svg.text("Weighing {number}", Point { x: 10, y: 19 }, Style { size: 13, is_bold: true }),
    svg.text(
      wording.possibilities(suspects.size),
      Point { x: box_width - 10, y: 19 },
      Style { size: 12, color: svg.faint, anchor: :end },
    ),
    drawing.scales(weighing, :level, Point { x: box_width / 2, y: 123 }, suspects, scale: 0.88),
  ]

  for index, line in wording.suspect_lines(suspects) {
    parts.push(
      svg.text(
        line,
        Point { x: box_width / 2, y: 139 + 15 * index },
        Style { size: 12, anchor: :middle },
      )
    )
  }

  svg.group("weighing", corner, parts)
}
