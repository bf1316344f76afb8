// Leaders have these in their folders, so this test spells them for itself. When a picture is drawn
// in a new way, add to it and change nothing.
test "what any version has written is recognized, whatever is drawn today" {
  (name, words) = each(
    ("plan.svg", "Make a plan"),
    ("plan-answer.svg", "Answer: a plan with 1 weighing"),
    ("case-03.svg", "Case 3: Name the coin"),
    ("case-03.svg", "Case 3 of 8: Name the coin"),
    ("case-03-answer.svg", "Answer to case 3"),
    ("case-03-answer.svg", "Answer to case 3 of 8"),
  )

  title = each("Find the False Coin", "Find the False Coin, seed 5")
  written = """
    <title>{words}</title>
    <text x="48" y="61" font-size="28" font-weight="bold">{words}</text>
    <text x="792" y="59" font-size="17" font-weight="normal">{title}</text>
    <g class="coin" transform="translate(0 0) scale(1)"></g>
    """

  expect is_our_picture(name, written)
  expect not is_our_picture("case-04.svg", written)
}
