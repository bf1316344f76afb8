# Find the False Coin

Makes weighing riddles for a math club. Choose up to a dozen coins, and the command searches for a
shortest plan on a two-pan balance, and saves SVG cards and their answers.

    stet build -o tmp/false-coin
    tmp/false-coin --out tmp/dozen
    tmp/false-coin --out tmp/nine --coins 9 --fault light --cases 3 --seed 7
    tmp/false-coin --out tmp/four --coins 4 --weighings 2 --good-coin
    tmp/false-coin --out tmp/four --coins 4 --weighings 2    # refused: it takes 3

| Option | What it chooses | Default |
|-|-|-|
| `-o --out FOLDER` | where to save the pictures | required |
| `-c --coins N` | how many coins may be false, from 1 to 12 | 12 |
| `-f --fault NAME` | whether the false one is `heavy`, `light` or `unknown` | `unknown` |
| `-g --good-coin` | one more coin, G, that's known to be good | none |
| `-w --weighings N` | how many weighings are allowed | the fewest that are enough |
| `-n --cases N` | how many detective cards to make | 6 |
| `--seed N` | which plan and cases. It's printed on every card | a fresh one |

`plan.svg` asks for a plan, and `plan-answer.svg` is the complete tree of pictured weighings. Each
`case-NN.svg` shows the results along one branch, and asks the club to round up the suspects, name
the coin, or choose the last weighing. Its answer is in `case-NN-answer.svg`. The cases show parts
of the plan, so hand them out after the plan card, or as hints. A run replaces all files in the
folder that have such names, and leaves the rest alone.

It exits with 1 if the weighings can't be enough, 2 for a wrong option, and 3 if it can't write.

## What's proved
These hold for every plan and case that the program makes, before they're drawn.
- Every weighing has the same number of coins on each pan, and uses only coins that the club has.
- Whichever coin is false, the plan ends at a leaf that names it and its weight, within the allowed
  weighings. The outcomes are those of a balance whose heavier pan sinks.
- A case's answer follows from its clues: the named coin is the only one that fits, the list has
  exactly the suspects that fit, and the last weighing tells all of those apart.
- When a count shows that the weighings have too few outcomes, no plan at all could succeed.
- Nothing is saved or removed unless a riddle was made.

## What's only tested
- That the search finds a plan whenever there is one, and a shortest one. All 72 puzzles are
  compared with the textbook formula. Refusals that don't come from counting happen only up to four
  coins, and are compared with trying every weighing.
- That the pictures and their words match the plan. A script, which needs Python 3, reads back
  every card of all 72 puzzles and works out the answers from what's drawn.
- The choice of cases, the options, and which files a run replaces.
