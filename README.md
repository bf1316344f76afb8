# Find the False Coin

Makes weighing riddles for a math club. Choose up to a dozen coins, and the command searches for a
shortest plan on a two-pan balance, and saves SVG cards and their answers. It also marks a
member's own plan.

    stet build -o tmp/false-coin
    tmp/false-coin --out tmp/dozen
    tmp/false-coin --out tmp/nine --coins 9 --fault light --cases 3 --seed 7
    tmp/false-coin --out tmp/beginners --seed 1 --hints
    tmp/false-coin --out tmp/four --coins 4 --weighings 2 --good-coin
    tmp/false-coin --out tmp/four --coins 4 --weighings 2    # refused: it takes 3

| Option | What it chooses | Default |
|-|-|-|
| `-o --out FOLDER` | where to save the pictures | required, except with `--check` |
| `-c --coins N` | how many coins may be false, from 1 to 12 | 12 |
| `-f --fault NAME` | whether the false one is `heavy`, `light` or `unknown` | `unknown` |
| `-g --good-coin` | one more coin, G, that's known to be good | none |
| `-w --weighings N` | how many weighings are allowed | the fewest that are enough |
| `-n --cases N` | how many detective cards to make | 6 |
| `--seed N` | which plan and cases | a fresh one |
| `--hints` | show the suspects that each case's first weighing leaves | no hints |
| `--check FILE` | a member's plan to mark, in place of `--out` | none |
| `--card N` | with `--check`, `-c`, `-f`, `-n` and `--seed`, the "Finish the job" case that it answers | the plan card |

`plan.svg` asks for a plan, and `plan-answer.svg` is the complete tree of pictured weighings. Each
`case-NN.svg` shows the results along one branch, and asks the club to round up the suspects, name
the coin, or choose the last weighing. Its answer is in `case-NN-answer.svg`. The cases show parts
of the plan, so hand them out after the plan card, or as hints. With Chromium's defaults, the tree
prints whole on one page of Letter or A4.

A run replaces the earlier riddle's pictures in the folder, and leaves the rest alone. It only takes
a picture for its own if the heading goes with the file's name: the plan or that case's number, and
question or answer. If anything else has a picture's name, such as case 2 renamed to `case-07.svg`,
the run names it, changes nothing and exits with 3. That rule has a limit: a card whose heading still
goes with its name may be replaced, even if you've edited it or made it part of a larger drawing. To
keep one, give it a name that no picture has. `my-card.svg` is always safe.

For beginners, `--hints` prints the suspects that a case's first weighing leaves, under that
weighing's caption. With `--seed 1 --hints`, case 2 has this under "left pan sinks":

    may be heavy: 1–4
    may be light: 5–8

A "Round up the suspects" or "Name the coin" card with only one weighing gets no hint, since that
would be its answer. A hint may give the coin if its weight is still to be found. It may also be the
answer to a card with a lower number, so hand the cards out in order. The plan and the cases are the
same as without `--hints`.

Every picture has a line like this in small print, and the printed summary ends with it:

    Make again with: --coins 12 --fault unknown --weighings 3 --cases 8 --seed 5

Type those options, with `--out` and any folder, to get that whole set of pictures again. The line
gives the weighings that the plan card allows, the number of cases that were made, and the seed that
was used. It ends with `--hints` if that was given. An older card that only says "Seed 5" needs that
seed and the options that it was made with, including `--cases`.

It exits with 1 if the weighings can't be enough, 2 for a wrong option or a bad line in a plan, 3 if
it can't read, save or print, and 4 if a member's plan isn't right.

## Marking a member's plan
Write a line for each step, in any order:

    # Ann's plan for nine coins
    start: 1 2 3 v 4 5 6
    L: 4 v 5
    LL: 4 light
    R: 1 v 9
    RE: 2 v 3

A place is `start`, or the results so far: `L` (left pan sinks), `E` (level), `R` (right pan sinks).
After it comes a weighing, or a coin with `heavy` or `light`. Naming the coin is optional, and `G` is
the good coin. Capitals, extra spaces, blank lines and lines that begin with `#` are ignored.

A line ends at LF, CR, CR LF, a vertical tab, a form feed, U+0085, U+2028 or U+2029. A file may mix
them, and line numbers count them all.

The usual options give the puzzle and the allowed weighings, so you can paste a card's "Make again
with" options. `--hints` is ignored, and nothing is saved.
`tmp/false-coin --check ann.txt --coins 9 --fault light` prints:

    start: 1 2 3 v 4 5 6 splits 9 into 3/3/3
    L: 4 v 5 splits 3 into 1/1/1
    LL: wrong: says 4 light, but coin 5 is light
    LE: coin 6 is light
    LR: coin 4 is light
    E: unfinished: 7 light, 8 light, 9 light; takes 1 more
    R: 1 v 9 splits 3 into 0/2/1; mistake: E takes 1 more, with 0 left
    RE: 2 v 3 splits 2 into 1/0/1; over the limit
    REL: coin 3 is light
    RER: coin 2 is light
    RR: coin 1 is light
    Not right: 3 of 9 found in time.

The report holds answers, so keep it from the club. It has a line for each place that some
possibility reaches. A weighing counts the possibilities before it, and after L, E and R. It's a
mistake if the job could still have been finished in time, but after some result it can't. "Takes"
is the fewest further weighings that always tell the possibilities apart.

To mark an answer to a "Finish the job" card, add its number to all of the card's options. `start` is
then after the card's clues, and one weighing is allowed:

    tmp/false-coin --check bo.txt --card 7 --coins 12 --fault unknown --weighings 3 --cases 8 --seed 5

`--card` needs `--check`, `--coins`, `--fault`, `--cases` and `--seed`, in long or short form, even
where the default would do. `--weighings` is optional. A forgotten `--good-coin` can't be noticed,
and the answer may then be marked against another card, so copy the whole line.

A bad line gets its number and the reason, and no report. A line is bad if it has another form, a
coin that the club lacks, a coin twice, empty or unequal pans, a place that's already been given, or
a place that doesn't directly follow a weighing in the file.

## What's proved
The proofs are about the plans, cases and marks that the program works out. Reading the options and
a member's file is only tested. So are the pictures, the printed words and the exit codes.

Riddles:
- A riddle has the coins, fault and good coin that the leader chose, and the weighings and seed if
  those were given.
- Every weighing has the same number of coins on each pan, and uses only coins that the club has.
  The search checks each weighing for this before it uses it.
- Whichever coin is false, the plan names it and its weight within the allowed weighings, on a
  balance whose heavier pan sinks.
- These refusals are right, because no plan could succeed: weighings with fewer outcomes than there
  are possibilities, and, with an unknown fault and no good coin, 1 or 2 coins, or 4 coins in 2
  weighings. That nothing else is refused, and the number that a refusal says it would take, are
  only tested.
- The puzzle, weighings and seed for the "Make again with" line give the same plan again. That the
  line gives the same cases and pictures is only tested.

Cases:
- A case is about the riddle's puzzle, and its answer follows from its clues. The named coin is the
  only one that fits, the list has exactly the suspects that fit, and the last weighing tells all of
  those apart. That the clues can really happen is only tested.
- No case shows the clues of a "Finish the job" in its set, followed by that card's answer.
- A hint has exactly the possibilities that fit its case's first weighing. It's left out just when
  it would be that case's answer. It may still be the answer to another case. That such a case
  always has a lower number is only tested.
- A question card is only given its own case's hint, and only with `--hints`.

Saving:
- Nothing is saved or removed unless a riddle was made.
- A run overwrites no file, and only removes one that it has read and taken for its own picture of
  that name. Telling its pictures from other files, and reading their headings, are only tested.
- A run does all its removing before it writes anything, and writes nothing if a removal fails. It
  removes as many files as it found old pictures. That no old picture is left is only tested.

Marking a member's plan:
- A possibility counts as found exactly when following the plan singles it out, names nothing else,
  and takes no more than the allowed weighings. A plan is right exactly when all of them are found.
- A guess gets no credit. If a possibility counts as found, no other shows the same results in the
  allowed weighings.
- A plan is marked against every possibility of the leader's puzzle. With `--card`, it's marked
  against those that fit a "Finish the job" case's clues, and one weighing is allowed. That case is
  dealt with the coins, fault, number of cases and seed that were typed, and never with a default.
  That it's the printed case with that number is only tested.
- A plan is only accepted if its pans are equal and not empty, and the club has all of its coins.
- The file is only read once the puzzle and the card are accepted. A file that's unreadable or
  refused gets no report.
- Checking never changes a file.

## What's only tested
- That the search finds a plan whenever there is one, and a shortest one. All 72 puzzles are
  compared with the textbook formula, and those of up to five coins with trying every weighing.
- The pictures and the printed summary. A script, which needs Python 3, reads back every card of all
  72 puzzles, with two seeds each. It follows the tree's lines across the page, reads the colors by
  the legend, works out each answer from what's drawn, and checks every sentence, so a question card
  can't hold its answer. It measures text as Helvetica or Arial, and other fonts may be wider.
- That `--hints` adds the hints and its word on the line, and changes no other byte. That script
  makes each set again with it, and checks each hint against the first balance that's drawn.
- That without `--hints` the pictures and summaries are as they were before, by a checksum of all 72
  puzzles with one seed each. It leaves out the tree's one line that only applies to printing.
- That every puzzle's tree prints whole on one page. A script prints them with Chromium, on Letter
  and A4, and reads back the PDF. It's skipped if there's no Chromium. Other browsers aren't tried.
- That the kinds of case are mixed evenly and come easiest first, and that they only run out when no
  other could be added. All 72 puzzles are tried, and the mix is compared with the best possible.
- That a card under another picture's name is kept. Each picture of a set of ten cases, and of an
  earlier version's set, is tried under every other name, alone, edited and in a larger drawing.
- That a save which is cut short leaves pictures of only one riddle, with a disk error or a power
  cut at each step, and that two runs at once don't mix their cards.
- That a picture's line makes the whole set again, byte for byte, with generated options and for all
  72 puzzles, also where the cases ran out.
- That plans and cases are the same as those already in print, by checksums of all 72 puzzles with
  four seeds, and that an earlier version's folder is replaced.
- Which lines of a plan are bad, and each place's line in the report, with its splits, "takes" and
  mistakes. A script compares over 1,000 random plans, for every puzzle and for printed cards, with a
  separate model. Up to four coins, "takes" is also compared with trying every weighing.
- That a plan's line ends make no difference, with generated mixes of all eight.
- The options and the exit codes.

Indexes and arithmetic that the compiler couldn't prove safe are checked at run time.
