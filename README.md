# Find the False Coin

This command makes weighing riddles for a math club. Of up to a dozen coins, exactly one is false,
and the club has to find it with a two-pan balance. The command searches for a shortest plan, and
saves question cards and their answers as SVG pictures. It can also mark a member's own plan.

From the project's folder, build the command, and make a riddle about nine coins:

    stet build -o tmp/false-coin
    tmp/false-coin --out tmp/nine --coins 9 --fault light --cases 3 --seed 7

The second command prints:

    These 9 coins look alike, but exactly one is false. It is a little lighter than a true coin.
    Make a plan that always finds the false coin in at most 2 weighings.

    Saved in tmp/nine, with seed 7:
      plan.svg     Make a plan
      case-01.svg  Round up the suspects
      case-02.svg  Name the coin
      case-03.svg  Finish the job
    Each card's answer is beside it, in NAME-answer.svg.
    Make again with: --coins 9 --fault light --weighings 2 --cases 3 --seed 7

It saves eight pictures in `tmp/nine`, which you can open and print in a browser:

- `plan.svg` asks for a plan, and `plan-answer.svg` is the complete tree of pictured weighings. With
  Chromium's defaults, the tree prints whole on one page of Letter or A4.
- `case-01.svg` to `case-03.svg` are detective cases. Each shows the results along one branch of the
  plan, and asks the club to round up the suspects, name the coin, or choose the last weighing.
- `case-01-answer.svg` to `case-03-answer.svg` are their answers.

The cases show parts of the plan, so hand them out after the plan card, or to a member who's stuck.

## Options
| Option | What it chooses | Default |
|-|-|-|
| `-o --out FOLDER` | where to save the pictures | required, except with `--check` |
| `-c --coins N` | how many coins may be false, from 1 to 12 | 12 |
| `-f --fault NAME` | whether the false one is `heavy`, `light` or `unknown` | `unknown` |
| `-g --good-coin` | one more coin, G, that's known to be good | none |
| `-w --weighings N` | how many weighings are allowed | the fewest that are enough |
| `-n --cases N` | how many detective cards to make | 6 |
| `--seed N` | which plan and cases | a fresh one |
| `--hints` | show the suspects that each case's first weighing leaves | no hints |
| `--check FILE` | a member's plan to mark, in place of `--out` | none |
| `--card N` | with `--check`, `-c`, `-f`, `-n` and `--seed`, the "Finish the job" case that it answers | the plan card |

If the fault is unknown, the club also has to tell whether the false coin is heavy or light. If the
allowed weighings can't be enough, the command says so and saves nothing. For example, it refuses
`--coins 4 --weighings 2`, unless you add `--good-coin`.

The command exits with 1 if the weighings can't be enough, 2 for a wrong option or a bad line in a
plan, 3 if it can't read, save or print, and 4 if a member's plan isn't right.

## Using a folder again
A run replaces the earlier riddle's pictures in the folder, and leaves the rest alone. It only takes
a picture for its own if the heading goes with the file's name: the plan or that case's number, and
question or answer. If anything else has a picture's name, such as case 2 renamed to `case-07.svg`,
the run names it, changes nothing and exits with 3. That rule has a limit: a card whose heading still
goes with its name may be replaced, even if you've edited it or made it part of a larger drawing. To
keep one, give it a name that no picture has. `my-card.svg` is always safe.

## Hints
For beginners, `--hints` prints the suspects that a case's first weighing leaves, under that
weighing's caption. With `--seed 1 --hints`, case 2 has this under "left pan sinks":

    may be heavy: 1–4
    may be light: 5–8

A "Round up the suspects" or "Name the coin" card with only one weighing gets no hint, since that
would be its answer. A hint may give the coin if its weight is still to be found. It may also be the
answer to a card with a lower number, so hand the cards out in order. The plan and the cases are the
same as without `--hints`.

## Making a set again
Every picture has a line like this in small print, and the printed summary ends with it:

    Make again with: --coins 12 --fault unknown --weighings 3 --cases 8 --seed 5

Type those options, with `--out` and any folder, to get that whole set of pictures again. The line
gives the weighings that the plan card allows, the number of cases that were made, and the seed that
was used. It ends with `--hints` if that was given. An older card that only says "Seed 5" needs that
seed and the options that it was made with, including `--cases`.

## Marking a member's plan
Write the plan in a file, with a line for each step, and give it to `--check`:

    cat > tmp/ann.txt <<END
    # Ann's plan for nine coins
    start: 1 2 3 v 4 5 6
    L: 4 v 5
    LL: 4 light
    R: 1 v 9
    RE: 2 v 3
    END
    tmp/false-coin --check tmp/ann.txt --coins 9 --fault light

Ann's plan isn't right, so the command exits with 4. It prints this report:

    start: 1 2 3 v 4 5 6 splits 9 into 3/3/3
    L: 4 v 5 splits 3 into 1/1/1
    LL: wrong: says 4 light, but coin 5 is light
    LE: coin 6 is light
    LR: coin 4 is light
    E: unfinished: 7 light, 8 light, 9 light; takes 1 more
    R: 1 v 9 splits 3 into 0/2/1; mistake: E takes 1 more, with 0 left
    RE: 2 v 3 splits 2 into 1/0/1; over the limit
    REL: coin 3 is light
    RER: coin 2 is light
    RR: coin 1 is light
    Not right: 3 of 9 found in time.

Each line of a plan begins with a place, which is `start`, or the results so far: `L` (left pan
sinks), `E` (level) and `R` (right pan sinks). After it comes a weighing, or a coin with `heavy` or
`light`. Naming the coin is optional, and `G` is the good coin. The lines may come in any order.
Capitals, extra spaces, blank lines and lines that begin with `#` are ignored.

The usual options give the puzzle and the allowed weighings, so you can paste a card's "Make again
with" options. `--hints` is ignored, and nothing is saved.

The report holds answers, so keep it from the club. It has a line for each place that some
possibility reaches. A weighing counts the possibilities before it, and after L, E and R. It's a
mistake if the job could still have been finished in time, but after some result it can't. "Takes"
is the fewest further weighings that always tell the possibilities apart.

A bad line gets its number and the reason, and no report. A line is bad if it has another form, a
coin that the club lacks, a coin twice, empty or unequal pans, a place that's already been given, or
a place that doesn't directly follow a weighing in the file.

A line ends at LF, CR, CR LF, a vertical tab, a form feed, U+0085, U+2028 or U+2029. A file may mix
them, and line numbers count them all.

## Marking an answer to a card
To mark an answer to a "Finish the job" card, add its number to all of the card's options. `start` is
then after the card's clues, and one weighing is allowed. Here is Bo's answer to case 3 of the nine
coins above:

    echo 'start: 4 v 6' > tmp/bo.txt
    tmp/false-coin --check tmp/bo.txt --card 3 --coins 9 --fault light --weighings 2 --cases 3 --seed 7

It's right, so the command exits with 0. It prints:

    start: 4 v 6 splits 3 into 1/1/1
    L: coin 6 is light
    E: coin 5 is light
    R: coin 4 is light
    Right: 3 of 3 found in time.

`--card` needs `--check`, `--coins`, `--fault`, `--cases` and `--seed`, in long or short form, even
where the default would do. `--weighings` is optional. A forgotten `--good-coin` can't be noticed,
and the answer may then be marked against another card, so copy the whole line.

## What's proved
The compiler proves these for every input. They're about the plans, cases and marks that the program
works out, before they're drawn or printed.

Riddles:
- A riddle has the coins, fault and good coin that the leader chose, and the weighings and seed if
  those were given.
- Every weighing has the same number of coins on each pan, and uses only coins that the club has.
  The search checks each weighing for this before it uses it.
- Whichever coin is false, the plan names it and its weight within the allowed weighings, on a
  balance whose heavier pan sinks.
- No plan could succeed if its weighings have fewer outcomes than there are possibilities. With an
  unknown fault and no good coin, none could succeed for 1 or 2 coins, or for 4 coins in 2 weighings.
  So those refusals are right.
- The same puzzle and seed give the same plan again, whenever the allowed weighings are enough for it.

Cases:
- A set's cases are dealt from its own riddle, and are no more than the leader asked for.
- A case is about the riddle's puzzle, and its answer follows from its clues. The named coin is the
  only one that fits, the list has exactly the suspects that fit, and the last weighing tells all of
  those apart.
- No case shows the clues of a "Finish the job" in its set, followed by that card's answer.
- A hint has exactly the possibilities that fit its case's first weighing. It's left out just when
  it would be that case's answer.
- A question card is only given its own case's hint, and only with `--hints`.

Saving:
- Nothing is saved or removed unless a riddle was made.
- A run overwrites no file, and only removes one that it has read and taken for its own picture of
  that name.
- A run does all its removing before it writes anything, and writes nothing if a removal fails. It
  removes as many files as it found old pictures.

Marking:
- A possibility counts as found exactly when following the plan singles it out, names nothing else,
  and takes no more than the allowed weighings. A plan is right exactly when all of them are found.
- A guess gets no credit. If a possibility counts as found, no other shows the same results in the
  allowed weighings.
- A plan is marked against every possibility of the leader's puzzle. With `--card`, it's marked
  against those that fit a "Finish the job" case's clues, and one weighing is allowed. That case is
  dealt with the coins, fault, number of cases and seed that were typed, and never with a default.
- A plan is only accepted if its pans are equal and not empty, and the club has all of its coins.
- The file is only read once the puzzle and the card are accepted. A file that's unreadable or
  refused gets no report.
- Checking never changes a file.

Indexes and arithmetic that the compiler couldn't prove safe are checked at run time.

## What's only tested
Reading the options and a member's file is only tested. So are the pictures, the printed words, the
exit codes and the rest of this section.

Riddles:
- The search finds a plan whenever there is one, and a shortest one. So only the puzzles named above
  are refused, and a refusal says rightly how many weighings it would take. All 72 puzzles are
  compared with the textbook formula, and those of up to five coins with trying every weighing.
- A picture's "Make again with" line makes the whole set again, byte for byte. This is tried with
  generated options and for all 72 puzzles, also where the cases ran out.
- Plans and cases are the same as those already in print. Checksums cover all 72 puzzles with four
  seeds each.

Cases:
- A case's clues can really happen.
- The kinds of case are mixed evenly and come easiest first, and they only run out when no other
  could be added. All 72 puzzles are tried, and the mix is compared with the best possible.
- A hint is only the answer to another case if that case has a lower number.

Pictures:
- The pictures and the summary show the riddle rightly. A script reads back every card of all 72
  puzzles, with two seeds each. It follows the tree's lines across the page, reads the colors by the
  legend, works out each answer from what's drawn, and checks every sentence, so a question card
  can't hold its answer.
- All the words can be read whole and touch nothing else, including the hints and the "Make again
  with" line. That script measures text as Helvetica or Arial, and other fonts may be wider.
- `--hints` adds the hints and its word on the line, and changes no other byte. The script makes each
  set again with it, and checks each hint against the first balance that's drawn.
- Without `--hints`, the pictures and summaries are the same as those already in print. A checksum
  covers all 72 puzzles with one seed each. It leaves out the tree's one line that only applies to
  printing.
- Every puzzle's tree prints whole on one page. A script prints them with Chromium, on Letter and A4,
  and reads back the PDF. It's skipped if there's no Chromium. Other browsers aren't tried.

Saving:
- A run tells its own pictures from other files, and reads their headings rightly. Each picture of a
  set of ten cases, and of an earlier version's set, is tried under every other name, alone, edited
  and in a larger drawing.
- No old picture is left after a run, even if an earlier version wrote it.
- A save that's cut short leaves pictures of only one riddle. A disk error and a power cut are tried
  at each step.
- Two runs at once don't mix their cards.

Marking:
- The line that's blamed in a plan is the first bad one, and line ends make no difference. The tests generate
  slips in shuffled plans, and mixes of all eight line ends.
- Each place's line in the report has the right splits, "takes" and mistakes. A script compares over
  1,000 random plans, for every puzzle and for printed cards, with a separate model. Up to four coins,
  "takes" is also compared with trying every weighing.
- The case that `--card` marks is the printed one with that number.

To run the proofs and the tests, type `stet prove` and then `stet test --scripts`. The scripts in
`test/` need Python 3.
