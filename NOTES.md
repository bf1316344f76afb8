# Notes

## Rules that must always hold
1. Every weighing has the same number of coins on each pan, and uses only coins that we have.
2. Whichever coin is false, following the tree ends at that coin, and says rightly whether it's
   heavy or light. It never takes more weighings than the card allows.
3. If the allowed weighings can't be enough, I'm told so and get no riddle. If they can, I get one.
4. A detective question can be answered from its card alone, and its printed answer is right.
5. A hint lists exactly the possibilities that fit its card's first weighing.
6. Question cards and the printed summary hold no answers, except that a lone coin is said to be
   false, and a hint may be another card's answer if that card has a lower number.
7. The pictures show what really happens: the right coins on each pan, and the heavier pan down.
8. With Chromium's defaults, on Letter or A4, every tree prints whole on one page, with its "Make
   again with" line.
9. Cards are in print, so any options and seed give the same plan and the same cases, in the same
   order, in every version. The "Make again with" line from any picture, with any folder, gives that
   whole set of pictures again, byte for byte. Only a tree's bytes may differ from an earlier
   version's.
10. A run never removes or overwrites a file of mine that isn't one of its pictures, and a card whose
    heading doesn't go with its name is mine. Checking never changes any file.
11. A member's plan is called right exactly when no line is bad and, whichever coin is false,
    following it singles out that coin and its weight in time, and names nothing else.
12. A plan's report, or its bad line's number, is the same whichever line ends it uses.

## Other rules
Neither SPEC.md nor README.md gives these.

Riddles:
- A plan may leave the good coin unused.
- If more weighings are allowed than are needed, the card gives the allowed number, and the tree
  is still a shortest plan.
- The tree shows all three outcomes of each weighing, and marks those that cannot happen.
- One coin whose fault is known is accepted. Its plan has no weighings, and it has no cases.
- A refusal says why, and how many weighings it would take. It prints no "Make again with" line.

Cases and hints:
- A card may picture a weighing that would also finish another card's job after different clues,
  since the club must still work out that it fits.
- If the plan has fewer cases than were asked for, the command saves those it has and says so. A
  case doesn't count if it would give away a chosen "Finish the job", or be given away by a chosen
  case.
- If the plan has enough cases for an even mix of the three kinds, the leader gets one. The mix comes
  before their number, even where the default 6 then run out.
- A case's headings give the number of cases that were made, as in "Case 3 of 8: Round up the
  suspects" and "Answer to case 3 of 8". File names don't.
- A hint is in the answer card's words. The coins keep their colors, and later weighings get no hint.
- A "Finish the job" card always gets its hint, even after one weighing, since its answer is a
  weighing. A card that gets no hint doesn't say so, and nor does the summary.
- The "Make again with" line always has `--coins`, `--fault`, `--weighings`, `--cases` and `--seed`,
  in that order, with `--good-coin` after the fault if there is one. It keeps `--hints` even if no
  card got a hint. Its numbers have no commas.

Saving:
- A run that's cut short may leave some pictures missing. The earlier riddle isn't put back, and a
  run that's killed may leave a hidden `.saving~` file.
- A file counts as the command's own if it has a picture's name, the game's title, and a coin and a
  heading as any version has drawn them, and every heading in it goes with its name. An SVG `<title>`
  is a heading too, and so are any words that read like a picture's.

Marking:
- A plan that singles out a coin, and then weighs again beyond the limit, hasn't found that coin in
  time, because it uses more weighings than the card allows.
- If a plan has several bad lines, the first in the file is reported. A line isn't blamed for
  following a place whose own line is bad. While any line lacks a readable place and colon, no line
  is blamed for having no weighing to follow.
- Naming G, or a weight that the puzzle rules out, is a wrong answer and not a bad line. There's no
  coin 0, and `07` is coin 7.
- Spaces around a line's colon are optional, and tabs and no-break spaces count as spaces. A place
  has no spaces in it, `v` needs one on each side, and a `#` after a step makes the line bad.
- A plan is read as UTF-8. Other bytes are harmless in a comment, and make any other line bad.
- If `--card` lacks any of its five options, the message names all five. That comes before a refusal,
  which comes before a `--card` that isn't a "Finish the job". All come before the file is read.
