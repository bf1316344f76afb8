# Reviews

## 2027-01-07, at 8ca2f42
One bug, which loses a file. No wrong riddle, answer, hint or mark was found.

### What was tried
- All 72 puzzles, 40 times each, with random seeds, limits, numbers of cases and `--hints`. A
  separate model read back 2,800 trees and 21,907 cases, and checked the refusals. Each set was made
  again from its line, and its tree and "Finish the job" answers were marked with `--check`.
- 5,600 random members' plans, with each report compared with that model. Plans that are empty,
  5,000 weighings deep or 265,000 lines long, or have odd bytes or line ends, or come through a pipe
  or a link. The large ones took a tenth of a second.
- Folders with links, a pipe, odd names, a card cut short, and another set inside. Eight runs at
  once, runs killed while saving, and a full standard output. No two riddles were ever mixed.
- The largest numbers for each option, and a look at cards and a tree in a browser.

### Bug
**An edited card is deleted without warning though it was renamed, if its new name is another case
number.** Here the leader rewords a card, and makes it the set's seventh:

    false-coin --out cards --seed 1
    sed 's/Cross out the coins that you can clear./Work in pairs./' cards/case-02.svg > cards/case-07.svg
    rm cards/case-02.svg
    false-coin --out cards --seed 1

- **Right:** `case-07.svg` survives, whether the run goes on or stops. README.md says of an edited
  card "rename it to keep it", and NOTES.md that it may be replaced "unless it's renamed". The owner
  only agreed to lose a card that's "edited but not renamed". Neither run writes a `case-07.svg`.
- **Seen:** the second run exits with 0, says nothing about that file, and it's gone. So is one
  renamed to `case-99.svg`, a name that no run can write.

NOTES.md does say that a file with "a picture's name" counts as the command's own, but a leader who
follows README.md isn't told which new names are unsafe.

### For the owner to decide
These aren't counted as bugs, but each could hurt a user.
1. **Should `--card` insist on `--cases`?** With `start: 7 v 8` in bo.txt,
   `--check bo.txt --card 6 --seed 1 --cases 7` says "Right", as that's the card's printed answer.
   Leave out `--cases 7`, and it marks another set's case 6 and says "Not right: 0 of 3", with no
   warning. README.md asks for all of the card's options, but the command only asks for `--seed`.
2. **May one card's hint be another's answer?** This is open in NOTES.md, and it's common: it happens
   in 43 of the default sets with seeds 0 to 99. With `--seed 0 --hints`, case 6's hint is the whole
   answer to case 1. The summary doesn't say so.
3. **Should the summary say when `--hints` printed none?** `-c 3 -f light --hints` gives three cards
   with no hint, for the reason in NOTES.md's first question, and the leader isn't told.
4. **Must the cards fit in a wider font?** They ask for Helvetica, Arial or Liberation Sans. Shown in
   DejaVu Sans, as they may be on a computer with none of those, the questions cross the frame and
   are cut off. Case 6 of `--seed 1` has a line that ends "and tells whet".
5. **Should a plan with old Mac line ends (CR alone) be refused?** NOTES.md only promises Unix and
   Windows ones. If such a file begins with a comment, all of it is taken for that comment. So
   `# Ann`, CR, `start: 1 v 2` with `-c 3 -f light` gets "Not right: 0 of 3", though it's right.

Two other known gaps behave as written. An edited card that keeps its name is replaced, as the owner
has agreed. A killed run can leave neither riddle whole, and a card's line makes either again.

## 2027-01-07, second review, at c5f9d36
One small bug: `--check` can blame the wrong line. The code hasn't changed since the review above, so
its bug and questions are still open.

### What was tried
- 5,336 different pictures, from every puzzle that has a plan, laid out by Chromium in Liberation
  Sans. No text left its frame, or touched other text or a coin. Two cards and a tree were printed.
- 1,180 runs compared with builds of earlier versions. They match the one before hints byte for byte,
  and have the same plans and cases as the one before the "Make again with" line.
- Two dozen odd folder names, negative and oddly written seeds, and repeated or misspelled options.
- Plans with typing slips, a byte order mark or UTF-16, and a report or a picture given as the plan.
- A full disk, a failing removal, rename, sync or lock, a locked folder, a hard link to a card, a file
  replaced during a run, and a card inside another drawing. No two riddles were mixed.

### Bug
**A good line is blamed when the line that it follows lacks its colon, and comes later in the file.**
Run `false-coin --check ann.txt -c 3 -f light` on:

    L: 2 light
    start 1 v 2

- **Right:** "line 2: it has to begin with a place and a colon". Lines may come in any order, and
  NOTES.md says "A line isn't blamed for following a place whose own line is bad." With that colon
  added, the plan is right.
- **Seen:** "line 1: there's no weighing at start for it to follow", and nothing about line 2.
  `start; 1 v 2` does the same. The exit code, 2, is right.

### For the owner to decide
These aren't counted as bugs, but each could hurt a user.
1. **Should the tree print whole from a browser?** Print `plan-answer.svg` of `--seed 1` to PDF with
   Chromium's defaults, on Letter paper. It takes two pages, and its right edge is cut off. All 24
   verdicts, like "Coin 1 is heavy", are lost, so a leaf only shows its weight by its color. The "Make
   again with" line stops at "--weighi", before the seed. The file is whole, and the cards print whole.
2. **Should a drawing of your own be kept if a card is pasted into it?** A worksheet called `plan.svg`,
   with its own text and a copy of `case-01.svg` inside, was replaced without warning, in a folder that
   no run had used. NOTES.md counts such a file as the command's own, but rule 7 suggests otherwise.
   A file that's saved over `plan.svg` in the moment after a run has read it is lost too.
3. **May a hint name the coin on a "Name the coin" card?** With `-c 3 --seed 6 --hints`, case 4 asks
   "Which coin is false, and is it heavy or light?", and shows "may be heavy: 3" and "may be light: 3".
   The hint is exact, but it's half of the answer. This was seen with 3 to 5 coins of unknown fault.
4. **Should answers stay private when a set is made again?** After `chmod 600 cards/*answer.svg`, making
   the set again with `--hints` leaves the answers readable by everyone, under the usual umask.
5. **Are any cards in print from before 085d0ed?** That commit changed the deal on purpose, before rule
   10 was made. With `-c 9 -f light`, 51 of seeds 0 to 99 now give other cards than the first version
   did, though README.md says that an older card only needs its seed and options. With those seeds,
   the default puzzle is unchanged.

The first review's question about CR line ends also applies to U+2028 and a vertical tab: after a
comment, they hide the step that follows. One known gap behaves as written: if the first write fails,
the folder is left with no pictures, and the run exits with 3.
