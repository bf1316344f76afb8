# Reviews

## 2027-01-07, at 8ca2f42
One bug, which loses a file. No wrong riddle, answer, hint or mark was found.

### What was tried
- All 72 puzzles, 40 times each, with random seeds, limits, numbers of cases and `--hints`. A
  separate model read back 2,800 trees and 21,907 cases, and checked the refusals. Each set was made
  again from its line, and its tree and "Finish the job" answers were marked with `--check`.
- 5,600 random members' plans, with each report compared with that model. Plans that are empty,
  5,000 weighings deep or 265,000 lines long, or have odd bytes or line ends, or come through a pipe
  or a link. The large ones took a tenth of a second.
- Folders with links, a pipe, odd names, a card cut short, and another set inside. Eight runs at
  once, runs killed while saving, and a full standard output. No two riddles were ever mixed.
- The largest numbers for each option, and a look at cards and a tree in a browser.

### Bug
**An edited card is deleted without warning though it was renamed, if its new name is another case
number.** Here the leader rewords a card, and makes it the set's seventh:

    false-coin --out cards --seed 1
    sed 's/Cross out the coins that you can clear./Work in pairs./' cards/case-02.svg > cards/case-07.svg
    rm cards/case-02.svg
    false-coin --out cards --seed 1

- **Right:** `case-07.svg` survives, whether the run goes on or stops. README.md says of an edited
  card "rename it to keep it", and NOTES.md that it may be replaced "unless it's renamed". The owner
  only agreed to lose a card that's "edited but not renamed". Neither run writes a `case-07.svg`.
- **Seen:** the second run exits with 0, says nothing about that file, and it's gone. So is one
  renamed to `case-99.svg`, a name that no run can write.

NOTES.md does say that a file with "a picture's name" counts as the command's own, but a leader who
follows README.md isn't told which new names are unsafe.

### For the owner to decide
These aren't counted as bugs, but each could hurt a user.
1. **Should `--card` insist on `--cases`?** With `start: 7 v 8` in bo.txt,
   `--check bo.txt --card 6 --seed 1 --cases 7` says "Right", as that's the card's printed answer.
   Leave out `--cases 7`, and it marks another set's case 6 and says "Not right: 0 of 3", with no
   warning. README.md asks for all of the card's options, but the command only asks for `--seed`.
2. **May one card's hint be another's answer?** This is open in NOTES.md, and it's common: it happens
   in 43 of the default sets with seeds 0 to 99. With `--seed 0 --hints`, case 6's hint is the whole
   answer to case 1. The summary doesn't say so.
3. **Should the summary say when `--hints` printed none?** `-c 3 -f light --hints` gives three cards
   with no hint, for the reason in NOTES.md's first question, and the leader isn't told.
4. **Must the cards fit in a wider font?** They ask for Helvetica, Arial or Liberation Sans. Shown in
   DejaVu Sans, as they may be on a computer with none of those, the questions cross the frame and
   are cut off. Case 6 of `--seed 1` has a line that ends "and tells whet".
5. **Should a plan with old Mac line ends (CR alone) be refused?** NOTES.md only promises Unix and
   Windows ones. If such a file begins with a comment, all of it is taken for that comment. So
   `# Ann`, CR, `start: 1 v 2` with `-c 3 -f light` gets "Not right: 0 of 3", though it's right.

Two other known gaps behave as written. An edited card that keeps its name is replaced, as the owner
has agreed. A killed run can leave neither riddle whole, and a card's line makes either again.
