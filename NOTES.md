# Notes

## Open questions about the spec
- **When the fault is unknown, is it enough to name the coin?** The spec asks for a plan that
  "separates all the possibilities", so a plan also has to tell heavy from light, and the card asks
  for both. So 4 coins in 2 weighings are refused, though 2 are enough just to point at the coin.
- **When many cases are asked for, does the mix or the number matter more?** Each "Finish the job"
  card rules out the "Name the coin" cards that picture its answer. The mix comes first. So 9 heavy
  coins run out after 8 cards, though 12 would be possible with no "Finish the job" among them.
  It can happen with the default 6 cases too: 5 heavy coins give 6 cards for most seeds, and run out
  after 5 for about one in eight, such as seed 0.
- **Should the seed alone be enough to repeat a card?** It takes the same `--cases` too, and no card
  says what that was. With seed 5, case 3 of 6 and case 3 of 8 are different questions, and both say
  "Case 3" and "Seed 5". Cards could say "Case 3 of 6", or keep their numbers as more are added,
  though they then wouldn't come easiest first.
- **May a card picture a weighing that would also finish another card's job?** It's only ruled out
  after the same clues. With `--coins 3 --seed 1`, cases 3 and 4 picture 1 against 3, which also
  answers cases 5 and 6. About two in five default deals have such a pair. Ruling it out would leave
  small puzzles with fewer cards.

## Rules that must always hold
1. Every weighing has the same number of coins on each pan, and uses only coins that we have.
2. Whichever coin is false, following the tree ends at that coin, and says rightly whether it's
   heavy or light.
3. The tree never takes more weighings than the card allows.
4. If the allowed weighings can't be enough, I'm told so and get no riddle. If they can, I get one.
5. A detective question can be answered from its card alone, and its printed answer is right.
6. The pictures show what really happens: the right coins on each pan, and the heavier pan down.
7. A run never removes or overwrites a file of mine that isn't one of its pictures.

## Other rules
- Exactly one coin is false. "No coin is false" is never a possibility.
- The good coin is an extra one, and isn't counted in `--coins`. A plan may leave it unused.
- If more weighings are allowed than are needed, the card gives the allowed number, and the tree
  is still a shortest plan.
- The tree shows all three outcomes of each weighing, and marks those that cannot happen.
- One coin whose fault is known is accepted. Its plan has no weighings, and it has no cases.
- A refusal says why, and how many weighings it would take. It leaves the folder as it was.
- The cases mix the three kinds evenly while they last, and are numbered easiest first. If the
  plan has enough cases for an even mix that keeps the next rule, the leader gets an even mix.
- No question card pictures the weighing that another card asks for after the same clues.
- If the plan has fewer cases than were asked for, the command saves those it has and says so. A
  case that would break the rule above, beside the cases already chosen, doesn't count.
- Question cards and the printed summary hold no answers, except that a lone coin is said to be false.
- A run that's cut short may leave some pictures missing, but never pictures of two riddles. The
  earlier riddle isn't put back, and a run that's killed may leave a hidden `.saving~` file.
- A file counts as the command's own if it has a picture's name, the game's title and a coin as the
  command draws it. So a card that's been edited may still be replaced, unless it's renamed.
