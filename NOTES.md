# Notes

## Open questions about the spec
- **When the fault is unknown, is it enough to name the coin?** The spec asks for a plan that
  "separates all the possibilities", so a plan also has to tell heavy from light, and the card asks
  for both. So 4 coins in 2 weighings are refused, though 2 are enough just to point at the coin.

## Rules that must always hold
1. Every weighing has the same number of coins on each pan, and uses only coins that we have.
2. Whichever coin is false, following the tree ends at that coin, and says rightly whether it's
   heavy or light.
3. The tree never takes more weighings than the card allows.
4. If the allowed weighings can't be enough, I'm told so and get no riddle. If they can, I get one.
5. A detective question can be answered from its card alone, and its printed answer is right.
6. The pictures show what really happens: the right coins on each pan, and the heavier pan down.
