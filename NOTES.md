# Notes

## Open questions
SPEC.md is a short brief, so these were decided here. Each could be decided another way.

- **What are "greedy" and "careful"?** They are habits that a child could have, and look no further
  than the choice at hand. Careful is not perfect play, and in some games greedy does better.
- **What is "exact" when a game can go on for ever?** Games are followed for a set number of turns,
  and whatever is still going then is reported as unfinished. It's never shared out as wins or losses.
- **Is chalk an object?** No. A chalk path can always be drawn a step longer, and a die face can
  always be redrawn. A path that's laid out in stones needs a spare stone.
- **What if the teachers don't say how many of something they have?** Then they have just those that
  the game already uses, and no more are suggested.
- **Whose chance is the target for?** The average of the three habits, unless one is named.

## Rules that must always hold
1. At every turn, won, lost and unfinished outcomes add up exactly to the whole.
2. No child chooses using a future roll.
3. A suggested change never needs more objects than we said we have.
4. The chances are those of the game that we described: nothing is sampled, dropped or rounded
   until it's printed, and two different positions are never taken for the same one.
5. Changes are ranked by how near they really come to our target, and each alters just one piece.
6. A mistake in our description is pointed out, and never guessed at.
