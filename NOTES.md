# Notes

## Open questions
None.

## Rules that must always hold
1. At every turn, won, lost and unfinished outcomes add up exactly to the whole.
2. No child chooses using a future roll.
3. A suggested change never needs more objects than we said we have.
4. The chances are those of the game that we described: nothing is sampled, dropped or rounded
   until it's printed, and two different positions are never taken for the same one. What's printed
   is what counting every position to the last turn would give.
5. Changes are ranked by how near they really come to our target, and each alters just one piece, or with
   `--even` one piece in each pile of a set.
6. A mistake in our description is pointed out, and never guessed at.
7. No child spends an `any` on a name where it does nothing, if there's one where it would do something.
8. On a decision with no `or`, an action is never left out because an earlier one could do nothing.
9. The saved game, read back, has exactly the figures of the plan's last row, and we own just what we owned before.
10. After every step of a plan, the game needs no more objects than we said we have.
11. Nothing that we asked to keep is ever changed.
12. Saving never replaces a file that exists.
13. With `--even`, piles that began equal are still equal after any suggested change, and after every step of a plan.
14. The figures beside a set's change are those of the game with all of its piles changed.
15. No suggested change, and no step of a plan, takes the last `advance` off the die.
16. A game within the limits that README.md gives is never refused as too large.
17. A large `--turns` costs a plain report little, except where README.md says otherwise.

## Other rules
- Greedy and careful are habits that a child could have, and look no further than the choice at hand. Careful is not perfect play, and in some games greedy does better.
- A game that's still going after the last turn is unfinished, and is never shared out as wins or losses.
- Only `--ledger` has to count every turn. A report or a change may stop early, so long as what's printed is the same. Counts are whole numbers, and are never rounded.
- Mirror images may share a count, so long as what's printed is the same. They're counted separately under "positions".
- A game that fits in the word is tried, and needn't be refused if it's too large for memory.
- Chalk that's drawn with isn't an object, so a chalk path can always be a step longer, and a face can always be redrawn. `pile chalk 3` is three sticks of chalk, which are counted like any other objects.
- Without a `have` line, the teachers have just those objects that the game uses, and no more are suggested.
- The target is for the average of the three habits, unless one is named.
- Capitals don't matter, and `#` starts a comment. A name is one word, and `stone` isn't `stones`.
- Names are printed as they're compared, in lower case, so `Straße` is printed as `strasse`.
- Any kind of space separates words, and any kind of line break ends a line and its comment, including a word processor's.
- A size or an amount is from 1 to a billion. A game needs at least one pile, one storm and one face.
- A `have` line may count a billion for each pile, path or storm that's made of those objects.
- A `have` line is a mistake if it counts something that the game doesn't use, chalk that's only drawn with, or fewer than the game needs.
- One choice can have only one `any`.
- Pieces can be spilled onto a pile that's out of reach. Slipping back on a path puts what's after it out of reach again.
- The game ends the moment that it's won or lost, even partway through a face.
- Each percentage is rounded by itself, so a row may seem to be 0.01 off. Only what's impossible shows as 0%, and only what's certain as 100%.
- In the average length, an unfinished game counts for the turns that it has had.
- "positions" counts the unfinished positions that those children can reach within the turns.
- In the ledger, a game that has ended goes on being counted, so the whole grows by the same factor each turn. That factor is the number of faces, times what it takes to split ties evenly. The ledger stops once every game has ended.
- An unfinished game isn't a win, so `--turns` also sets how long a game may take to count toward the target.
- A change is never suggested if it empties a pile, path or storm, or leaves no way to win. One that leaves no way to lose may be, unless it takes the last `advance` off the die.
- An `advance` counts even if it could never happen, or could never bring its storm in.
- `>99.99%` is told from `100%`, and changes are put in their exact order, even if that makes a very large `--turns` slow.
- In a tie, leaving the game alone comes first, then taking away, moving, redrawing and adding.
- Of faces with the same choices, in any order, only the first is offered for redrawing. Faces that reach the same end by other actions, as `gather 2 cones` and `gather cones and gather cones` do, count as different.
- A face with `any` is the same face as its spelled-out form unless the rules for `any` and `or` tell them apart. So `gather any` is, and `gather any and advance rain` isn't, unless there's just one pile or it's beside an `or`.
- Faces that only play alike on this board are different, so a redraw that changes nothing can be listed.
- A change that wouldn't fit in the word is listed as not tried, unless `--keep` rules it out.
- A plan lists the untried changes of every ranking that it made, each once, in the order that they were met. So one may be listed that a later step made room for.
- Only size puts piles in a set, whatever they're made of and whichever path they're after.
- Keeping one pile of a set keeps the whole set's size.
- A set grows only if there's a spare object for every one of its piles, so two piles of stones need two spare stones.
- `--keep` holds only a size. Faces that name the kept pile, path or storm may still be redrawn.
- `--longest` judges the "turns" column, so it's for the average of the habits unless one is named. A game of exactly that length isn't too long.
- The game as it is has its row in the ranking even if it's too long.
- Lengths, and a plan's 1 point, are compared exactly, even if a tie makes a very large `--turns` slow.
- A saved face is spelled as we wrote the face that it copies, and keeps its own line's comment. A size or face that ends as it began isn't rewritten.
- An added `have` line spells the objects as we did, and ends as our other lines do.
- With `--save`, nothing is printed until the game is saved. If it can't be, the exit code is 2 and nothing is printed.
