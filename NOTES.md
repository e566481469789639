# Notes

## Open questions
None.

## Rules that must always hold
1. At every turn, won, lost and unfinished outcomes add up exactly to the whole.
2. No child chooses using a future roll.
3. No suggested change, and no step of a plan, needs more objects than we said we have.
4. The figures are those of the game that we described, or beside a change, of the game with the whole change
   made. Nothing is sampled, dropped or rounded until it's printed, and two different positions are never
   taken for the same one. What's printed is what counting every position to the last turn would give.
5. Changes are ranked by how near they really come to our target. Each alters just one piece, or with `--even`
   one in each pile of a set, so piles that began equal are still equal after any change or step of a plan.
6. A mistake in our description is pointed out, and never guessed at.
7. No child spends an `any` on a name where it does nothing, if there's one where it would do something.
8. On a decision with no `or`, an action is never left out because an earlier one could do nothing.
9. The saved game, read back, has exactly the figures of the plan's last row, and we own just what we owned before.
10. Saving never replaces a file that exists.
11. Nothing that we asked to keep is ever changed.
12. No suggested change, and no step of a plan, takes the last `advance` off the die.
13. A game within the limits that README.md gives is never refused as too large.
14. A large `--turns` costs a plain report little, except where README.md says otherwise.

## Other rules

### Descriptions
- Capitals don't matter, and names are printed as they're compared, so `Straße` is printed as `strasse`.
- A name is one word, and `stone` isn't `stones`.
- Any kind of space separates words, and any kind of line break ends a line and its comment, including a word processor's.
- A size or an amount is from 1 to a billion. A game needs at least one pile, one storm and one face.
- A `have` line is a mistake if it counts something that the game doesn't use, chalk that's only drawn with, fewer than the game needs, or more than a billion for each pile, path or storm that's made of those objects.
- Drawing takes no objects, so a chalk path can always be a step longer, and a face can always be redrawn. But `pile chalk 3` is three sticks of chalk, which are counted like any other objects.
- One choice can have only one `any`.

### Play
- The game ends the moment that it's won or lost, even partway through a face.
- Pieces can be spilled onto a pile that's out of reach.
- Slipping back on a path shuts only what's directly after that path, and not what's after a later one that has been walked.

### Figures
- A game that's still going after the last turn is never shared out as wins or losses, so it doesn't count toward the target. In the average length, it counts for the turns that it has had.
- Each percentage is rounded by itself, so a row may seem to be 0.01 off. Only what's impossible shows as 0%, and only what's certain as 100%.
- "positions" counts the unfinished positions that those children can reach within the turns, with each mirror image counted separately.
- In the ledger, a game that has ended goes on being counted, so the whole grows by the same factor each turn. That factor is the number of faces, times what it takes to split ties evenly. The ledger stops once every game has ended.

### Changes
- A change is never suggested if it empties a pile, path or storm, or leaves no way to win. One that leaves no way to lose may be.
- An `advance` counts as being on the die even if it could never happen, or could never bring its storm in.
- Distances from the target, lengths and a plan's 1 point are compared before rounding. In a true tie, leaving the game alone comes first, then taking away, moving, redrawing and adding.
- Of faces with the same choices, in any order, only the first is offered for redrawing. Faces that only play alike, as `gather 2 cones` and `gather cones and gather cones` do, are different, so a redraw that changes nothing can be listed.
- A face with `any` is the same face as its spelled-out form unless the rules for `any` and `or` tell them apart. So `gather any` is, and `gather any and advance rain` isn't, unless there's just one pile or it's beside an `or`.
- A change that wouldn't fit in 64 bits is listed as not tried, unless `--keep` rules it out. A plan lists those of every ranking that it made, each once, in the order that they were met, even if a later step made room.
- Only size puts piles in a set, whatever they're made of and whichever path they're after.
- A set grows only if there's a spare object for every one of its piles, so two piles of stones need two spare stones.
- `--keep` holds only a size. Faces that name the kept pile, path or storm may still be redrawn.
- The target and `--longest` are for the average of the three habits, unless one is named.
- The game as it is has its row in the ranking even if it's too long.
- A plan can end longer than `--longest`, and only its "turns" column shows that.

### Saving
- A saved face is spelled as we wrote the face that it copies, and keeps its own line's comment. A size or face that ends as it began isn't rewritten.
- An added `have` line spells the objects as we did. It ends in CR LF, LF or CR as our other lines do, but with a word processor's line breaks it ends in a plain newline.
- With `--save`, nothing is printed until the game is saved, so a run that can't save prints only its error.
