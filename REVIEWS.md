# Reviews

## 2027-01-07, at 5f125a8
No wrong figure, wrong suggestion, panic or lost file was found. Both bugs need a very large `--turns`.

### What was tried
- A separate exact model of README.md's rules was compared with the built program on about 2,500 generated
  reports, and 6,000 rankings and plans. Every line agreed, and so did every saved game. They mixed `--even`
  with `--keep`, `--keep-die`, `--longest`, `--top`, shared objects, `after`, several storms and untidy text.
  The model took its test for two faces being the same from the code, so that wasn't checked afresh.
- The ticket's raven plan, saved and read back. A set of 20 piles, sets at a billion, and a set that would
  outgrow the word. The largest numbers that the options take.
- `--save` onto a file, a link, a dangling link, a folder and a device, through a linked folder, into a
  missing one, and from four runs at once. Nothing was replaced, and one of the four saved.
- A description that's cut short or given twice, the program's own output as input, names in other scripts,
  and a word processor's spaces and line breaks.

### Bugs
**1. A small, ordinary game takes gigabytes for a plain report with a large `--turns`.**

    pile cones 4
    pile acorns 4
    storm rain 4
    face gather any
    face gather any or calm rain
    face advance rain

Run it with `--turns 1000000`, and no other option.

- Right answer: at once, the figures that `--turns 1000` gives in 0.02 s, with wins of 52.18%, 47.26% and
  63.56%. README.md says that counting stops once the games that are still going can't change a figure, and
  lists the exceptions. This is none of them: it has 96 positions, it can be won and lost, and there's no target.
- What it did: it printed nothing, and passed 6 GB after 13 s, when I stopped it. So did `--turns 100000`.
  `--turns 10000` takes about 60 MB and `--turns 30000` about 600 MB, for the same figures as 1,000. With
  `face rest` added, a million turns take 0.02 s.

**2. A ranking takes minutes with a very large `--turns`, though all that it prints settles early.**

    pile cones 4
    pile nuts 4
    storm rain 6
    face gather cones
    face gather nuts and advance rain

Run it with `--target 50 --top 1 --turns 100000000`.

- Right answer: at once, `take a step from rain (6 to 5)` at 63.67%, and the game as it is at 74.61%. Both can
  be won and lost, and they don't tie. The same rows take 0.02 s with `--turns 1000`, or with `--keep-die`
  added, though no redraw is ever listed for this game.
- What it did: it printed those rows after 267 s. A million turns take 2.7 s, and ten million 29 s.

### For the owner to decide
These are as README.md or NOTES.md says, but could hurt a user.
- **Running out of memory comes quickly, and with no message.** The game in bug 2, with `--target 50 --turns
  1000000`, has a change that all but ties with leaving it alone. The run took 23 GB in 10 s, and the system
  killed it. With the default turns, eight piles of 8 to 15 (a face for each, `gather any`, and a storm of 30
  with its face) passed 6 GB in 9 s. Should it stop with a message at some limit?
- **A plan may paint over the only storm face, and then tune the game by making it drag.**
  `games/raven.txt --target 95 --plan 3 --even` redraws `advance raven` and then one more face, and says
  `close enough` at 95.76%. That game can't be lost: the rest are games that pass 100 turns, and it averages 70.
  A plan's rows don't tell lost from unfinished. Should a change that leaves no way to lose be marked, or ruled out?
- **Slipping back shuts only what's directly after that path.** With `path hill 1 after creek` and `pile
  berries 1 after hill`, children who have walked both and then slip on the creek can still gather the berries.
