# Reviews

## 2027-01-07, at 5f125a8
No wrong figure, wrong suggestion, panic or lost file was found. Both bugs need a very large `--turns`.

### What was tried
- A separate exact model of README.md's rules was compared with the built program on about 2,500 generated
  reports, and 6,000 rankings and plans. Every line agreed, and so did every saved game. They mixed `--even`
  with `--keep`, `--keep-die`, `--longest`, `--top`, shared objects, `after`, several storms and untidy text.
  The model took its test for two faces being the same from the code, so that wasn't checked afresh.
- The ticket's raven plan, saved and read back. A set of 20 piles, sets at a billion, and a set that would
  outgrow the word. The largest numbers that the options take.
- `--save` onto a file, a link, a dangling link, a folder and a device, through a linked folder, into a
  missing one, and from four runs at once. Nothing was replaced, and one of the four saved.
- A description that's cut short or given twice, the program's own output as input, names in other scripts,
  and a word processor's spaces and line breaks.

### Bugs
**1. A small, ordinary game takes gigabytes for a plain report with a large `--turns`.**

    pile cones 4
    pile acorns 4
    storm rain 4
    face gather any
    face gather any or calm rain
    face advance rain

Run it with `--turns 1000000`, and no other option.

- Right answer: at once, the figures that `--turns 1000` gives in 0.02 s, with wins of 52.18%, 47.26% and
  63.56%. README.md says that counting stops once the games that are still going can't change a figure, and
  lists the exceptions. This is none of them: it has 96 positions, it can be won and lost, and there's no target.
- What it did: it printed nothing, and passed 6 GB after 13 s, when I stopped it. So did `--turns 100000`.
  `--turns 10000` takes about 60 MB and `--turns 30000` about 600 MB, for the same figures as 1,000. With
  `face rest` added, a million turns take 0.02 s.

**2. A ranking takes minutes with a very large `--turns`, though all that it prints settles early.**

    pile cones 4
    pile nuts 4
    storm rain 6
    face gather cones
    face gather nuts and advance rain

Run it with `--target 50 --top 1 --turns 100000000`.

- Right answer: at once, `take a step from rain (6 to 5)` at 63.67%, and the game as it is at 74.61%. Both can
  be won and lost, and they don't tie. The same rows take 0.02 s with `--turns 1000`, or with `--keep-die`
  added, though no redraw is ever listed for this game.
- What it did: it printed those rows after 267 s. A million turns take 2.7 s, and ten million 29 s.

### For the owner to decide
These are as README.md or NOTES.md says, but could hurt a user.
- **Running out of memory comes quickly, and with no message.** The game in bug 2, with `--target 50 --turns
  1000000`, has a change that all but ties with leaving it alone. The run took 23 GB in 10 s, and the system
  killed it. With the default turns, eight piles of 8 to 15 (a face for each, `gather any`, and a storm of 30
  with its face) passed 6 GB in 9 s. Should it stop with a message at some limit?
- **A plan may paint over the only storm face, and then tune the game by making it drag.**
  `games/raven.txt --target 95 --plan 3 --even` redraws `advance raven` and then one more face, and says
  `close enough` at 95.76%. That game can't be lost: the rest are games that pass 100 turns, and it averages 70.
  A plan's rows don't tell lost from unfinished. Should a change that leaves no way to lose be marked, or ruled out?
- **Slipping back shuts only what's directly after that path.** With `path hill 1 after creek` and `pile
  berries 1 after hill`, children who have walked both and then slip on the creek can still gather the berries.

## 2027-01-07, second review, at 5a2d366
The code is as it was for the review above, so its bugs and questions still stand. Again no wrong figure, wrong
suggestion, panic or lost file was found. Bugs 1 and 2 below need a die with many faces, such as a pack of cards.

### What was tried
- A new model of README.md's rules, with no shortcuts, agreed with the built program on about 4,800 reports and
  their `--ledger`s, for up to 300 turns. Over half had 2,000 to 100,000 positions. They had up to six storms, and
  storms of about 32 and 64 steps. Each count in a ledger was compared modulo a 61-bit prime.
- It agreed on 2,000 rankings of middling games, and on about 2,000 reports of games that take 63 or 64 bits.
  Games of 65 bits were refused. It didn't check the order within a tie, and its rankings left out games with
  one face written in two ways. The test for two faces being the same was only read against NOTES.md.
- About 2,400 rankings at 511 to 1,000 turns, some with `--even` or `--longest`, were the same on one core as on
  four, and began alike with `--top 3` and `--top 1000`. Each game's saved plan read back with its last row's figures.
- Up to 63 equal piles, dice of up to 60 different faces, and `--plan 1000` toward 0%, 100% and `--longest 1`.
- A description from a pipe or a link, in UTF-16, or replaced during a plan. A plan that's killed before it saves,
  a full disk for the output, and repeated or mistyped options. Emoji, invisible characters and keywords as names,
  and near misses for numbers and faces.

### Bugs
**1. Listing every change takes minutes for a game of 799 positions with a pack of 60 cards.**

    { printf 'pile cones 4\npile nuts 3\npile moss 2\nstorm rain 15\n'
      for n in 1 2 3; do for p in cones nuts moss any; do
        echo "face gather $n $p"
        for r in 1 2 3 4; do echo "face gather $n $p and advance $r rain"; done
      done; done; } > cards.txt
    tmp/main cards.txt --target 60 --top 4000

- Right answer: the 3,545 changes, in seconds. README.md says that each is counted as a game of its own. Running
  the program afresh on each of the 3,540 redrawn games, four at a time, takes 9 s in all.
- What it did: it printed them after 446 s, mostly on one core. `--top 10` takes 9 s, `--top 100` 10 s, and
  `--top 1000` 45 s.

**2. A game with a tree for each of 19 children is refused, though it's within README.md's limit.**

    { for i in $(seq 19); do echo "pile tree$i 1"; echo "face gather tree$i"; done
      printf 'storm rain 5\nface gather any\nface advance rain\n'; } | tmp/main -

- Right answer: 85.68% won, 14.00% lost and 0.32% unfinished, for every habit. README.md allows "up to 22 choices
  in a decision, and fewer on a face with `then`". This has 19, and no `then`.
- What it did: it exited with 1 and `one turn can go too many ways to count: put fewer choices on a face`. With 18
  trees it answers at once. So it does with 19 piles and 18 faces, but not with 19 faces, and neither README.md nor
  the message says that the number of faces can be what's too large.

**3. A small one: an added `have` line doesn't end as the others do, with a word processor's line breaks.**

    printf 'pile cones 3\vstorm rain 2\vface gather cones\vface advance rain\v' |
      tmp/main - --target 90 --plan 1 --keep-die --keep rain --save tuned.txt

- Right answer: the file ends `rain\vhave 3 cones\v`. NOTES.md says that the line "ends as our other lines do".
- What it did: it ends `rain\v\nhave 3 cones\n`, which also adds a blank line. U+0085 and U+2028 do the same. The
  game itself is saved correctly.

### For the owner to decide
These are as README.md or NOTES.md says, but could hurt a user.
- **An ordinary number die is refused with five piles.** Take five piles of 5, a face that advances the storm, and
  faces for picking 1 to 5 pieces, written `gather any then gather any …`. That goes too many ways to count, and
  there's no other way to write the die. Should the limit of 32 bits be raised?
- **Equal paths are thousands of times slower to rank than equal piles.** Take eight paths of 3 and a pile of 1,
  each with its own face, `face walk any`, and a storm of 5 with its face. `--target 60` takes 54 s and 700 MB. With
  piles in place of the paths it takes 0.02 s. Paths of 4 had taken 2 minutes and 4 GB when I stopped it, against
  0.1 s. Should a game with a path for each child be as quick as one with a tree for each?
- **A plan can end still too long, and not say so.** `games/raven.txt --target 75 --longest 10 --plan 5` is off by
  0.03% after one step. It ends off by 5.00%, at 35.2 turns, with just `no steps left`, and that's the game that
  `--save` would write. Should the last line say that the game is still too long?
