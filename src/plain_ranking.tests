// Lists the changes to a toy, and ranks them by the plain version's counts at the last turn. It
// shares no candidates, trials, bounds, fractions or mirror images with the real ranking.
import big { Nat }
import random
import ./habits { Habit }
import ./plain { sum, times }
import ./plain_report { percent, tenths }
import ./toys { Option, Side, Toy }

pub data Altered { words: Text, toy: Toy }

// Returns each set of two or more piles that have the same size.
pub fn equal_piles(toy: Toy) -> List<List<Int>> {
  var by_size = Map<Int, List<Int>>()
  for at in toy.all(:pile) { by_size.get_or_insert(toy.sizes[at], []).push(at) }
  by_size.values().filter(piles => piles.size >= 2)
}

// Returns every change that the teachers could make, in the order that settles a tie.
pub fn changes(toy: Toy, sets: [List<Int>] = []) -> List<Altered> {
  in_sets = sets.flat_map(set => set)
  var all = List<Altered>()
  for at in 0..toy.things.size {
    if sets.first_where(one => one[0] == at) is some(set) {
      all.push(set_resized(toy, "take a piece from", set, -1))
    }

    if in_sets.has(at) { continue }
    words = "take a {piece(toy, at)} from {resizing(toy, at, -1)}"
    all.push(Altered { words, toy: resized(toy, at, -1) })
  }

  for from, source in toy.things {
    for to, target in toy.things {
      if in_sets.has(from) or in_sets.has(to) { continue }
      if from != to and source.made_of != "chalk" and source.made_of == target.made_of {
        words = "move one from {resizing(toy, from, -1)} to {resizing(toy, to, 1)}"
        all.push(Altered { words, toy: resized(resized(toy, from, -1), to, 1) })
      }
    }
  }

  meanings = toy.die.map(side => meaning(toy, side))
  for face, was in meanings {
    for like, now in meanings {
      if face != like and meanings.find(was) == face and meanings.find(now) == like {
        var redrawn = copy toy
        redrawn.die[face] = toy.die[like]
        words = "redraw face {face + 1} as '{toy.side_text(toy.die[like])}'"
        if mentions_advance(redrawn) or not mentions_advance(toy) {
          all.push(Altered { words, toy: redrawn })
        }
      }
    }
  }

  for at in 0..toy.things.size {
    if sets.first_where(one => one[0] == at) is some(set) {
      all.push(set_resized(toy, "add a piece to", set, 1))
    }

    if in_sets.has(at) { continue }
    words = "add a {piece(toy, at)} to {resizing(toy, at, 1)}"
    all.push(Altered { words, toy: resized(toy, at, 1) })
  }

  all.filter(
    change => not change.toy.sizes.has(0) and toy.things.all(thing => {
      objects = thing.made_of
      objects == "chalk"
        or change.toy.uses(objects) <= (toy.have.get(objects) else toy.uses(objects))
    })
  )
}

fn mentions_advance(toy: Toy) -> Bool { toy.text().words().has("advance") }

fn piece(toy: Toy, at: Int) -> Text {
  if toy.things[at].sort is :pile { "piece" } else { "step" }
}

fn resizing(toy: Toy, at: Int, by: Int) -> Text {
  "{toy.things[at].name} ({toy.sizes[at]} to {toy.sizes[at] + by})"
}

fn resized(take toy: Toy, at: Int, by: Int) -> Toy {
  toy.sizes[at] += by
  toy
}

fn set_resized(toy: Toy, verb: Str, set: [Int], by: Int) -> Altered {
  var words = "{verb} each of ", changed = copy toy
  for place, at in set {
    if place > 0 {
      words.add(if place == set.size - 1 { " and " } else { ", " })
    }

    words.add(toy.things[at].name)
    changed.sizes[at] += by
  }

  Altered { words: "{words} ({toy.sizes[set[0]]} to {changed.sizes[set[0]]})", toy: changed }
}

fn meaning(toy: Toy, side: Side) -> List<List<Text>> {
  side.map(options => {
    spelled = options.flat_map(option => {
      if can_spell_out(toy, option, options.size > 1) { toy.spelled_out(option) } else { [option] }
    })

    spelled.map(option => toy.side_text([[option]])).sorted()
  })
}

// Whether it would make no difference to write each name in place of the any, with or.
fn can_spell_out(toy: Toy, option: Option, has_or: Bool) -> Bool {
  at = option.find_where(act => act.is_any) else return true
  if toy.spelled_out(option).size == 1 { return true }

  verbs = option.map(act => toy.verb(act))
  if at > 0 and verbs[at] != "advance" { return false }

  // Spelled out, each choice is closed if its first action can do nothing.
  has_or or verbs[0] == "advance" or (at == 0 and verbs.all(verb => verb == verbs[0]))
}

// Every game has as many faces, and so the same whole. The misses and lengths can be compared as
// they stand.
type Entry {
  words: Text?,
  toy: Toy,
  can_be_won: Bool,
  miss: Nat,
  length: Nat,  // The turns that all the outcomes take.
  whole: Nat,
  figures: List<Text>,
}

fn Entry.of(words: Text?, toy: Toy, target: Int, habits: [Habit], turns: Int) -> Entry {
  counts = habits.map(habit => plain.count(toy, habit, turns))
  ends = counts.map(standings => standings[turns])
  (won, whole) = (sum(ends.map(end => end.won)), sum(ends.map(end => end.whole())))
  (got, wanted) = (times(won, 100), times(whole, target))
  miss = got.checked_sub(wanted) else wanted.checked_sub(got) else panic("one is the larger")
  length = sum(counts.map(standings => plain_report.total_length(standings)))

  var figures: List<Text> = [
    percent(won, whole),
    percent(miss, times(whole, 100)),
    tenths(length, whole),
  ]
  if habits.size > 1 {
    figures.append(ends.map(end => percent(end.won, end.whole())))
  }

  Entry { words, toy, can_be_won: not won.is_zero(), miss, length, whole, figures }
}

// kept has the positions of the things that keep their sizes, and sets those that stay equal.
pub data Limits {
  kept: List<Size> = [],
  keeps_die: Bool = false,
  longest: Int? = none,
  sets: List<List<Int>> = [],
}

// Returns limits that often rule something out, and seldom everything.
pub fn random_limits(toy: Toy, seed: u64) -> Limits {
  var rng = random.new(seed)
  Limits {
    kept: List.filled_by(rng.below(3), _ => Size(rng.below(toy.things.size))),
    keeps_die: rng.below(2) == 0,
    longest: if rng.below(3) > 0 { 1 + rng.below(6) } else { none },
  }
}

// Returns the options that ask for these limits.
pub fn Limits.options(self, toy: Toy) -> Text {
  var text = @kept.map(at => " --keep {toy.things[at].name}").join("")
  if @keeps_die { text.add(" --keep-die") }
  if not @sets.is_empty() { text.add(" --even") }
  if @longest is some(longest) { text.add(" --longest {longest}") }
  text
}

fn Limits.are_kept(self, before: Toy, after: Toy) -> Bool {
  @kept.all(at => after.sizes[at] == before.sizes[at])
    and (not @keeps_die or after.die == before.die)
}

fn Limits.is_too_long(self, entry: Entry) -> Bool {
  @longest is some(longest) and entry.length.compare(times(entry.whole, longest)) > 0
}

// Returns the game as it is and each change that's allowed, with the nearest first.
fn ranked(toy: Toy, target: Int, habits: [Habit], turns: Int, limits: Limits) -> List<Entry> {
  as_it_is = Entry.of(none, toy, target, habits, turns)
  altered = changes(toy, limits.sets)
    .filter(change => limits.are_kept(toy, change.toy))
    .map(change => Entry.of(change.words, change.toy, target, habits, turns))
    .filter(entry => not limits.is_too_long(entry) or entry.length.compare(as_it_is.length) < 0)
  var entries = [as_it_is] + altered.filter(entry => entry.can_be_won)
  entries.sort_with((a, b) => a.miss.compare(b.miss) < 0)
  entries
}

fn headings(heading: Str, habits: [Habit]) -> List<Text> {
  columns = "change | win | off by | turns"
  if habits is [only] {
    ["{heading}, for {only.name} children", columns]
  } else {
    ["{heading}, averaged over the habits", "{columns} | random | greedy | careful"]
  }
}

// Returns the lines of the ranking, as plain_report.cells gives them.
pub fn ranking(
  toy: Toy,
  target: Int,
  habits: [Habit],
  turns: Int,
  top: Int,
  limits: Limits = Limits {},
) -> List<Text> {
  var lines = headings("Changes nearest to winning {target}% of games", habits), place = 0
  for entry in ranked(toy, target, habits, turns, limits) {
    if entry.words is some(words) {
      place += 1
      if place <= top { lines.push("{place}. {words} | {entry.figures.join(" | ")}") }
    } else {
      lines.push("(leave it as it is) | {entry.figures.join(" | ")}")
    }
  }

  lines
}

// Returns the lines of the plan, and the game that it ends with, whose have lists all that's owned.
pub fn plan(
  original: Toy,
  target: Int,
  habits: [Habit],
  turns: Int,
  most_steps: Int,
  limits: Limits,
) -> (List<Text>, Toy) {
  var toy = copy original
  for thing in original.things {
    if thing.made_of != "chalk" and not toy.have.has(thing.made_of) {
      toy.have[thing.made_of] = original.uses(thing.made_of)
    }
  }

  var now = Entry.of(none, toy, target, habits, turns), steps = 0
  var lines = headings("Plan for winning {target}% of games", habits)
  lines.push("(as it is) | {now.figures.join(" | ")}")
  loop {
    // A miss is in points, times the whole.
    is_too_long = limits.is_too_long(now)
    if now.miss.compare(now.whole) <= 0 and not is_too_long {
      return (lines + ["Stopped: close enough"], now.toy)
    }

    if steps == most_steps { return (lines + ["Stopped: no steps left"], now.toy) }

    allowed =
      ranked(now.toy, target, habits, turns, limits).filter(entry => entry.words is not none)
    if allowed.is_empty()
        or (not is_too_long and allowed.all(entry => entry.miss.compare(now.miss) >= 0)) {
      return (lines + ["Stopped: no change helps"], now.toy)
    }

    now = allowed[0]
    steps += 1
    lines.push("{steps}. {now.words else panic("it's a change")} | {now.figures.join(" | ")}")
  }
}
