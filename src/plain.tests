// A slow and plain version of the whole count, written from the rules in README.md. It has its own
// idea of a game, packs nothing, and shares only the Habit names with the real code.
import big { Nat }
import ./habits { Habit }
import ./toys { Act, Left, Option, Toy }

fn jobs(toy: Toy, left: Left) -> List<Int> {
  (toy.all(:pile) + toy.all(:path)).map(track => left[track])
}

fn storms(toy: Toy, left: Left) -> List<Int> { toy.all(:storm).map(track => left[track]) }

pub fn is_won(toy: Toy, left: Left) -> Bool { jobs(toy, left).sum() == 0 }
pub fn is_lost(toy: Toy, left: Left) -> Bool { storms(toy, left).has(0) }
pub fn is_over(toy: Toy, left: Left) -> Bool { is_won(toy, left) or is_lost(toy, left) }

// Moves one piece at a time, as if the game couldn't end.
fn imagine(toy: Toy, start: Left, acts: [Act]) -> Left {
  var left = copy start
  for act in acts {
    for _ in 0..act.change.abs() {
      is_barred = act.change < 0 and toy.things[act.track].after is some(path) and left[path] > 0
      next = left[act.track] + act.change.sign()
      if not is_barred and 0 <= next <= toy.sizes[act.track] { left[act.track] = next }
    }
  }

  left
}

fn perform(toy: Toy, start: Left, acts: [Act]) -> Left {
  var left = copy start
  for act in acts {
    if not is_over(toy, left) { left = imagine(toy, left, [act]) }
  }

  left
}

fn does_something(toy: Toy, left: Left, act: Act) -> Bool {
  (act.change < 0 and toy.things[act.track].sort is :storm) or imagine(toy, left, [act]) != left
}

// Returns the choices that an option gives the child, none of which has an any.
fn choices(toy: Toy, left: Left, option: Option, has_or: Bool) -> List<Option> {
  if option.is_empty() { return [option] }

  named = toy.spelled_out(option)
  if has_or and not named.any(one => does_something(toy, left, one[0])) { return [] }

  at = option.find_where(act => act.is_any) else return [option]
  by_then = imagine(toy, left, option[..at])
  useful = named.filter(one => does_something(toy, by_then, one[at]))
  if useful.is_empty() { [option.filter(act => not act.is_any)] } else { useful }
}

fn liking(toy: Toy, habit: Habit, left: Left) -> List<Int> {
  if habit is :random { return [] }
  if is_over(toy, left) {
    return [if is_won(toy, left) { 1 } else { -1 }]
  }

  work = jobs(toy, left).sum()
  squares = jobs(toy, left).sum(count => count * count)
  if habit is :greedy { return [0, -work, squares] }
  nearest = storms(toy, left).min() else panic("a game has a storm")
  [0, nearest, storms(toy, left).sum(), -work, -squares]
}

// The child is given only the position and the options.
fn picks(toy: Toy, habit: Habit, left: Left, options: [Option]) -> List<Left> {
  open = options.flat_map(option => choices(toy, left, option, options.size > 1))
  results = open.map(option => perform(toy, left, option))
  best = results.map(result => liking(toy, habit, result)).sorted().pop() else return [left]
  results.filter(result => liking(toy, habit, result) == best)
}

// Lists where each of a side's equally likely ways ends up. A game that's over stays where it is.
fn roll(
  toy: Toy,
  habit: Habit,
  left: Left,
  decisions: [List<Option>],
  ways: Int,
) -> List<(Left, Int)> {
  if decisions.is_empty() or is_over(toy, left) { return [(left, ways)] }
  picked = picks(toy, habit, left, decisions[0])
  expect ways % picked.size == 0
  picked.flat_map(pick => roll(toy, habit, pick, decisions[1..], ways / picked.size))
}

// Returns how many of a turn's ways lead to each position.
pub fn moves(toy: Toy, habit: Habit, left: Left) -> Map<Left, Int> {
  var found = Map<Left, Int>()
  for side in toy.die {
    for (end, ways) in roll(toy, habit, left, side, toy.ways_per_side) {
      found.get_or_insert(end, 0) += ways
    }
  }

  found
}

// The outcomes after a turn. unfinished has those at each position.
pub data Standing { won: Nat, lost: Nat, unfinished: Map<Left, Nat> }

pub fn Standing.going(self) -> Nat { sum(@unfinished.values()) }
pub fn Standing.whole(self) -> Nat { sum([@won, @lost, @going()]) }

pub fn sum(counts: [Nat]) -> Nat {
  var total = Nat.zero()
  for count in counts { total = total.add(count) }
  total
}

pub fn times(count: Nat, factor: Int) -> Nat { count.mul(Nat.from_u64(u64(factor))) }

// Returns the standing at the start and after every turn, even once all the games have ended.
pub fn count(toy: Toy, habit: Habit, turns: Int) -> List<Standing> {
  start = Map.of_pairs([(toy.sizes, Nat.from_u64(1))])
  var standings: List<Standing> = [
    Standing { won: Nat.zero(), lost: Nat.zero(), unfinished: start },
  ]
  var known = Map<Left, Map<Left, Int>>()
  for turn in 0..turns {
    (now, all_ways) = (standings[turn], toy.die.size * toy.ways_per_side)
    var reached = Map<Left, Nat>()
    for left, outcomes in now.unfinished {
      for end, ways in known.get_or_insert_by(left, () => moves(toy, habit, left)) {
        edit total = reached.get_or_insert(end, Nat.zero())
        total = total.add(times(outcomes, ways))
      }
    }

    var next = Standing {
      won: times(now.won, all_ways),
      lost: times(now.lost, all_ways),
      unfinished: Map(),
    }

    for left, outcomes in reached {
      if known.has(left) or not is_over(toy, left) {
        next.unfinished[left] = outcomes
      } else if is_won(toy, left) {
        next.won = next.won.add(outcomes)
      } else {
        next.lost = next.lost.add(outcomes)
      }
    }

    standings.push(next)
  }

  standings
}

// Returns how many unfinished positions there are in all.
pub fn positions(standings: [Standing]) -> Int {
  Set.of(standings.flat_map(standing => standing.unfinished.keys())).size
}
