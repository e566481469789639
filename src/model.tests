// A slow and plain version of the whole count, written from the rules in README.md. It has its own
// idea of a game, packs nothing, and shares only the Habit names with the real code.
import big { Nat }
import random
import ./description
import ./digits { Base }
import ./exploring
import ./graph { Graph }
import ./habits { Habit }
import ./ledger { Ledger }
import ./turn { Rules }
import ./weather

// The first four are the jobs, and the moss is after the bridge.
const names: List<Text> = ["bridge", "cones", "nuts", "moss", "rain", "wind"]
const bridge = 0
const moss = 3

type Left = List<Int>

// change is negative to gather, walk or advance.
type Act { track: Int, change: Int }
type Option = List<Act>
type Side = List<List<Option>>
type Toy { sizes: Left, die: List<Side> }

// Every side has up to two decisions among up to four options, and 12 splits evenly among those.
const ways_per_side = 12 * 12

fn random_toy(seed: u64) -> Toy {
  var rng = random.new(seed)
  sizes = [2, 3, 2, 2, 4, 3].map(most => 1 + rng.below(most))
  var die = List<Side>()
  for _ in 0..1 + rng.below(4) {
    die.push(List.filled_by(1 + rng.below(2), _ => random_options(edit rng)))
  }

  // Without this, few games could be won.
  die.push([List.filled_by(4, track => [Act { track, change: -2 }])])
  Toy { sizes, die }
}

fn random_options(edit rng: random.Rng) -> List<Option> {
  List.filled_by(1 + rng.below(4), _ => {
    List.filled_by([0, 1, 1, 1, 2, 3][rng.below(6)], _ => {
      Act { track: rng.below(6), change: [-1, -1, -1, -2, 1, 2][rng.below(6)] }
    })
  })
}

fn Toy.text(self) -> Text {
  var text = ""
  for track, name in names {
    kind = ["path", "pile", "pile", "pile", "storm", "storm"][track]
    text.add("{kind} {name} {@sizes[track]}{if track == moss { " after bridge" } else { "" }}\n")
  }

  for side in @die {
    text.add("face {side.map(options => options.map(option_text).join(" or ")).join(" then ")}\n")
  }

  text
}

fn option_text(option: Option) -> Text {
  if option.is_empty() { return "rest" }
  option
    .map(act => {
      down = ["walk", "gather", "gather", "gather", "advance", "advance"][act.track]
      up = ["slip", "spill", "spill", "spill", "calm", "calm"][act.track]
      "{if act.change < 0 { down } else { up }} {act.change.abs()} {names[act.track]}"
    })
    .join(" and ")
}

fn is_won(left: Left) -> Bool { left[..4].sum() == 0 }
fn is_lost(left: Left) -> Bool { left[4..].has(0) }
fn is_over(left: Left) -> Bool { is_won(left) or is_lost(left) }

// Moves one piece at a time.
fn Toy.perform(self, start: Left, acts: [Act]) -> Left {
  var left = copy start
  for act in acts {
    for _ in 0..act.change.abs() {
      is_barred = act.change < 0 and act.track == moss and left[bridge] > 0
      next = left[act.track] + act.change.sign()
      if not is_over(left) and not is_barred and 0 <= next <= @sizes[act.track] {
        left[act.track] = next
      }
    }
  }

  left
}

fn liking(habit: Habit, left: Left) -> List<Int> {
  if habit is :random { return [] }
  if is_over(left) {
    return [if is_won(left) { 1 } else { -1 }]
  }

  work = left[..4].sum()
  squares = left[..4].sum(count => count * count)
  if habit is :greedy { return [0, -work, squares] }
  [0, min(left[4], left[5]), left[4] + left[5], -work, -squares]
}

// The child is given only the position and the options.
fn Toy.picks(self, habit: Habit, left: Left, options: [Option]) -> List<Left> {
  open = options.filter(option => option.is_empty() or @perform(left, option[..1]) != left)
  results = open.map(option => @perform(left, option))
  if results.is_empty() { return [left] }
  results.filter(one => results.all(other => liking(habit, one) >= liking(habit, other)))
}

// Lists where each of a side's equally likely ways ends up. A game that's over stays where it is.
fn Toy.roll(
  self,
  habit: Habit,
  left: Left,
  decisions: [List<Option>],
  ways: Int,
) -> List<(Left, Int)> {
  if decisions.is_empty() or is_over(left) { return [(left, ways)] }
  picks = @picks(habit, left, decisions[0])
  picks.flat_map(pick => @roll(habit, pick, decisions[1..], ways / picks.size))
}

fn Toy.next_turn(self, habit: Habit, counts: Map<Left, Nat>) -> Map<Left, Nat> {
  var next = Map<Left, Nat>()
  for left, count in counts {
    for side in @die {
      for (end, ways) in @roll(habit, left, side, ways_per_side) {
        edit total = next.get_or_insert(end, Nat.zero())
        total = total.add(count.mul(Nat.from_u64(u64(ways))))
      }
    }
  }

  next
}

fn total(counts: Map<Left, Nat>, is_wanted: fn(Left) -> Bool) -> Nat {
  var sum = Nat.zero()
  for left, count in counts {
    if is_wanted(left) { sum = sum.add(count) }
  }

  sum
}

fn count(toy: Toy, habit: Habit, turns: Size) -> Ledger {
  Ledger.count(Rules.new(description.parse(toy.text())), habit, turns)
}

fn expect_agreement(toy: Toy, habit: Habit, turns: Size) {
  ledger = count(toy, habit, turns)
  tallies = ledger.tallies
  var reached = Set.of([toy.sizes])
  var counts = Map.of_pairs([(toy.sizes, Nat.from_u64(1))])
  for turn in 1..=turns {
    counts = toy.next_turn(habit, counts)
    whole = total(counts, _ => true)
    tally = tallies[min(turn, tallies.size - 1)]
    expect tally.won.mul(whole) == total(counts, is_won).mul(tally.whole)
    expect tally.lost.mul(whole) == total(counts, is_lost).mul(tally.whole)
    expect tally.unfinished.mul(whole) == total(counts, left => not is_over(left)).mul(tally.whole)
    reached.extend(counts.keys().filter(left => not is_over(left)))
  }

  expect ledger.positions == u64(reached.size)

  var uncounted = Ledger.open(Rules.new(description.parse(toy.text())), habit, turns, :not_counted)
  uncounted.complete()
  expect uncounted.tallies == tallies
}

test "every turn's chances are the plain version's" (seed: u64, habit: Habit) {
  set_time_limit(120s)
  expect_agreement(random_toy(seed), habit, 7)
}

// Gives each side a twin, with the cones and the nuts swapped.
fn Toy.mirrored(self) -> Toy {
  var toy = copy self
  toy.sizes[2] = toy.sizes[1]
  for side in @die {
    toy.die.push(side.map(options => options.map(option => option.map(act => {
      Act { ..act, track: [0, 2, 1, 3, 4, 5][act.track] }
    }))))
  }

  toy
}

test "and are when two piles share their counts" (seed: u64, habit: Habit) {
  set_time_limit(120s)
  toy = random_toy(seed).mirrored()
  expect not Rules.new(description.parse(toy.text())).symmetry.is_none()
  expect_agreement(toy, habit, 5)
}

// Leaves out whatever calms a storm, and for half the seeds, any choice that a storm is part of.
fn gathering_storms(seed: u64) -> Toy {
  var toy = random_toy(seed)
  for edit side in toy.die {
    for edit options in side {
      is_barred = seed % 2 == 0 and options.size > 1
      for edit option in options {
        option.retain(act => act.track < 4 or (act.change < 0 and not is_barred))
      }
    }
  }

  (rain, wind) = (Act { track: 4, change: -1 }, Act { track: 5, change: -1 })
  toy.die.push(if seed % 4 == 1 { [[[rain], [wind]]] } else { [[[rain]]] })
  if seed % 3 == 0 { toy.die.push([[[wind]], [[rain]]]) }
  toy
}

test "and are when storms are set apart" (seed: u64, habit: Habit) {
  set_time_limit(120s)
  expect_agreement(gathering_storms(seed), habit, 8)
}

// The longer last side sends over 2^31 ways into a row, so carrying takes several rounds.
test "and are for every width of cell, across several planes" {
  set_time_limit(120s)
  splits = each(0, 28)
  text = "pile cones 2\npile nuts 1\nstorm rain {each(2, 3, 8, 10, 13, 28, 33, 55, 64)}\n"
    + "face gather any and advance 2 rain or advance rain\nface spill any or rest\nface advance rain\n"
    + "face rest\nface rest{" then gather nuts or rest".repeat(splits)}"
  rules = Rules.new(description.parse(text))
  (storms, row_rules) = weather.set_apart(rules, :random)
  graph = Graph.new(
    exploring.explore(row_rules, :random, storms, 70, :counted),
    row_rules.ways_per_turn(),
  )
  expect storms.row_skies > 1 and (Base.for_ways(graph.most_ways_in).rounds > 1) == (splits > 0)

  plain = Ledger.count_in_plain_weather(rules, :random, 70)
  ledger = Ledger.count(rules, :random, 70)
  expect ledger.positions == plain.positions
  for turn, tally in ledger.tallies {
    expect tally.won.mul(plain.tallies[turn].whole) == plain.tallies[turn].won.mul(tally.whole)
    expect tally.lost.mul(plain.tallies[turn].whole) == plain.tallies[turn].lost.mul(tally.whole)
  }
}

test "and still are when the counts are several planes deep" {
  set_time_limit(120s)
  var toy = random_toy(1)
  toy.sizes = [1, 2, 1, 1, 2, 1]
  toy.die.push([[[Act { track: 1, change: 1 }], [], [Act { track: 0, change: 1 }]]])
  expect count(toy, :random, 140).last().whole.bit_length() > 512
  expect_agreement(toy, :random, 140)
}

// A child who could see ahead would play differently if there were more rolls to come.
test "what has happened by a turn doesn't depend on the turns after it" (seed: u64, habit: Habit) {
  toy = random_toy(seed)
  longer = count(toy, habit, 9).tallies
  for turn, tally in count(toy, habit, 4).tallies {
    expect tally.won.mul(longer[turn].whole) == longer[turn].won.mul(tally.whole)
    expect tally.lost.mul(longer[turn].whole) == longer[turn].lost.mul(tally.whole)
  }
}

// The only way to win in two turns is to roll the choice, and then to roll the pile that was left.
test "no habit guesses the next roll better than a coin does" {
  game = "pile a 1\npile b 1\npath gate 1\nstorm rain 1\n"
    + "face walk gate and gather a or walk gate and gather b\n"
    + "face gather a then advance rain\nface gather b then advance rain"
  last = Ledger.count(Rules.new(description.parse(game)), each(Habit.all), 2).last()
  expect last.won.mul(Nat.from_u64(9)) == last.whole  // Seeing ahead would make it 2 in 9.
}

test "the bounds after each turn hold what the last turn gives" (seed: u64, habit: Habit) {
  rules = Rules.new(description.parse(random_toy(seed).text()))
  end = Ledger.count(rules, habit, 9)
  var ledger = Ledger.open(rules, habit, 9)
  while not ledger.is_complete() {
    for (now, later) in [
      (ledger.win_chance(), end.win_chance()),
      (ledger.loss_chance(), end.loss_chance()),
      (ledger.average_turns(), end.average_turns()),
    ] {
      expect later.low == later.high
      expect now.low.compare(later.low) <= 0 and later.low.compare(now.high) <= 0
    }

    ledger.add_turn()
  }
}
