// Works out what the report should say from the plain version's counts, which go to the last turn.
// It has its own rounding, and no fractions or bounds.
import big { Nat }
import ./habits { Habit }
import ./plain { Standing, sum, times }
import ./toys { Toy }

// Returns top / bottom in units of 1 / scale, with a half going up.
fn rounded(top: Nat, bottom: Nat, scale: Int) -> u64 {
  division = times(top, scale).div_rem(bottom) else panic("there's always an outcome")
  quotient = division.quotient.to_u64() else panic("the figures are small")
  quotient + u64(Int(times(division.remainder, 2).compare(bottom) >= 0))
}

pub fn percent(part: Nat, whole: Nat) -> Text {
  if part.is_zero() { return "0%" }
  if part == whole { return "100%" }
  match rounded(part, whole, 10_000) {
    0 => "<0.01%"
    10_000 => ">99.99%"
    hundredths => "{hundredths / 100}.{(hundredths % 100).zero_pad(2)}%"
  }
}

pub fn tenths(top: Nat, bottom: Nat) -> Text {
  count = rounded(top, bottom, 10)
  "{count / 10}.{count % 10}"
}

// Adds up the lengths of all the last turn's outcomes, by the turn on which each ended.
pub fn total_length(standings: [Standing]) -> Nat {
  turns = standings.size - 1
  ways = Int(standings[1].whole().to_u64() else panic("one turn has few ways"))
  var total = Nat.zero()
  for turn in 1..=turns {
    ended = times(standings[turn - 1].going(), ways).checked_sub(standings[turn].going())
      else panic("no game starts again")
    total = times(total, ways).add(times(ended, turn))
  }

  total.add(times(standings[turns].going(), turns))
}

// Returns the first turn after which at most one game in so many is still going.
fn all_over_but_one_in(standings: [Standing], games: Int) -> Int? {
  standings.find_where(standing => times(standing.going(), games).compare(standing.whole()) <= 0)
}

// Returns the lines of the report without a target, as cells(text) gives them.
pub fn forecasts(toy: Toy, habits: [Habit], turns: Int) -> List<Text> {
  var chances: List<Text> = ["children | win | lose | unfinished | positions"]
  var lengths: List<Text> = ["children | average | quickest win | half over by | 9 in 10 over by"]
  var remark = ""
  for habit in habits {
    standings = plain.count(toy, habit, turns)
    end = standings[turns]
    shares = [end.won, end.lost, end.going()].map(part => percent(part, end.whole()))
    chances.push("{habit.name} | {shares.join(" | ")} | {plain.positions(standings).with_commas()}")

    figures: List<Text> = [
      tenths(total_length(standings), end.whole()),
      standings.find_where(standing => not standing.won.is_zero()).map(at => "{at}") else "none",
      all_over_but_one_in(standings, 2).map(at => "{at}") else "later",
      all_over_but_one_in(standings, 10).map(at => "{at}") else "later",
    ]
    lengths.push("{habit.name} | {figures.join(" | ")}")
    if not end.going().is_zero() { remark = " (an unfinished game counts as {turns})" }
  }

  ["Chances within {turns.with_noun("turn")}"] + chances + ["", "Length in turns{remark}"] + lengths
}

// Returns the lines that were printed, with a bar in place of each gap between columns.
pub fn cells(text: Str) -> List<Text> {
  text.lines().map(line => {
    line.split_text("  ").map(cell => cell.trim()).filter(cell => not cell.is_empty()).join(" | ")
  })
}
