// The text that's printed.
import unicode { Align }
import ./changes { Suggestion }
import ./forecast { Forecast }
import ./goal { Goal }
import ./habits { Habit }
import ./ledger { Ledger }
import ./ordering { Rating }
import ./plan { Plan }
import ./tuning { Ranking }

pub fn chances(forecasts: [Forecast], turns: Int) -> Text {
  var rows: List<List<Text>> = [["children", "win", "lose", "unfinished", "positions"]]
  for Forecast { habit, win, loss, unfinished, positions, .. } in forecasts {
    rows.push([habit.name, win, loss, unfinished, with_commas(positions)])
  }

  "Chances within {turns.with_noun("turn")}\n{format_table(rows)}"
}

fn with_commas(number: u64) -> Text {
  if number < 1000 {
    "{number}"
  } else {
    "{with_commas(number / 1000)},{(number % 1000).zero_pad(3)}"
  }
}

pub fn lengths(forecasts: [Forecast], turns: Int) -> Text {
  var rows: List<List<Text>> = [
    ["children", "average", "quickest win", "half over by", "9 in 10 over by"],
  ]
  for forecast in forecasts {
    rows.push([
      forecast.habit.name,
      forecast.average_turns,
      forecast.quickest_win.map(turn => "{turn}") else "none",
      forecast.half_over_by.map(turn => "{turn}") else "later",
      forecast.nine_in_ten_over_by.map(turn => "{turn}") else "later",
    ])
  }

  is_cut_short = forecasts.any(forecast => forecast.is_cut_short)
  remark = if is_cut_short { " (an unfinished game counts as {turns})" } else { "" }
  "Length in turns{remark}\n{format_table(rows)}"
}

pub fn suggestions(ranking: Ranking, goal: Goal) -> Text {
  "Changes nearest to {aim(goal)}\n"
    + table_of_changes(ranking.ratings, "(leave it as it is)", goal.habits)
    + not_tried(ranking.too_large)
}

pub fn steps(made: Plan, goal: Goal) -> Text {
  "Plan for {aim(goal)}\n"
    + table_of_changes(made.ratings, "(as it is)", goal.habits)
    + not_tried(made.too_large)
    + "Stopped: {made.ending.words}\n"
}

fn aim(goal: Goal) -> Text {
  whose = if goal.habits is [only] {
    "for {only.name} children"
  } else {
    "averaged over the habits"
  }

  "winning {goal.target}% of games, {whose}"
}

// The changes are numbered, and the row that has none is given the words in unchanged.
fn table_of_changes(ratings: [Rating], unchanged: Str, habits: [Habit]) -> Text {
  var heading: List<Text> = ["change", "win", "off by", "turns"]
  if habits.size > 1 { heading.append(habits.map(habit => Text(habit.name))) }

  var rows: List<List<Text>> = [heading], shown = 0
  for Rating { change, trial } in ratings {
    var row: List<Text> = [
      unchanged,
      settled(trial.chance.percent()),
      settled(trial.miss.percent()),
      settled(trial.turns.decimal(1)),
    ]
    if change is some(made) {
      shown += 1
      row[0] = "{shown}. {made.words}"
    }

    if habits.size > 1 {
      row.append(trial.by_habit.map(chance => settled(chance.percent())))
    }

    rows.push(row)
  }

  format_table(rows)
}

fn not_tried(too_large: [Suggestion]) -> Text {
  too_large.map(change => "Not tried, as it wouldn't fit in 64 bits: {change.words}\n").join("")
}

fn settled(take figure: Text?) -> Text { figure else panic("only settled trials are ranked") }

// The first column is words, and the rest are numbers.
fn format_table(rows: [List<Text>]) -> Text {
  unicode.format_table(rows, List.filled_by(rows[0].size, column => if column == 0 {
    Align.left
  } else {
    Align.right
  }))
}

pub const ledger_heading = "children,turn,won,lost,unfinished,whole\n"

// Returns every turn's counts as CSV.
pub fn ledger_rows(ledger: Ledger) -> Text {
  var text = ""
  for turn, tally in ledger.tallies {
    counts = [tally.won, tally.lost, tally.unfinished, tally.whole].map(count => count.decimal())
    text.add("{ledger.habit.name},{turn},{counts.join(",")}\n")
  }

  text
}
