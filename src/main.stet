// pinecone GAME [OPTIONS]
//
// Exits with 1 if the game has a mistake or can't be counted, and with 2 for a wrong option, a file
// that can't be read or saved, or output that can't be written.
import cli
import io
import parallel
import system
import unicode
import ./board { TooManyTracks }
import ./changes
import ./description { Mistake }
import ./forecast { Forecast }
import ./fraction { Fraction }
import ./game { Game }
import ./goal { Goal, Percent }
import ./habits { Habit }
import ./ledger { Ledger }
import ./limits { Keep }
import ./plan
import ./report
import ./rewriting
import ./sets { Sets }
import ./tuning
import ./turn { Rules, TooManyWays }

// Works out the exact chances of winning a cooperative game, and suggests small changes.
data Options {
  file: cli.FileOrDash,
  target: Percent?,       // rank one-piece changes against winning N% of games
  top: Positive = 10,     // show the N best changes
  plan: Positive?,        // in place of the ranking, make up to N changes one after another
  save: cli.File?,        // write the game that the plan ends with to this new file
  keep: List<Text>,       // don't change the size of this pile, path or storm
  keep_die: Bool,         // don't redraw any face
  even: Bool,             // keep piles of the same size equal, by changing them together
  longest: Positive?,     // allow a change only if games average at most T turns, or get shorter
  children: Habit?,       // count only children with this habit
  turns: Positive = 100,  // stop counting after N turns
  ledger: Bool,           // print every turn's exact counts as CSV, and nothing else
}
  where not ledger or target is none, "--ledger can't be used with --target",
    plan is none or target is not none, "--plan needs --target",
    save is none or plan is not none, "--save needs --plan",
    keep.is_empty() or target is not none, "--keep needs --target",
    not keep_die or target is not none, "--keep-die needs --target",
    not even or target is not none, "--even needs --target",
    longest is none or target is not none, "--longest needs --target"

type Positive = Int where 1 <= it

Options is cli.Cli {
  file as "GAME", keep as "--keep NAME", longest as "--longest T", children as "--children"
}

fn Options.habits(self) -> List<Habit> {
  Habit.all.filter(habit => @children is none or @children == habit)
}

// Returns none if there's no target.
fn Options.goal(self, game: Game) -> Goal? {
  Goal {
    target: try @target,
    habits: @habits(),
    turns: @turns,
    top: @top,
    keep: Keep { tracks: @keep.map(name => find_kept(game, name)), die: @keep_die },
    sets: if @even { Sets.of(game) } else { Sets {} },
    longest: @longest.map(most => Fraction.of(most, 1)),
  }
}

// --keep was given a name that isn't in the game.
type UnknownName { name: Text }

fn find_kept(game: Game, name: Str) -> Size {
  key = unicode.name_key(name)
  game.tracks.find_where(track => track.name == key) else fail UnknownName { name }
}

// Every suggestion is for the game that was read, or for what a plan's last step made of it. Either
// way, it's for the objects that the description says they have.
claim before changes.candidates(standing, _) {
  last description.parse(_) returned described
    and identical(described.owned, standing.owned)
    and (identical(described, standing)
      or (last plan.after(_, _, _, _) returned made and identical(made, standing)))
}

// What's saved reads back as the game that the plan ended with, down to the objects that we own.
claim before io.save_new(_, bytes, _) {
  last plan.make(_, _, _, _) returned made
    and last description.parse(text) returned read_back
    and text.bytes == bytes
    and read_back == made.game
}

// No file is replaced or removed, since save_new writes only under a name that's free.
claim never uses files except [files.read, io.save_new]

fn run(options: Options) {
  // With --even, every suggestion is for the sets of the game that was read, however many steps a
  // plan has taken. Without it, there are none.
  claim before changes.candidates(_, held) {
    last description.parse(_) returned described
      and if options.even {
        identical(held.described, described.tracks)
      } else {
        held.described.is_empty()
      }
  }

  // Saving would refuse it too, but only after all the counting.
  if options.save is some(file) and io.exists(file.path()) { fail io.error(file.path(), :exists) }

  text = read_description(options.file)
  game = description.parse(text)
  if options.ledger { print_ledgers(game, options) } else { print_report(text, game, options) }
}

fn read_description(file: cli.FileOrDash) -> Text {
  io.reader_or_stdin(file.path()).read_all().into_text()
    else fail Mistake { line: none, message: "save the game as plain UTF-8 text" }
}

fn print_ledgers(game: Game, options: Options) {
  rules = Rules.new(game)
  rows = options.habits().map(habit => {
    report.ledger_rows(Ledger.count_in_plain_weather(rules, habit, options.turns))
  })

  io.write_stdout("{report.ledger_heading}{rows.join("")}")
}

// Prints the summary, and then any ranking or plan. text is the game's description.
fn print_report(text: Str, game: Game, options: Options) {
  goal = options.goal(game)
  (summary, ledgers) = summarize(Rules.new(game), options)

  // The summary doesn't wait for the advice, which takes many times as long. But a run that can't
  // save its game prints nothing.
  var output = if options.save is none { Output.at_once } else { Output.held("") }
  output.add(summary)
  if goal is some(wanted) {
    output.add("\n{advise(text, game, ledgers, wanted, options)}")
  }

  output.finish()
}

// Returns the tables of chances and lengths, and each habit's ledger. Those are large, so they're
// kept only if a ranking will go on with them.
fn summarize(rules: Rules, options: Options) -> (Text, List<Ledger>) {
  counted = parallel.map(options.habits(), habit => {
    var ledger = Ledger.open(rules, habit, options.turns)
    forecast = Forecast.settle(edit ledger)
    (forecast, if options.target is none { none } else { some(ledger) })
  })

  var forecasts = List<Forecast>(), ledgers = List<Ledger>()
  for (forecast, kept) in take counted {
    forecasts.push(forecast)
    if take kept is some(ledger) { ledgers.push(ledger) }
  }

  turns = options.turns
  ("{report.chances(forecasts, turns)}\n{report.lengths(forecasts, turns)}", ledgers)
}

// Returns the ranking, or else the plan, whose game it saves if that's asked for.
fn advise(text: Str, game: Game, take ledgers: List<Ledger>, goal: Goal, options: Options) -> Text {
  most_steps = options.plan else return report.suggestions(tuning.rank(game, ledgers, goal), goal)

  made = plan.make(game, ledgers, goal, most_steps)
  if options.save is some(file) { save(file.path(), text, made.game) }
  report.steps(made, goal)
}

// text is the description of the game before it was changed.
fn save(path: Path, text: Str, changed: Game) {
  rewritten = rewriting.rewrite(text, changed)
  read_back = description.parse(rewritten) catch _ { panic("the saved game would have a mistake") }
  if read_back != changed { panic("the saved game wouldn't be the plan's") }
  io.save_new(path, rewritten)
}

// Standard output, which may be held back until the run has succeeded.
type Output = at_once | held(Text)

fn Output.add(edit self, text: Str) {
  match edit self {
    :at_once => io.write_stdout(text)
    :held(so_far) => so_far.add(text)
  }
}

fn Output.finish(self) {
  if self is :held(text) { io.write_stdout(text) }
}

fn report_error(exit_code: u8, message: Str) -> u8 {
  io.report(exit_code, "pinecone: {system.unquoted_line(message)}")
}

fn main() -> u8 {
  options = cli.read<Options>("pinecone") catch error { return cli.report(error) }
  run(options) catch failure {
    return match failure {
      Mistake { line: some(line), message } => report_error(1, "line {line}: {message}")
      Mistake { line: none, message } => report_error(1, message)
      TooManyTracks(_) => report_error(
        1,
        "the piles, paths and storms don't fit in 64 bits: use fewer or smaller ones",
      )
      TooManyWays(_) => report_error(
        1,
        "one turn can go too many ways to count: lower the number of faces, or of choices on a face",
      )
      UnknownName { name } =>
        report_error(2, "--keep: there's no pile, path or storm called '{name}'")
      io.Error(error) => report_error(2, "{error}")
    }
  }

  0
}
