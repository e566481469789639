// Compares all that's printed and saved with the plain version, for generated games.
import server/scenarios { read_file, run_command }
import ../description
import ../game { Game }
import ../goal { Percent }
import ../habits { Habit }
import ../main { with_tool }
import ../plain_ranking { Limits, random_limits }
import ../plain_report
import ../toys { Toy, toy_with_equal_piles, toy_with_many_ways, varied_toy }

// What's asked of both versions. With no habit, it's for all three.
type Request {
  toy: Toy,
  target: Percent,
  turns: Int,
  habit: Habit? = none,
  limits: Limits = Limits {},
}

fn Request.habits(self) -> List<Habit> { Habit.all.filter(one => @habit is none or @habit == one) }

// Expects the command to print the plain version's report, and then these lines.
fn Request.expect_printed(self, more_options: Str, lines: [Text]) {
  children = @habit.map(habit => " --children {habit.name}") else ""
  options = "--target {@target} --turns {@turns}{children}{@limits.options(@toy)} {more_options}"
  expect plain_report.cells(run_command("- {options}", input: @toy.text()).stdout)
    == plain_report.forecasts(@toy, @habits(), @turns) + [""] + lines
}

fn Request.expect_plain_ranking(self, top: Int) {
  lines = plain_ranking.ranking(@toy, @target, @habits(), @turns, top, @limits)
  @expect_printed("--top {top}", lines)
}

// Returns the game that was saved.
fn Request.expect_plain_plan(self, steps: Int) -> Game {
  (lines, end) = plain_ranking.plan(@toy, @target, @habits(), @turns, steps, @limits)
  @expect_printed("--plan {steps} --save tuned", lines)

  saved = description.parse(read_file("tuned") else "")
  expect saved == description.parse(end.text())
  saved
}

fn even_limits(toy: Toy, seed: u64) -> Limits {
  Limits { ..random_limits(toy, seed), sets: plain_ranking.equal_piles(toy) }
}

// The ranking goes on with the ledgers that the report stopped counting.
test "all that's printed is what the plain version gives" (seed: u64, target: Percent)
    with scenarios {
  set_time_limit(120s)
  request = Request { toy: varied_toy(seed, 16), target, turns: 35 }
  with_tool(() => request.expect_plain_ranking(top: 3))
}

test "a ranking within limits is what the plain version gives" (seed: u64, target: Percent)
    with scenarios {
  set_time_limit(120s)
  (toy, turns) = (varied_toy(seed, 16), [4, 12, 35][Int(seed % 3)])
  request = Request { toy, target, turns, limits: random_limits(toy, seed) }
  with_tool(() => request.expect_plain_ranking(top: 3))
}

// With every change shown, one that was given another's figures can't hide below the top.
test "with --even, the whole ranking is what the plain version gives" (seed: u64, target: Percent)
    with scenarios {
  set_time_limit(120s)
  toy = toy_with_equal_piles(seed, 72)
  request = Request { toy, target, turns: 10, limits: even_limits(toy, seed) }
  with_tool(() => request.expect_plain_ranking(top: 999))
}

test "a game with very many ways is ranked as the plain version has it" (seed: u64, target: Percent)
    with scenarios {
  set_time_limit(120s)
  request = Request { toy: toy_with_many_ways(seed, 8), target, turns: 5, habit: :random }
  with_tool(() => request.expect_plain_ranking(top: 999))
}

type Steps = Int where 1 <= it <= 4

test "a plan and its saved game are what the plain version gives" (
  seed: u64,
  target: Percent,
  steps: Steps,
) with scenarios {
  set_time_limit(120s)
  toy = varied_toy(seed, 16)
  request = Request { toy, target, turns: 12, limits: random_limits(toy, seed) }
  with_tool(() => { _ = request.expect_plain_plan(steps) })
}

test "with --even, a plan and its saved game are the plain version's, and equal piles stay equal" (
  seed: u64,
  target: Percent,
  habit: Habit,
  steps: Steps,
) with scenarios {
  set_time_limit(120s)
  toy = toy_with_equal_piles(seed, 36)
  request = Request { toy, target, turns: 12, habit, limits: even_limits(toy, seed) }
  with_tool(() => {
    saved = request.expect_plain_plan(steps)
    for set in request.limits.sets {
      expect Set.of(set.map(at => saved.tracks[at].size)).size == 1
    }
  })
}
