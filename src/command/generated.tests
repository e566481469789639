// Compares all that's printed and saved with the plain version, for generated games.
import server/scenarios { read_file, run_command }
import ../description
import ../habits { Habit }
import ../main { with_tool }
import ../plain_ranking { Limits }
import ../plain_report
import ../toys { toy_with_equal_piles, toy_with_many_ways, varied_toy }
import ../tuning { Percent }

// The ranking goes on with the ledgers that the report stopped counting.
test "all that's printed is what the plain version gives" (seed: u64, target: Percent)
    with scenarios {
  set_time_limit(120s)
  toy = varied_toy(seed, 16)
  with_tool(() => {
    printed = run_command("- --target {target} --turns 35 --top 3", input: toy.text()).stdout
    expect plain_report.cells(printed)
      == plain_report.forecasts(toy, Habit.all, 35)
        + [""]
        + plain_ranking.ranking(toy, target, Habit.all, 35, 3)
  })
}

test "a ranking within limits is what the plain version gives" (seed: u64, target: Percent)
    with scenarios {
  set_time_limit(120s)
  toy = varied_toy(seed, 16)
  (limits, turns) = (plain_ranking.random_limits(toy, seed), [4, 12, 35][Int(seed % 3)])
  with_tool(() => {
    options = "--target {target} --turns {turns} --top 3{limits.options(toy)}"
    printed = run_command("- {options}", input: toy.text()).stdout
    expect plain_report.cells(printed)
      == plain_report.forecasts(toy, Habit.all, turns)
        + [""]
        + plain_ranking.ranking(toy, target, Habit.all, turns, 3, limits)
  })
}

// With every change shown, one that was given another's figures can't hide below the top.
test "with --even, the whole ranking is what the plain version gives" (seed: u64, target: Percent)
    with scenarios {
  set_time_limit(120s)
  toy = toy_with_equal_piles(seed, 72)
  limits = Limits { ..plain_ranking.random_limits(toy, seed), sets: plain_ranking.equal_piles(toy) }
  with_tool(() => {
    options = "--target {target} --turns 10 --top 999{limits.options(toy)}"
    expect plain_report.cells(run_command("- {options}", input: toy.text()).stdout)
      == plain_report.forecasts(toy, Habit.all, 10)
        + [""]
        + plain_ranking.ranking(toy, target, Habit.all, 10, 999, limits)
  })
}

test "a game with very many ways is ranked as the plain version has it" (seed: u64, target: Percent)
    with scenarios {
  set_time_limit(120s)
  toy = toy_with_many_ways(seed, 8)
  with_tool(() => {
    options = "--target {target} --turns 5 --top 999 --children random"
    expect plain_report.cells(run_command("- {options}", input: toy.text()).stdout)
      == plain_report.forecasts(toy, [:random], 5)
        + [""]
        + plain_ranking.ranking(toy, target, [:random], 5, 999)
  })
}

type Steps = Int where 1 <= it <= 4

test "a plan and its saved game are what the plain version gives" (
  seed: u64,
  target: Percent,
  steps: Steps,
) with scenarios {
  set_time_limit(120s)
  toy = varied_toy(seed, 16)
  limits = plain_ranking.random_limits(toy, seed)
  (lines, end) = plain_ranking.plan(toy, target, Habit.all, 12, steps, limits)
  with_tool(() => {
    options = "--target {target} --turns 12 --plan {steps} --save tuned{limits.options(toy)}"
    expect plain_report.cells(run_command("- {options}", input: toy.text()).stdout)
      == plain_report.forecasts(toy, Habit.all, 12) + [""] + lines
    expect description.parse(read_file("tuned") else "") == description.parse(end.text())
  })
}

test "and so are a plan and its saved game, whose equal piles are still equal" (
  seed: u64,
  target: Percent,
  habit: Habit,
  steps: Steps,
) with scenarios {
  set_time_limit(120s)
  toy = toy_with_equal_piles(seed, 36)
  limits = Limits { ..plain_ranking.random_limits(toy, seed), sets: plain_ranking.equal_piles(toy) }
  (lines, end) = plain_ranking.plan(toy, target, [habit], 12, steps, limits)
  with_tool(() => {
    options = "--target {target} --children {habit.name} --turns 12 --plan {steps} --save tuned"
    printed = run_command("- {options}{limits.options(toy)}", input: toy.text()).stdout
    expect plain_report.cells(printed) == plain_report.forecasts(toy, [habit], 12) + [""] + lines

    saved = description.parse(read_file("tuned") else "")
    expect saved == description.parse(end.text())
    for set in limits.sets {
      expect Set.of(set.map(at => saved.tracks[at].size)).size == 1
    }
  })
}
