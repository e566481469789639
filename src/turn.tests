import ./description

const tracks = "pile cones 2\npile nuts 1\nstorm rain 1\n"

fn rules_for(faces: Str) -> Rules { Rules.new(description.parse("{tracks}{faces}")) }

// Returns the cones, nuts and steps of rain that are left after the first turn, with their ways.
fn first_turn(habit: Habit, faces: Str) -> List<(List<Int>, u32)> {
  rules = rules_for(faces)
  var moves = List<Move>(), scratch = Scratch.new()
  rules.play(habit, rules.board.start, edit moves, edit scratch)
  expect moves.sum(move => Int(move.ways)) == rules.ways_per_turn()

  fields = rules.board.jobs + rules.board.storms
  moves.map(move => (fields.map(field => field.get(move.state)), move.ways))
}

test "faces that lead to the same state are merged" {
  faces = "face gather cones\nface gather any\nface advance rain"
  expect first_turn(:random, faces) == [([1, 1, 1], 3), ([2, 0, 1], 1), ([2, 1, 0], 2)]
  expect first_turn(:careful, faces) == [([1, 1, 1], 4), ([2, 1, 0], 2)]
}

test "each decision splits what the last one left" {
  expect first_turn(:random, "face gather any then gather any") == [([0, 1, 1], 1), ([1, 0, 1], 3)]
}

test "no decision is made once the game is over" {
  expect first_turn(:random, "face advance rain then calm rain") == [([2, 1, 0], 1)]
  expect first_turn(:random, "face gather 2 cones and gather nuts then spill any")
    == [([0, 0, 1], 2)]
}

test "a turn whose ways don't fit in 32 bits is refused" {
  expect rules_for("face rest{" or rest".repeat(21)}").ways_per_turn() == 232_792_560
  expect rules_for("face rest{" or rest".repeat(22)}") fails TooManyChoices {}

  picks = "face gather any{" then gather any".repeat(30)}"
  expect rules_for(picks).ways_per_turn() == 1 << 31
  expect rules_for("{picks}\nface rest") fails TooManyChoices {}
}
