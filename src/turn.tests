import big { Nat }
import random
import ./setups { rules_for }

const tracks = "pile cones 2\npile nuts 1\nstorm rain 1\n"

fn rules_for_faces(faces: Str) -> Rules { rules_for("{tracks}{faces}") }

// Returns the cones, nuts and steps of rain that are left after the first turn, with their ways.
fn first_turn(habit: Habit, faces: Str) -> List<(List<Int>, Ways)> {
  rules = rules_for_faces(faces)
  var moves = List<Move>(), scratch = Scratch.new()
  rules.play(habit, rules.board.start, edit moves, edit scratch)
  expect moves.sum(move => Int(move.ways)) == rules.ways_per_turn()

  fields = rules.board.jobs + rules.board.storms
  moves.map(move => (fields.map(field => field.get(move.state)), move.ways))
}

test "faces that lead to the same state are merged" {
  faces = "face gather cones\nface gather any\nface advance rain"
  expect first_turn(:random, faces) == [([1, 1, 1], 3), ([2, 0, 1], 1), ([2, 1, 0], 2)]
  expect first_turn(:careful, faces) == [([1, 1, 1], 4), ([2, 1, 0], 2)]
}

test "each decision splits what the last one left" {
  expect first_turn(:random, "face gather any then gather any") == [([0, 1, 1], 1), ([1, 0, 1], 3)]
}

test "no decision is made once the game is over" {
  expect first_turn(:random, "face advance rain then calm rain") == [([2, 1, 0], 1)]
  expect first_turn(:random, "face gather 2 cones and gather nuts then spill any")
    == [([0, 0, 1], 2)]
}

test "a turn whose ways don't fit in 63 bits is refused" {
  expect rules_for_faces("face rest{" or rest".repeat(41)}").ways_per_turn()
    == 219_060_189_739_591_200
  expect rules_for_faces("face rest{" or rest".repeat(42)}") fails TooManyWays {}

  picks = "face gather any{" then gather any".repeat(61)}"
  expect rules_for_faces(picks).ways_per_turn() == 1 << 62
  expect rules_for_faces("{picks}\nface rest") fails TooManyWays {}
}

fn least_multiple(a: Nat, b: Nat) -> Nat {
  (a.mul(b).div_rem(a.gcd(b)) else panic("neither is zero")).quotient
}

// Works out a turn's ways as README.md does. Each face is the number of choices in each decision.
fn stated_ways(die: [List<Int>]) -> Nat {
  var shared = Nat.from_u64(1)
  for face in die {
    var product = Nat.from_u64(1)
    for choices in face {
      var split = Nat.from_u64(1)
      for picks in 1..=choices { split = least_multiple(split, Nat.from_u64(u64(picks))) }
      product = product.mul(split)
    }

    shared = least_multiple(shared, product)
  }

  shared.mul(Nat.from_u64(u64(die.size)))
}

fn rules_with(die: [List<Int>]) -> Rules {
  faces =
    die.map(face => face.map(choices => "rest{" or rest".repeat(choices - 1)}").join(" then "))
  rules_for_faces(faces.map(face => "face {face}\n").join(""))
}

test "a die is refused just when its ways don't fit in 63 bits" (seed: u64) {
  var rng = random.new(seed), die = List<List<Int>>()
  for _ in 0..1 + rng.below(3) {
    decisions = 1 + rng.below(9)
    face = List.filled_by(decisions, _ => 1 + rng.below(50 / decisions + 2))
    die.grow_by(1 + rng.below(40), face)
  }

  if stated_ways(die).bit_length() <= 63 {
    expect Nat.from_u64(u64(rules_with(die).ways_per_turn())) == stated_ways(die)
  } else {
    expect rules_with(die) fails TooManyWays {}
  }
}

test "12 faces may pick six pieces from six piles, and 100 may have 22 choices" {
  number_die = List.filled_by(11, at => List.filled(1 + at % 6, 6))
  expect rules_with(number_die + [[each(1..=22)]]) succeeds
  expect rules_with(List.filled(100, [22].list())) succeeds
}
