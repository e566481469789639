// Tries every short face in every position of a small board, and compares it with other ways of
// writing it. The plain version has no part in this, so a rule that both get wrong can still show
// here.
import ./board { Board }
import ./changes
import ./description
import ./game { Verb }
import ./packing { State }
import ./setups { rules_for }
import ./turn { Move, Scratch }

// Each verb has two names, and either can have room or none, whatever the other has.
const open_board =
  "path creek 2\npath hill 2\npile cones 2\npile nuts 2\nstorm rain 2\nstorm wind 2\n"

const gated_board = open_board.replace("nuts 2", "nuts 2 after creek")

fn names(verb: Verb) -> List<Text> {
  match verb.kind {
    :pile => ["cones", "nuts"]
    :path => ["creek", "hill"]
    :storm => ["rain", "wind"]
  }
}

// Returns every choice that has so many actions.
fn all_choices(actions: Int) -> List<Text> {
  singles = Verb.all.flat_map(verb => (names(verb) + ["any"]).map(name => "{verb.name} {name}"))
  if actions == 1 { return singles }
  all_choices(actions - 1)
    .flat_map(start => singles.map(last => "{start} and {last}"))
    .filter(choice => choice.count("any") <= 1)
}

fn unfinished_positions(board: Board) -> List<State> {
  var states: List<State> = [board.start]
  for field in board.fields() {
    size = field.get(board.start)
    states = states.flat_map(state => List.filled_by(size + 1, left => field.set(state, left)))
  }

  states.filter(state => board.status(state) is :playing)
}

// Returns where the face leads random children from each position, and in how many ways out of 12.
fn outcomes(tracks: Str, face: Str) -> List<List<(State, Int)>> {
  rules = rules_for("{tracks}face {face}")
  var moves = List<Move>(), scratch = Scratch.new()
  unfinished_positions(rules.board).map(state => {
    rules.play(:random, state, edit moves, edit scratch)
    moves.map(move => (move.state, Int(move.ways) * 12 / rules.ways_per_face)).sorted()
  })
}

// After a then, each action is asked by itself whether it can do anything.
test "with no or, random children play an and just as they play a then" {
  set_time_limit(120s)
  faces = all_choices(each(2, 3))
  misplayed = faces.filter(face => {
    outcomes(gated_board, face) != outcomes(gated_board, face.replace(" and ", " then "))
  })

  expect misplayed == []
}

fn spelled_out(choice: Str) -> Text {
  verb = Verb.all.first_where(verb => choice.contains("{verb.name} any")) else return choice
  names(verb).map(name => choice.replace("any", name)).join(" or ")
}

fn is_redrawn_as(tracks: Str, face: Str, other: Str) -> Bool {
  changes.candidates(description.parse("{tracks}face {face}\nface {other}"))
    .any(candidate => candidate.suggestion.change is :redraw(_, _))
}

test "a face can be redrawn as its spelled-out form just if they can play differently" {
  set_time_limit(120s)
  (boards, others) = ([open_board, gated_board], each("", " or rest"))
  misjudged = all_choices(each(1, 2)).filter(choice => {
    (face, spelled) = ("{choice}{others}", "{spelled_out(choice)}{others}")
    plays_alike = boards.all(tracks => outcomes(tracks, face) == outcomes(tracks, spelled))
    boards.any(tracks => is_redrawn_as(tracks, face, spelled) == plays_alike)
  })

  expect misjudged == []
}
