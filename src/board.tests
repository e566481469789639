import ./description

const tracks = "path bridge 2\npile cones 3\npile nuts 1 after bridge\nstorm rain 2\nstorm wind 1\n"

// Takes what's left of each track above, and returns what's left after the choice, if it's open.
fn play(left: [Int], choice: Str) -> (List<Int>, Status)? {
  described = description.parse("{tracks}face {choice}")
  board = Board.new(described.tracks)
  var state: State = 0
  for i, slot in board.slots { state = slot.field.set(state, left[i]) }

  next = try board.after(state, described.faces[0].decisions[0].choices[0])
  (board.slots.map(slot => slot.field.get(next)), board.status(next))
}

test "everything is left at the start" {
  board = Board.new(description.parse("{tracks}face rest").tracks)
  expect board.slots.map(slot => slot.field.get(board.start)) == [2, 3, 1, 2, 1]
  expect board.status(board.start) == :playing
}

test "an action does as much as it can" {
  expect play([2, 3, 1, 2, 1], "gather 2 cones") == ([2, 1, 1, 2, 1], :playing)
  expect play([2, 1, 1, 2, 1], "gather 2 cones") == ([2, 0, 1, 2, 1], :playing)
  expect play([2, 2, 1, 2, 1], "spill 9 cones") == ([2, 3, 1, 2, 1], :playing)
  expect play([0, 3, 1, 1, 1], "slip bridge and calm 5 rain") == ([1, 3, 1, 2, 1], :playing)
}

test "a choice with no or happens even if its first action can do nothing" {
  expect play([2, 0, 1, 2, 1], "gather cones and advance rain") == ([2, 0, 1, 1, 1], :playing)
  expect play([0, 3, 1, 2, 1], "walk bridge and calm rain and gather nuts")
    == ([0, 3, 0, 2, 1], :playing)
}

test "a choice beside an or is open if its first action does something, or it's a rest" {
  expect play([2, 0, 1, 2, 1], "gather cones and advance rain or rest") is none
  expect play([2, 0, 1, 2, 1], "advance rain and gather cones") == ([2, 0, 1, 1, 1], :playing)
  expect play([2, 3, 1, 2, 1], each("spill cones", "slip bridge", "calm rain")) is none
  expect play([2, 3, 1, 2, 1], "rest") == ([2, 3, 1, 2, 1], :playing)
}

test "a pile is out of reach until its path is walked, but can be spilled" {
  expect play([1, 3, 1, 2, 1], "gather nuts") is none
  expect play([1, 3, 1, 2, 1], "walk bridge and gather nuts") == ([0, 3, 0, 2, 1], :playing)
  expect play([1, 3, 0, 2, 1], "spill nuts") == ([1, 3, 1, 2, 1], :playing)
}

test "the game ends with the last job or the first storm, whichever comes first" {
  expect play([0, 1, 0, 2, 1], "gather cones and advance wind") == ([0, 0, 0, 2, 1], :won)
  expect play([0, 1, 0, 2, 1], "advance wind and gather cones") == ([0, 1, 0, 2, 0], :lost)
  expect play([1, 1, 0, 2, 1], "gather cones") == ([1, 0, 0, 2, 1], :playing)
}

test "tracks that don't fit in a word are refused" {
  huge = "pile a 1000000000\npile b 1000000000\nface rest\n"
  _ = Board.new(description.parse("{huge}storm rain 15").tracks)
  expect Board.new(description.parse("{huge}storm rain 16").tracks) fails TooManyTracks {}
}
