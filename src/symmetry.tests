import ./board { Board }
import ./changes
import ./description
import ./sets { Sets }

fn alike(lines: Str) -> List<List<Int>> {
  alike_piles(description.parse("path creek 2\npile a 2\npile b 2\nstorm rain 2\n{lines}"))
}

test "piles are alike if the die treats them alike" {
  expect alike("face gather any") == [[1, 2]]
  expect alike("face gather b\nface spill b or spill a\nface gather a") == [[1, 2]]
  expect alike("pile c 2\npile d 2\nface gather a or gather c") == [[1, 4], [2, 5]]

  expect alike("face gather a\nface gather a\nface gather b").is_empty()
  expect alike("face gather a {each("and", "then")} gather b").is_empty()
  expect alike("face gather a\nface {each("gather 2", "spill")} b").is_empty()
}

test "an any isn't the same as naming each pile" {
  with_a = "face spill a and gather any"
  expect alike("{with_a}\nface spill b and gather any") == [[1, 2]]
  expect alike("{with_a}\nface spill b and gather a or spill b and gather b").is_empty()
}

test "a choice that's forced isn't the same as one beside an or" {
  with_a = "storm wind 2\nface gather a and advance any"
  expect alike("{with_a}\nface gather b and advance any") == [[1, 2]]
  expect alike("{with_a}\nface gather b and advance rain or gather b and advance wind").is_empty()
}

test "piles are alike only if they're as large, and behind the same path" {
  expect alike("pile c {each("3", "2 after creek")}\nface gather any") == [[1, 2]]
}

test "each sorted state stands for as many states as sort to it" {
  described = description.parse(
    "pile a 2\npile b 1\npile c 2\npile d 1\npile e 2\nstorm rain 1\nface gather any"
  )
  fields = Board.new(described.tracks).fields()
  symmetry = Symmetry.new(described, fields)

  var found = Map<State, Int>()
  for state in 0..256 {
    if fields.all(field => field.get(u64(state)) <= 2) {
      found.increment(symmetry.sorted(u64(state)))
    }
  }

  expect found.size == 10 * 3
  for state, count in found { expect symmetry.images(state) == count }
}

test "changes that differ only in the pile that they name are twins" {
  original = description.parse(
    "pile a 2\npile b 2\npile c 2\npile d 3\nstorm rain 1\nface gather a\nface gather b\nface gather c"
  )
  games = changes.candidates(original).map(candidate => candidate.game)
  expect find_twins(original, games) == [0, 0, 0, 3, 4, 4, 4, 4, 4, 4, 10]
}

test "changes to two sets that have come to match are twins only if the die treats them alike" {
  (face, twins) = each(("rest", [0, 0]), ("gather d", [0, 1]))
  text = "pile a 3\npile b 2\npile c 3\npile d 2\nstorm rain 1\nface gather any\nface {face}"
  matched = description.parse(text.replace("3", "2"))
  games = changes.candidates(matched, Sets.of(description.parse(text))).map(one => one.game)
  expect find_twins(matched, games)[..2] == twins
}
