import ./description
import ./plain_ranking
import ./toys { Toy, varied_toy }

fn described(text: Str) -> List<Text> {
  original = description.parse(text)
  candidates(original).map(candidate => candidate.suggestion.words)
}

test "each kind of change is offered, but nothing is left empty" {
  text = "path creek 2 using stones\npile gems 1 using stones\nstorm rain 1\nhave 4 stones\n"
    + "face gather any\nface gather gems\nface walk creek"
  expect described(text) == [
    "take a step from creek (2 to 1)",
    "move one from creek (2 to 1) to gems (1 to 2)",
    "redraw face 1 as 'walk creek'",
    "redraw face 3 as 'gather any'",
    "add a step to creek (2 to 3)",
    "add a piece to gems (1 to 2)",
    "add a step to rain (1 to 2)",
  ]
}

test "with nothing to spare, only chalk can be added" {
  stock = each("", "have 1 cones\nhave 1 sticks")
  expect described("pile cones 1\nstorm rain 1 using sticks\nstorm wind 1\nface rest\n{stock}")
    == ["add a step to wind (1 to 2)"]
}

test "a track at the largest size doesn't grow" {
  expect described("pile cones 1\nstorm rain 1000000000\nface rest")
    == ["take a step from rain (1000000000 to 999999999)"]
}

type Material = chalk | cones | stones
type Few = Int where 0 <= it <= 2

test "a change alters one piece, and is offered just when there's enough for it" (
  others: [(Material, Few); 4],
  spare_cones: Few,
  spare_stones: Few,
) {
  parts = [(Material.cones, 0), (Material.stones, 0)] + others.map(((kind, n)) => (kind, Int(n)))
  var text = "face rest\n"
  var have =
    Map.of_pairs([(Material.cones, Int(spare_cones)), (Material.stones, Int(spare_stones))])
  for i, (material, extra) in parts {
    text.add("{if i % 2 == 0 { "pile" } else { "storm" }} t{i} {1 + extra} using {material.name}\n")
    if material is not :chalk { have[material] += 1 + extra }
  }

  for material, count in have { text.add("have {count} {material.name}\n") }
  original = description.parse(text)
  offered = candidates(original)

  for candidate in offered {
    var left = copy have, added = 0, removed = 0
    for i, track in candidate.game.tracks {
      if parts[i].0 is not :chalk { left[parts[i].0] -= track.size }
      added += max(track.size - original.tracks[i].size, 0)
      removed += max(original.tracks[i].size - track.size, 0)
    }

    expect left.all((_, count) => count >= 0)
    expect max(added, removed) == 1
  }

  for i, (material, _) in parts {
    has_spare = match material {
      :chalk => true
      :cones => spare_cones > 0
      :stones => spare_stones > 0
    }

    expect offered.any(candidate => candidate.suggestion.change == :add([i])) == has_spare
  }
}

test "faces that list the same choices in another order do the same thing" {
  text = "pile a 1\npile b 1\nstorm rain 1 using sticks\nface gather any\n"
  expect described("{text}face gather b or gather a").is_empty()
  expect described("{text}face gather b or gather b").size == 2
  expect described("{text}face gather any then rest").size == 2
}

test "the changes are all those of the plain list, and each makes the game that it says" (
  seed: u64,
) {
  toy = varied_toy(seed, 100_000)
  original = description.parse(toy.text())
  (sets, plain_sets) =
    each((Sets {}, List<List<Int>>()), (Sets.of(original), plain_ranking.equal_piles(toy)))
  expect candidates(original, sets).map(candidate => {
    (candidate.suggestion.words, candidate.game.tracks, candidate.game.faces)
  })
    == plain_ranking.changes(toy, plain_sets).map(change => {
      altered = description.parse(Toy { ..change.toy, have: Map() }.text())
      (change.words, altered.tracks, altered.faces)
    })
}

test "pieces of chalk that are gathered are objects like any others" {
  text = "pile chalk 1\npath lane 1 using chalk\nstorm rain 1 using sticks\nface rest\n"
  expect described(text) == ["add a step to lane (1 to 2)"]
  expect described("{text}have 2 chalk")
    == ["add a piece to chalk (1 to 2)", "add a step to lane (1 to 2)"]
}

// The proofs about objects start from what was read, so a name mustn't change what that is.
test "whatever a pile is called, a piece is added to it just when one is spare" {
  name = each(
    "chalk pile path storm face have gather spill walk slip advance calm step piece cones".words()
      .list()
  )
  (stock, is_spare) = each(("", false), ("have 2 {name}", false), ("have 3 {name}", true))
  text = "pile {name} 2\nstorm rain 1\nface gather {name}\n{stock}"
  expect described(text).has("add a piece to {name} (2 to 3)") == is_spare
}

fn described_evenly(text: Str) -> List<Text> {
  original = description.parse(text)
  candidates(original, Sets.of(original)).map(candidate => candidate.suggestion.words)
}

test "equal piles change together, in the first one's place, and nothing moves to or from them" {
  text = "pile c 2 using stones\npath lane 2 using stones\npile a 2 using chalk after lane\n"
    + "pile gems 3 using stones\npile b 2\nstorm rain 2\nface rest\nhave 8 stones\nhave 3 b"
  expect described_evenly(text) == [
    "take a piece from each of c, a and b (2 to 1)",
    "take a step from lane (2 to 1)",
    "take a piece from gems (3 to 2)",
    "take a step from rain (2 to 1)",
    "move one from lane (2 to 1) to gems (3 to 4)",
    "move one from gems (3 to 2) to lane (2 to 3)",
    "add a piece to each of c, a and b (2 to 3)",
    "add a step to lane (2 to 3)",
    "add a piece to gems (3 to 4)",
    "add a step to rain (2 to 3)",
  ]
}

test "a set grows only if there's a spare for every pile" {
  (stones, cones) = (each(2..=4), each(1, 2))
  text = "pile a 1 using stones\npile b 1 using stones\npile cones 1\nstorm rain 1 using sticks\n"
    + "face rest\nhave {stones} stones\nhave {cones} cones"
  expect described_evenly(text)
    == if stones == 4 and cones == 2 {
      ["add a piece to each of a, b and cones (1 to 2)"]
    } else {
      []
    }
}

test "a set at the largest size doesn't grow" {
  piles = "pile a 1000000000 using chalk\npile b 1000000000 using chalk\n"
  expect described_evenly("{piles}storm rain 1 using sticks\nface rest")
    == ["take a piece from each of a and b (1000000000 to 999999999)"]
}

test "a face is redrawn only if an advance is left, or there was none" {
  text = "pile a 1\nstorm rain 1 using sticks\nface gather a\n"
  face = each("advance rain", "gather a then rest or calm rain and advance 2 any")
  expect described("{text}face {face}") == ["redraw face 1 as '{face}'"]
  expect described("{text}face {face}\nface {face}").has("redraw face 2 as 'gather a'")
  expect described("{text}face calm rain").has("redraw face 2 as 'gather a'")
}
