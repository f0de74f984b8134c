import ./garden { Garden }

expect [0, 1, 23, 24, 49].map(id => name_for(id)) == ["Alba", "Pip", "Birch", "Alba 2", "Pip 3"]

test "a young plant can always grow, and has a bud of both colors" (seed: u32) {
  young = young_plant(seed)
  expect young.can_grow()
  expect cells.is_mixed(young.nodes[0].bud())
}

test "the first plant can grow, and has both colors in its tip" {
  expect first_plant().can_grow() and cells.is_mixed(first_plant().tip)
}

test "luck is a fair draw from its seed, which the leaf keeps" (seed: u32) {
  var rng = random.new(seed)
  expect draw_luck(seed) == Luck { contest: cells.draw_contest(edit rng), seed }
}

test "the cutting in README.md's first game suits order 3 after one leaf, whatever its luck" (
  seed: u32,
) {
  var garden = Garden(first_plant())
  _ = garden.cut_above(0)
  garden.bring_to_bench(1)
  while garden.pass_day(draw_luck(seed)) is none { expect garden.day < 28 }
  garden.bring_to_bench(0)
  expect garden.plants_that_suit(garden.orders.open[2]) == garden.shelf
}
