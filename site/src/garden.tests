import ./samples { all_green, all_white, calm, green_bud, half_moon, plant_of, streaked, white_bud }

test "a cutting goes to the shelf in a jar, and is potted when it opens a leaf" {
  var garden = Garden(plant_of([streaked, all_green]))
  expect garden.cut_above(0)?.name() == "Pip"
  garden.bring_to_bench(1)
  expect garden.bench.origin == :cut_from(0) and garden.shelf.map(it => it.name()) == ["Alba"]

  // One green leaf has 48 to spare each day.
  for _ in 0..6 {
    expect garden.pass_day(calm()) is none and not garden.bench.is_potted
  }

  expect garden.pass_day(calm()) is not none and garden.bench.is_potted
  expect garden.album.entry(:green)?.day == 8
}

test "a full shelf refuses a cutting or a new plant, but not a pinched tip" {
  var garden = Garden(plant_of([all_green]))
  for _ in 0..shelf_size { garden.adopt(plant_of([streaked, half_moon])) }
  expect garden.adopt(plant_of([all_green])) fails :shelf_is_full
  expect garden.cut_above(0) fails :shelf_is_full
  expect garden.cut_above(1) is none
  expect garden.cut_above(1) fails :no_sleeping_bud
  expect garden.give_away(copy garden.shelf[12])
  expect garden.cut_above(0) is not none
}

test "a pinch that loses a color is made only by `pinch`, and only once" {
  var garden = Garden(plant_of([half_moon, each(green_bud, white_bud)]))
  seen = copy garden.bench
  expect garden.cut_above(1) fails :would_lose_color
  expect garden.pinch(seen) and not cells.is_mixed(garden.bench.plant.tip)
  expect not garden.pinch(seen) and not garden.pinch(copy garden.bench)
}

test "the album and the streaks outlast a cut, a swap, a gift and a new plant" {
  var garden = Garden(plant_of([all_green, half_moon]))
  for _ in 0..5 { _ = garden.pass_day(calm()) }
  earned = copy garden.album
  expect (earned.streak, earned.best_streak, earned.entries.size) == (1, 1, 1)
  _ = garden.cut_above(0)
  expect garden.album == earned
  garden.bring_to_bench(1)
  expect garden.album == earned
  expect garden.give_away(copy garden.shelf[0])
  expect garden.album == earned and garden.shelf.is_empty()
  garden.adopt(plant_of([all_green]))
  expect garden.album == earned
}

test "a garden that's full of starving white plants can grow a two-colored leaf again" {
  var garden = Garden(plant_of([all_white]))
  for _ in 0..shelf_size { garden.adopt(plant_of([all_white])) }
  find_way_out(edit garden, 1)

  // The nursery's lowest leaf has 12 green cells, which leave 32 to spare each day.
  for _ in 0..9 { expect garden.pass_day(calm()) is none }
  expect garden.pass_day(calm()) is not none and garden.album.streak == 1
}

type Move = grow(u32) | cut(u8) | pinch | fetch(u8) | adopt(u32)

fn all_leaves(garden: Garden) -> List<Leaf> {
  garden.shelf.flat_map(other => other.plant.leaves()) + garden.bench.plant.leaves()
}

test "no run of moves loses or repaints a leaf, and every garden can be saved" (moves: List<Move>) {
  var garden = Garden(nursery.first_plant())
  for move in moves {
    before = all_leaves(garden)
    match move {
      :grow(seed) => for _ in 0..5 { _ = garden.pass_day(nursery.draw_luck(seed)) }
      :cut(index) => _ = garden.cut_above(index % 8) catch _ { none }
      :pinch => _ = garden.pinch(copy garden.bench)
      :fetch(id) => garden.bring_to_bench(id % 4)
      :adopt(seed) => if not garden.is_shelf_full() { garden.adopt(nursery.young_plant(seed)) }
    }

    after = all_leaves(garden)
    expect before.all(leaf => after.has(leaf))
  }

  expect json.try_decode<Garden>(json.encode(garden)) == garden
}
