// The page never calls these. Each makes some moves, so that a claim can say what comes of them.
part of garden

// The garden just as `cut_above` leaves it. A claim of `cut_if_as_seen` compares with this.
fn after_cut(take garden: Garden, index: Int) -> Garden {
  _ = garden.cut_above(index) catch _ { none }
  garden
}

// The game can't be lost. From any garden, and whatever the nursery sends, these moves are accepted
// and leave a plant that's growing, with both colors in its tip.
fn find_way_out(edit garden: Garden, seed: u32) {
  claim succeeds
  claim is_growing(garden.bench.plant)
  claim garden.bench.plant.tip.has(:green) and garden.bench.plant.tip.has(:white)

  // The shelf needs room for the plant that's on the bench, and for a cutting.
  if garden.shelf.size == 16 { garden.give_away(copy garden.shelf[0]) }
  if garden.shelf.size == 15 { garden.give_away(copy garden.shelf[0]) }
  garden.adopt(nursery.young_plant(seed))
  _ = garden.cut_above(0)
}

// A cut that's taken back at once is never refused, and leaves the plants exactly as they were.
fn take_back_at_once(edit garden: Garden, index: Int) {
  require garden.cutting_above(index) is not none and garden.shelf.size < 16
  claim succeeds
  claim identical(garden.bench, old garden.bench) and identical(garden.shelf, old garden.shelf)

  if cut_if_as_seen(edit garden, copy garden.bench, index) is some(cut) { garden.take_back(cut) }
}

// Whatever has become of the garden by the time that a cut is taken back, the plant gets the stem,
// leaves, buds and tip that it had just before the cut.
fn take_back_later(edit garden: Garden, index: Int, edit later: Garden) {
  spec before = old garden.bench
  claim if succeeds and index < before.plant.nodes.size - 1 {
    later.bench.id == before.id
      and later.bench.plant.nodes == before.plant.nodes
      and later.bench.plant.tip == before.plant.tip
  }

  if cut_if_as_seen(edit garden, copy garden.bench, index) is some(cut) { later.take_back(cut) }
}
