// The moves that cut the plant on the bench, and the one that takes a cut back.
part of garden

// What's needed to take a cut back: the two pieces that it left, the id of the garden that it was
// made in, and its `number`, which is that garden's count of cuts with this one.
pub type Cut {
  garden_id: Int,
  number: Int,
  pub readonly stump: Specimen,
  pub readonly cutting: Specimen,
}
  claim @stump.plant.nodes.size + @cutting.plant.nodes.size <= 8

pub type CutRefusal = no_sleeping_bud | shelf_is_full | would_lose_color

pub type TakeBackRefusal =
  | was_started_over
  | was_cut_since
  | plant_has_left
  | plant_has_changed
  | cutting_has_left
  | cutting_has_grown

// Why the bench's plant can't be cut above this bud, or none if it can.
fn Garden.refusal_to_cut(self, index: Int) -> CutRefusal? {
  if not @bench.plant.has_sleeping_bud(index) { return :no_sleeping_bud }
  if @is_shelf_full() and index < @bench.plant.nodes.size - 1 { return :shelf_is_full }
  if @bench.plant.would_lose_color(index) { return :would_lose_color }
  none
}

// The cutting that a cut above this bud would give, if there's room for it.
pub fn Garden.cutting_above(self, index: Int) -> Specimen? {
  claim (result is not none)
    == (@bench.plant.has_sleeping_bud(index) and index < @bench.plant.nodes.size - 1)

  if not @bench.plant.has_sleeping_bud(index) { return none }
  var trial = copy @bench.plant
  @in_jar(try trial.cut_above(index))
}

fn Garden.in_jar(self, take plant: Plant) -> Specimen {
  Specimen { id: @next_id, plant, origin: :cut_from(@bench.id), since_day: @day, is_potted: false }
}

// Cuts the bench's plant, and returns the cutting, which goes at the front of the shelf.
pub fn Garden.cut_above(edit self, index: Int) -> Specimen? {
  // A cut is refused only if there's no bud to wake, if there's no room for the leaves above it,
  // or if it's a pinch and the tip has a color that the bud lacks.
  spec before = old @bench.plant
  spec count = before.nodes.size
  spec has_bud = 0 <= index < count and not before.nodes[index].is_awake
  spec is_costly = has_bud
    and index == count - 1
    and any cell in before.tip { not before.nodes[index].stem[12..20].has(cell) }
  claim succeeds == (has_bud and not is_costly and (index == count - 1 or old @shelf.size < 16))
  claim (fails :would_lose_color) == is_costly
  claim if fails { identical(self, old self) }

  // The new tip has exactly the cells at the bud's place on the stem, four of each and in order.
  // It's read from 12 cells further round, where the next leaf will be.
  claim if succeeds {
    every place in 0..32 {
      @bench.plant.tip[place] == before.nodes[index].stem[12 + (place + 12) % 32 / 4]
    }
  }

  claim if succeeds {
    every cell: cells.Cell {
      @bench.plant.tip.has(cell) == before.nodes[index].stem[12..20].has(cell)
    }
  }

  // That bud wakes, and no other.
  claim if succeeds {
    @bench.plant.nodes == before.nodes[..index] + [Node { ..before.nodes[index], is_awake: true }]
  }

  // The plant keeps its sugar, its label and its pot.
  claim @bench.plant.sugar == before.sugar
  claim has_same_label(old @bench, @bench) and @bench.is_potted == old @bench.is_potted

  // The leaves below the cut stay on the bench as they were.
  claim if succeeds {
    @bench.plant.leaves() == (old @bench.plant.leaves())[..index + 1]
  }

  // The leaves above the cut are on the shelf, and no other plant there has been touched.
  claim if succeeds {
    match result {
      some(cutting) => @shelf == [cutting] + old @shelf
        and cutting.plant.nodes == old @bench.plant.nodes[index + 1..]
      none => @shelf == old @shelf and @bench.plant.nodes.size == old @bench.plant.nodes.size
    }
  }

  // A cutting carries off the old tip, and starts in a jar with no sugar.
  claim if succeeds and result is some(cutting) {
    cutting.plant.tip == before.tip
      and cutting.plant.sugar == 0
      and not cutting.is_potted
      and cutting.origin == :cut_from(@bench.id)
      and cutting.since_day == @day
  }

  // It's the very cutting that was foretold.
  claim if succeeds { result == old @cutting_above(index) }

  // It makes the cut before it final.
  claim if succeeds { @cut_count == old @cut_count + 1 }

  if @refusal_to_cut(index) is some(refusal) { fail refusal }
  @cut_count += 1
  plant = try @bench.plant.cut_above(index)
  cutting = @in_jar(plant)
  @next_id += 1
  @shelf.insert(0, cutting)
  cutting
}

// Pinches out the tip, whatever colors that loses, if the plant is just as the player saw it.
pub fn Garden.pinch(edit self, seen: Specimen) {
  spec nodes = seen.plant.nodes
  spec top = nodes[nodes.size - 1]
  claim succeeds == (old @bench == seen and not top.is_awake)
  claim if fails { identical(self, old self) }

  // As in any cut, that bud alone wakes, and the new tip has exactly its cells.
  claim if succeeds {
    @bench.plant.nodes == nodes[..nodes.size - 1] + [Node { ..top, is_awake: true }]
      and every place in 0..32 {
        @bench.plant.tip[place] == top.stem[12 + (place + 12) % 32 / 4]
      }
  }

  // The plant keeps its sugar, its label and its pot, and there's no cutting.
  claim @bench.plant.sugar == old @bench.plant.sugar and @shelf == old @shelf
  claim has_same_label(old @bench, @bench) and @bench.is_potted == old @bench.is_potted

  // It makes the cut before it final.
  claim if succeeds { @cut_count == old @cut_count + 1 }

  @check_on_bench(seen)
  index = seen.plant.nodes.size - 1
  if not @bench.plant.has_sleeping_bud(index) { fail CutRefusal.no_sleeping_bud }
  @cut_count += 1
  _ = @bench.plant.cut_above(index)
}

// Cuts the bench's plant, if it's just as the player saw it. If that gives a cutting, it returns
// what's needed to take the cut back.
pub fn cut_if_as_seen(edit garden: Garden, seen: Specimen, index: Int) -> Cut? {
  spec is_as_seen = old garden.bench == seen
  claim (fails NotAsSeen(_)) == not is_as_seen
  claim if fails { identical(garden, old garden) }

  // It makes that cut and changes nothing else, and it's refused just when the cut is.
  claim if is_as_seen { identical(garden, after_cut(old garden, index)) }
  claim succeeds == (is_as_seen and old garden.refusal_to_cut(index) is none)
  claim if is_as_seen and fails CutRefusal(refusal) { old garden.refusal_to_cut(index) == refusal }

  claim if succeeds {
    (result is none) == (index == old garden.bench.plant.nodes.size - 1)
  }

  claim if succeeds and result is some(cut) {
    cut.garden_id == garden.id
      and cut.number == garden.cut_count
      and cut.stump == garden.bench
      and cut.cutting == garden.shelf[0]
  }

  garden.check_on_bench(seen)
  cutting = try garden.cut_above(index)
  Cut { garden_id: garden.id, number: garden.cut_count, stump: garden.bench, cutting }
}

// A cut is offered back even if its cutting has gone or grown, so that the player can be told.
pub fn Garden.offers_back(self, cut: Cut) -> Bool {
  claim result
    == (@id == cut.garden_id
      and @cut_count == cut.number
      and @bench.id == cut.stump.id
      and @bench.plant.nodes == cut.stump.plant.nodes
      and @bench.plant.tip == cut.stump.plant.tip)

  @id == cut.garden_id and @cut_count == cut.number and has_same_shape(cut.stump, @bench)
}

// Puts the cutting back on the bench's plant, if both are still as the last cut left them.
pub fn Garden.take_back(edit self, cut: Cut) {
  spec has_cutting = any other in old @shelf {
    other.id == cut.cutting.id
      and other.plant.nodes == cut.cutting.plant.nodes
      and other.plant.tip == cut.cutting.plant.tip
  }

  claim succeeds == (old @offers_back(cut) and has_cutting)
  claim if fails { identical(self, old self) }

  // No cut is taken back in any garden but its own, and that's the reason that's given.
  claim if old @id != cut.garden_id { fails :was_started_over }

  // It takes exactly the cutting from the shelf, and can't be done twice.
  claim if succeeds {
    @shelf == (old @shelf).filter(other => other.id != cut.cutting.id) and not @offers_back(cut)
  }

  // No leaf is lost or copied. The plant gains just those of the one that leaves the shelf.
  claim if succeeds {
    every other in old @shelf {
      @shelf.has(other) or @bench.plant.leaves() == old @bench.plant.leaves() + other.plant.leaves()
    }
  }

  // The plant keeps the sugar that it has now, its label and its pot.
  claim @bench.plant.sugar == old @bench.plant.sugar
  claim has_same_label(old @bench, @bench) and @bench.is_potted == old @bench.is_potted

  if @id != cut.garden_id { fail TakeBackRefusal.was_started_over }

  // A garden from before there were ids has the id 0, and a tab that's still running such a build
  // leaves it so when it starts over. Then only the count of cuts, which never falls, can tell.
  if @cut_count < cut.number { fail TakeBackRefusal.was_started_over }
  if @cut_count > cut.number { fail TakeBackRefusal.was_cut_since }
  if @bench.id != cut.stump.id { fail TakeBackRefusal.plant_has_left }
  if not has_same_shape(cut.stump, @bench) { fail TakeBackRefusal.plant_has_changed }
  index = @shelf.find_where(other => other.id == cut.cutting.id)
    else fail TakeBackRefusal.cutting_has_left
  if not has_same_shape(cut.cutting, @shelf[index]) { fail TakeBackRefusal.cutting_has_grown }
  @bench.plant.rejoin(@shelf.remove(index).plant)
}
