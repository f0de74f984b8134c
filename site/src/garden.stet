// All that a player has: a plant on the bench, a shelf of others, an album, and orders to fill.
import json { Json }
import ./album { Album, is_counted, loses_nothing, streak_follows }
import ./cells
import ./leaf { Leaf }
import ./nursery
import ./orders { Order, OrderBook, is_filled, is_fresh, lapses_on_time, prize_price }
import ./plant { Luck, Node, Plant, green_cells, is_growing, savings_after }
import ./readiness { is_ready, readiness_of }
import ./specimen { Origin, Specimen, has_same_label, has_same_shape }

part garden_cuts, garden_saves, garden_proofs

pub const shelf_size = 16

// A move that's given the plant that the player saw fails with this, if that's out of date. Its
// other reasons to refuse have a type of their own.
pub type NotAsSeen = has_left | has_changed

pub type SendRefusal = order_is_closed | does_not_suit
pub type AdoptRefusal = shelf_is_full
pub type BuyRefusal = too_few_rosettes | shelf_is_full

pub type Garden {
  pub readonly bench: Specimen,
  pub readonly shelf: List<Specimen>,
  pub readonly album: Album,
  pub readonly orders: OrderBook,
  pub readonly day: Int,
  next_id: Size,

  // Pinches count too. It's saved so that a cut in one tab makes another tab's last cut final.
  cut_count: Int = 0,

  // It tells apart gardens that are otherwise alike. One that was saved without an id has 0.
  pub readonly id: Int = 0,
}
  claim @shelf.size <= shelf_size

  // No two plants share an id, so a click on one never reaches another.
  claim @bench.id < @next_id
  claim every other in @shelf { other.id < @next_id and other.id != @bench.id }
  // allow(slow-guard): The shelf holds at most 16 plants.
  claim every later in 0..@shelf.size {
    every earlier in 0..later { @shelf[earlier].id != @shelf[later].id }
  }

  // No order stays open past its last day.
  claim every order in @orders.open { 0 <= @day - order.posted_day < 90 }

  // An order closes only by lapsing or being filled, and then never comes back to be paid again.
  claim every method except [pass_day, send, buy_prize] { @orders == old @orders }
  claim every method {
    @orders.open[2].number >= old @orders.open[2].number and every order in @orders.open {
      (old @orders.open).has(order) or order.number > old @orders.open[2].number
    }
  }

  // Only a day's growth touches the album, the streaks or the calendar, and nothing takes back
  // what the player has earned. These cover any move that's added later.
  claim every method except [pass_day] { @album == old @album and @day == old @day }
  claim every method { loses_nothing(old @album, @album) }

  // A plant changes only by growing, being cut or being made whole. It leaves only by being sent,
  // given away or put back on the plant that it was cut from.
  claim every method except [pass_day, cut_above, pinch, take_back] {
    every was in old @specimens() {
      every now in @specimens() { now.id != was.id or now.plant == was.plant }
    }
  }

  claim every method except [give_away, send, take_back] {
    every was in old @specimens() {
      any now in @specimens() { now.id == was.id }
    }
  }

  // The id of a plant that has left is never used again, and so neither is its name.
  claim every method {
    @next_id >= old @next_id and every now in @specimens() {
      now.id >= old @next_id or any was in old @specimens() { was.id == now.id }
    }
  }

  // No move makes it another garden.
  claim every method { @id == old @id }

  // Nothing but a cut or a pinch makes a cut final, and nothing brings an earlier one back.
  claim every method except [cut_above, pinch] { @cut_count == old @cut_count }

  // Only `pinch` can cost a tip a color without a new leaf or a cutting to show for it.
  claim every method except [pinch] {
    every was in old @specimens() {
      every now in @specimens() {
        now.id != was.id or not only_lost_a_color(was.plant, now.plant)
      }
    }
  }

spec fn only_lost_a_color(was: Plant, now: Plant) -> Bool {
  now.nodes.size == was.nodes.size and any cell in was.tip { not now.tip.has(cell) }
}

spec fn Garden.specimens(self) -> [Specimen] { [@bench] + @shelf }

pub fn Garden.new(take plant: Plant, id: Int = 0) -> Garden {
  claim result.bench.plant == plant and result.shelf.is_empty() and result.id == id
  claim result.album.entries.is_empty() and result.album.best_streak == 0
  claim result.day == 1 and is_fresh(result.orders, 1)

  bench = Specimen { id: 0, plant, origin: :nursery, since_day: 1, is_potted: true }
  Garden { bench, shelf: [], album: Album(), orders: OrderBook(1), day: 1, next_id: 1, id }
}

// The garden that takes this one's place when the player starts over.
pub fn started_over(garden: Garden) -> Garden {
  claim result.id > garden.id

  Garden(nursery.first_plant(), id: garden.id + 1)
}

pub fn Garden.is_shelf_full(self) -> Bool { @shelf.size == shelf_size }

// This and the next function are the only checks that a plant is still as the player saw it. Its id
// wouldn't do, since another tab may have grown the plant, or started over and used the id again.
pub fn Garden.check_on_bench(self, seen: Specimen) {
  claim succeeds == (@bench == seen)
  claim (fails :has_left) == (@bench.id != seen.id)

  if @bench.id != seen.id { fail NotAsSeen.has_left }
  if @bench != seen { fail NotAsSeen.has_changed }
}

fn Garden.find_on_shelf(self, seen: Specimen) -> Int {
  claim succeeds == @shelf.has(seen)
  claim if succeeds { 0 <= result < @shelf.size and @shelf[result] == seen }
  claim (fails :has_left) == every other in @shelf { other.id != seen.id }

  index = @shelf.find_where(other => other.id == seen.id) else fail NotAsSeen.has_left
  if @shelf[index] != seen { fail NotAsSeen.has_changed }
  index
}

// Only the plant on the bench grows, so no streak is lost while the player is looking elsewhere.
pub fn Garden.pass_day(edit self, luck: Luck) -> Leaf? {
  spec before = old @bench.plant
  spec count = before.nodes.size
  claim @shelf == old @shelf and @day == old @day + 1
  claim lapses_on_time(old @orders, @orders, @day)

  // Existing leaves keep their patterns.
  claim @bench.plant.nodes[..count] == before.nodes

  // A leaf opens on the day that it's paid for, and never on white tissue alone.
  spec savings = savings_after(before, 1)
  claim (result is not none) == (count < 8 and savings >= 300)
  claim if green_cells(before) == 0 { result is none }

  // On any other day, the plant does nothing but save.
  claim if result is none {
    @bench.plant.nodes == before.nodes
      and @bench.plant.tip == before.tip
      and @bench.plant.sugar == if is_growing(before) { savings } else { before.sugar }
  }

  // The new leaf comes from the tip's own cells, and uses up all that was saved.
  claim if result is some(opened) {
    stem = cells.compete(before.tip, luck.contest)
    @bench.plant.nodes == before.nodes + [Node { stem, seed: luck.seed, is_awake: false }]
      and opened.founders == stem[8..24]
      and opened.seed == luck.seed
      and @bench.plant.tip == cells.turned(stem, 12)
      and @bench.plant.sugar == 0
  }

  // A wholly green tip stays green and makes green leaves, and likewise for white.
  claim every cell in @bench.plant.tip { before.tip.has(cell) }
  claim if result is some(opened) {
    every cell in opened.founders { before.tip.has(cell) }
  }

  // The plant keeps its label, and a cutting is potted when it opens a leaf.
  claim has_same_label(old @bench, @bench)
  claim @bench.is_potted == (old @bench.is_potted or result is not none)

  // The album is given each leaf that opens, and nothing else.
  claim match result {
    some(opened) =>
      streak_follows(old @album, @album, opened) and is_counted(old @album, @album, opened, @day)
    none => @album == old @album
  }

  @day += 1
  @orders.lapse(@day)
  opened = try @bench.plant.live_a_day(luck)
  @bench.is_potted = true
  @album.record(opened, @day)
  opened
}

// Passes a day, if the bench's plant is just as the player saw it. It returns any leaf that opened,
// and the orders that lapsed.
pub fn pass_day_if_as_seen(
  edit garden: Garden,
  seen: Specimen,
  luck: Luck,
) -> (Leaf?, List<Order>) {
  claim succeeds == (old garden.bench == seen)
  claim if fails { identical(garden, old garden) }

  garden.check_on_bench(seen)
  were_open = copy garden.orders.open
  opened = garden.pass_day(luck)
  (opened, were_open.filter(order => not garden.orders.open.has(order)))
}

// A plant from the shelf changes places with the one on the bench.
pub fn Garden.bring_to_bench(edit self, id: Int) {
  claim is_permutation(@shelf + [@bench], old @shelf + [old @bench])
  claim if (old @shelf).any(other => other.id == id) {
    @bench.id == id
  } else {
    identical(self, old self)
  }

  index = @shelf.find_where(other => other.id == id) else return
  chosen = copy @shelf[index]
  @shelf[index] = replace(edit @bench, chosen)
}

// Takes a plant from the shelf for good, if it's just as the player saw it.
pub fn Garden.give_away(edit self, seen: Specimen) {
  claim succeeds == (old @shelf).has(seen)
  claim if fails { identical(self, old self) }
  claim @bench == old @bench
  claim every other in old @shelf { @shelf.has(other) == (other != seen) }
  claim @shelf == (old @shelf).filter(other => other != seen)

  _ = @shelf.remove(@find_on_shelf(seen))
}

pub fn Garden.plants_that_suit(self, order: Order) -> List<Specimen> {
  claim result == @shelf.filter(other => is_ready(other, @day) and order.is_met_by(other.plant))

  @shelf.filter(other => readiness_of(other, @day) == :ready and order.is_met_by(other.plant))
}

// Fills an order with a plant from the shelf, if both are just as the player saw them.
pub fn Garden.send(edit self, seen: Specimen, order: Order) {
  spec suits = (old @shelf).has(seen) and is_ready(seen, old @day) and order.is_met_by(seen.plant)
  claim succeeds == (suits and (old @orders.open).has(order))
  claim if fails { identical(self, old self) } else { is_filled(old @orders, @orders, order, @day) }

  // It takes exactly that plant, and touches no other.
  claim @bench == old @bench
  claim if succeeds {
    @shelf == (old @shelf).filter(other => other != seen) and @shelf.size == old @shelf.size - 1
  }

  index = @find_on_shelf(seen)
  if not @orders.open.has(order) { fail SendRefusal.order_is_closed }
  if not @plants_that_suit(order).has(seen) { fail SendRefusal.does_not_suit }
  _ = @shelf.remove(index)
  @orders.fill(order, @day)
}

// Puts a new plant on the bench, and the one that was there on the shelf.
pub fn Garden.adopt(edit self, take plant: Plant) {
  claim fails == (old @shelf.size == 16)
  claim if fails { identical(self, old self) } else { @shelf == [old @bench] + old @shelf }
  claim if succeeds {
    @bench.plant == plant and @bench.origin == :nursery and @bench.is_potted
  }

  if @is_shelf_full() { fail AdoptRefusal.shelf_is_full }
  @receive(plant, :nursery)
}

// A prize plant arrives as one from the nursery does, and costs five rosettes.
pub fn Garden.buy_prize(edit self, seed: u32) {
  claim succeeds == (old @orders.rosettes >= 5 and old @shelf.size < 16)
  claim if fails { identical(self, old self) } else { @shelf == [old @bench] + old @shelf }
  claim if succeeds {
    @bench.plant == nursery.prize_plant(seed) and @bench.origin == :bought and @bench.is_potted
  }

  claim if succeeds { @orders.rosettes == old @orders.rosettes - 5 }
  claim @orders.open == old @orders.open and @orders.filled == old @orders.filled

  if @orders.rosettes < prize_price { fail BuyRefusal.too_few_rosettes }
  if @is_shelf_full() { fail BuyRefusal.shelf_is_full }
  @orders.pay_for_prize()
  @receive(nursery.prize_plant(seed), :bought)
}

fn Garden.receive(edit self, take plant: Plant, origin: Origin) {
  proved require @shelf.size < shelf_size

  arrival = Specimen { id: @next_id, plant, origin, since_day: @day, is_potted: true }
  @next_id += 1
  @shelf.insert(0, replace(edit @bench, arrival))
}
