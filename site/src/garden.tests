import ./samples {
  all_green, all_white, calm, garden_of, green_bud, half_moon, plant_of, potted, streaked,
  white_bud,
}

// These set up gardens for other files' tests, which can't write a garden's fields.
pub fn with_day_and_shelf(garden: Garden, day: Int, shelf: List<Specimen>) -> Garden {
  sound(Garden { ..garden, day, shelf, next_id: shelf.size + 1 })
}

pub fn with_rosettes(garden: Garden, rosettes: Int) -> Garden {
  sound(Garden { ..garden, orders: orders.with_rosettes(garden.orders, rosettes) })
}

pub fn with_album(garden: Garden, album: Album) -> Garden { sound(Garden { ..garden, album }) }

// Reading a garden checks it.
fn sound(garden: Garden) -> Garden {
  json.try_decode<Garden>(json.encode(garden)) else panic("there's no such garden")
}

test "a cutting goes to the shelf in a jar, and is potted when it opens a leaf" {
  var garden = Garden(plant_of([streaked, all_green]))
  expect garden.cut_above(0)?.name() == "Pip"
  garden.bring_to_bench(1)
  expect garden.bench.origin == :cut_from(0) and garden.shelf.map(it => it.name()) == ["Alba"]

  // One green leaf has 48 to spare each day.
  for _ in 0..6 {
    expect garden.pass_day(calm()) is none and not garden.bench.is_potted
  }

  expect garden.pass_day(calm()) is not none and garden.bench.is_potted
  expect garden.album.entry(:green)?.day == 8
}

test "a full shelf refuses a cutting or a new plant, but not a pinched tip" {
  var garden = Garden(plant_of([all_green]))
  for _ in 0..shelf_size { garden.adopt(plant_of([streaked, half_moon])) }
  expect garden.adopt(plant_of([all_green])) fails :shelf_is_full
  expect garden.cut_above(0) fails :shelf_is_full
  expect garden.cut_above(1) is none
  expect garden.cut_above(1) fails :no_sleeping_bud
  garden.give_away(copy garden.shelf[12])
  expect garden.cut_above(0) is not none
}

test "a pinch that loses a color is made only by `pinch`, and only once" {
  var garden = Garden(plant_of([half_moon, each(green_bud, white_bud)]))
  seen = copy garden.bench
  expect garden.cut_above(1) fails :would_lose_color
  garden.pinch(seen)
  expect not cells.is_mixed(garden.bench.plant.tip)
  expect garden.pinch(seen) fails :has_changed
  expect garden.pinch(copy garden.bench) fails :no_sleeping_bud
}

test "every move tells a plant that has left from one that has changed, and leaves both alone" {
  pip = potted(1, [half_moon, half_moon])
  var garden = garden_of(1, [pip])
  before = copy garden
  (alba, order) = (before.bench, before.orders.open[0])
  (on_bench, on_shelf, reason) = each(
    (pip, alba, NotAsSeen.has_left),
    (Specimen { ..alba, since_day: 2 }, Specimen { ..pip, since_day: 2 }, NotAsSeen.has_changed),
  )

  expect pass_day_if_as_seen(edit garden, on_bench, calm()) fails NotAsSeen(given)
    and given == reason
  expect cut_if_as_seen(edit garden, on_bench, 0) fails NotAsSeen(given) and given == reason
  expect garden.pinch(on_bench) fails NotAsSeen(given) and given == reason
  expect garden.give_away(on_shelf) fails NotAsSeen(given) and given == reason
  expect garden.send(on_shelf, order) fails NotAsSeen(given) and given == reason
  expect garden == before
}

test "the album and the streaks outlast a cut, a swap, a gift and a new plant" {
  var garden = Garden(plant_of([all_green, half_moon]))
  for _ in 0..5 { _ = garden.pass_day(calm()) }
  earned = copy garden.album
  expect (earned.streak, earned.best_streak, earned.entries.size) == (1, 1, 1)
  _ = garden.cut_above(0)
  expect garden.album == earned
  garden.bring_to_bench(1)
  expect garden.album == earned
  garden.give_away(copy garden.shelf[0])
  expect garden.album == earned and garden.shelf.is_empty()
  garden.adopt(plant_of([all_green]))
  expect garden.album == earned
}

test "a garden that's full of starving white plants can grow a two-colored leaf again" {
  var garden = Garden(plant_of([all_white]))
  for _ in 0..shelf_size { garden.adopt(plant_of([all_white])) }
  find_way_out(edit garden, 1)

  // The nursery's lowest leaf has 12 green cells, which leave 32 to spare each day.
  for _ in 0..9 { expect garden.pass_day(calm()) is none }
  expect garden.pass_day(calm()) is not none and garden.album.streak == 1
}

fn cut_at(edit garden: Garden, index: Int) -> Cut {
  cut_if_as_seen(edit garden, copy garden.bench, index) else panic("that gave no cutting")
}

test "a cut is taken back from a plant in a jar, with the shelf full and a bud awake above it" {
  var garden = Garden(plant_of([all_green, streaked, half_moon, green_bud, half_moon]))
  for _ in 0..shelf_size - 3 { garden.adopt(copy garden.bench.plant) }
  _ = garden.cut_above(3)
  garden.bring_to_bench(cut_at(edit garden, 0).cutting.id)
  _ = garden.pass_day(calm())
  before = copy garden
  cut = cut_at(edit garden, 0)
  expect garden.is_shelf_full() and not garden.bench.is_potted
  garden.take_back(cut)
  expect garden.bench == before.bench and garden.shelf == before.shelf
  expect garden.take_back(cut) fails :plant_has_changed
}

test "a cutting can be put back while it has only saved sugar, but not once it has a new leaf" {
  whole = plant_of([half_moon, all_green])
  var garden = Garden(whole)
  cut = cut_at(edit garden, 0)
  garden.bring_to_bench(1)
  days = each(6, 7)
  for _ in 0..days { _ = garden.pass_day(calm()) }
  expect garden.take_back(cut) fails :plant_has_left
  garden.bring_to_bench(0)
  expect garden.offers_back(cut)
  if days == 7 {
    expect garden.take_back(cut) fails :cutting_has_grown
  } else {
    garden.take_back(cut)
    expect garden.bench.plant == whole and garden.shelf.is_empty() and garden.day == 7
  }
}

test "a garden that was saved before it had an id or counted its cuts is read, and can take one back" {
  whole = Garden(plant_of([half_moon, half_moon]))
  text = json.encode(whole).replace(`,"cut_count":0,"id":0}`, "}")
  expect text.ends_with(`"next_id":1}`)
  var garden = json.decode<Garden>(text)
  expect garden == whole
  cut = cut_at(edit garden, 0)
  garden.take_back(cut)
  expect garden.bench == whole.bench
}

test "a lower count of cuts tells of a starting over by a build that has no ids" {
  var garden = Garden(nursery.first_plant())
  cut = cut_at(edit garden, 2)
  var anew = Garden(nursery.first_plant())
  expect anew.id == garden.id and not anew.offers_back(cut)
  expect anew.take_back(cut) fails :was_started_over
}

type Move = grow(u32) | cut(u8) | pinch | fetch(u8) | adopt(u32)

fn make_move(edit garden: Garden, move: Move) -> Cut? {
  match move {
    :grow(seed) => for _ in 0..5 { _ = garden.pass_day(nursery.draw_luck(seed)) }
    :cut(index) => return cut_if_as_seen(edit garden, copy garden.bench, index % 8) catch _ { none }
    :pinch => _ = garden.pinch(copy garden.bench) catch :no_sleeping_bud {}
    :fetch(id) => garden.bring_to_bench(id % 4)
    :adopt(seed) => if not garden.is_shelf_full() { garden.adopt(nursery.young_plant(seed)) }
  }

  none
}

fn all_leaves(garden: Garden) -> List<Leaf> {
  garden.shelf.flat_map(other => other.plant.leaves()) + garden.bench.plant.leaves()
}

test "no run of moves loses or repaints a leaf, and every garden can be saved" (moves: List<Move>) {
  var garden = Garden(nursery.first_plant())
  for move in moves {
    before = all_leaves(garden)
    _ = make_move(edit garden, move)
    after = all_leaves(garden)
    expect before.all(leaf => after.has(leaf))
  }

  expect json.try_decode<Garden>(json.encode(garden)) == garden
}

type Step = wait(u8) | cut(u8) | pinch | fetch(u8) | adopt | give(u8) | take_back

// The model keeps a copy of the whole plant, and notes what happens to its two pieces.
data Memory {
  whole: Specimen,
  cutting_id: Size,
  has_new_leaf: Bool = false,
  is_cutting_spent: Bool = false,
}

test "any run of moves offers and takes back a cut just as a plain model does" (steps: List<Step>) {
  tall = plant_of([all_green, streaked, half_moon, green_bud, half_moon])
  var garden = Garden(tall), remembered: Memory? = none, last_cut: Cut? = none
  for step in [Step.cut(2)] + steps {
    before = copy garden
    match step {
      :wait(days) => for _ in 0..days % 4 {
        if garden.pass_day(calm()) is not none and edit remembered is some(memory) {
          if garden.bench.id == memory.whole.id { memory.has_new_leaf = true }
          if garden.bench.id == memory.cutting_id { memory.is_cutting_spent = true }
        }
      }
      :cut(index) => {
        made = cut_if_as_seen(edit garden, copy garden.bench, index % 5) catch _ { continue }
        remembered = made.map(cut => Memory { whole: before.bench, cutting_id: cut.cutting.id })
        if made is not none { last_cut = made }
      }
      :pinch => {
        garden.pinch(before.bench)
        remembered = none
      } catch :no_sleeping_bud {}
      :fetch(id) => garden.bring_to_bench(id % 3)
      :adopt => if not garden.is_shelf_full() { garden.adopt(tall) }
      :give(place) => {
        seen = before.shelf.get(place % 4) else continue
        garden.give_away(seen)
        if edit remembered is some(memory) and seen.id == memory.cutting_id {
          memory.is_cutting_spent = true
        }
      }
      :take_back => {
        _ = garden.take_back(last_cut else panic("the first step cuts")) catch _ {}
        if remembered is some(memory)
            and is_offered(memory, before)
            and not memory.is_cutting_spent {
          (plant, whole) = (garden.bench.plant, memory.whole.plant)
          expect plant.nodes == whole.nodes and plant.tip == whole.tip
          expect plant.sugar == before.bench.plant.sugar
          expect garden.shelf == before.shelf.filter(other => other.id != memory.cutting_id)
          remembered = none
        } else {
          expect garden == before
        }
      }
    }

    expect (last_cut is some(cut) and garden.offers_back(cut))
      == (remembered is some(memory) and is_offered(memory, garden))
  }
}

fn is_offered(memory: Memory, garden: Garden) -> Bool {
  garden.bench.id == memory.whole.id and not memory.has_new_leaf
}

// Every garden gets the very same moves, so they're as alike as gardens can be.
test "no cut is offered or taken back after a starting over" (moves: List<Move>) {
  var garden = Garden(nursery.first_plant()), earlier = List<Cut>()
  for _ in 0..3 {
    var made = List<Cut>()
    for move in [Move.cut(2)] + moves {
      if make_move(edit garden, move) is some(cut) { made.push(cut) }
      for cut in earlier {
        expect not garden.offers_back(cut)
        expect garden.take_back(cut) fails :was_started_over
      }
    }

    earlier += made
    garden = started_over(garden)
  }
}
