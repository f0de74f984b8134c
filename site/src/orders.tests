import ./garden { Garden }
import ./readiness { readiness_of }
import ./samples {
  all_green, all_white, calm, garden_of, half_moon, jarred, marbled, old_save, plant_of, potted,
  snowdrift, splash, waited_until,
}

// It's for other files' tests, which can't write a book's fields.
pub fn with_rosettes(book: OrderBook, rosettes: Int) -> OrderBook { OrderBook { ..book, rosettes } }

fn days_left(garden: Garden) -> List<(Int, Int)> {
  garden.orders.open.map(order => (Int(order.number), order.days_left(garden.day)))
}

test "the orders take the wishes in turn, round and round" {
  wishes = List.filled_by(16, index => Order { number: index + 1, posted_day: 1 }.wish())
  expect wishes[8..] == wishes[..8]
  expect wishes[..8].map(wish => "{wish.title}: {wish.rosettes}") == [
    "Any cutting: 1",
    "A marbled leaf: 1",
    "At least three two-colored leaves: 2",
    "A splash leaf: 1",
    "A tip that's at least half white: 2",
    "A half-moon leaf: 3",
    "A snowdrift leaf: 2",
    "A ghost leaf: 3",
  ]
}

test "orders lapse after 90 days, and the next are posted that same day" {
  garden = Garden(plant_of([half_moon, half_moon]))
  expect days_left(garden) == [(1, 90), (2, 90), (3, 90)]
  expect days_left(waited_until(90, garden)) == [(1, 1), (2, 1), (3, 1)]
  expect days_left(waited_until(91, garden)) == [(4, 90), (5, 90), (6, 90)]
  expect days_left(waited_until(181, garden)) == [(7, 90), (8, 90), (9, 90)]
}

test "a garden from before there were orders loses nothing, and gets 1 to 3 on its own day" {
  garden = json.try_decode<Garden>(old_save()) else panic("it can't be read")
  for part in [json.encode(garden.bench), json.encode(garden.shelf), json.encode(garden.album)] {
    expect old_save().contains(part)
  }

  expect garden.day == 200 and readiness_of(garden.shelf[0], garden.day) == :ready
  expect days_left(waited_until(289, garden)) == [(1, 1), (2, 1), (3, 1)]
  expect days_left(waited_until(290, garden)) == [(4, 90), (5, 90), (6, 90)]

  // Its names go on from where they were, and once it's saved again it keeps its orders.
  var later = waited_until(201, garden)
  expect later.cut_above(0)?.id == 7
  expect json.try_decode<Garden>(json.encode(later)) == later
}

expect [1, 2, 3].map(count => lapse_notice(OrderBook(1).open[..count]))
  == ["Order 1 has lapsed.", "Orders 1 and 2 have lapsed.", "Orders 1, 2 and 3 have lapsed."]

// Each open order's number, with the names of the plants that suit it.
fn suited(garden: Garden) -> List<Text> {
  garden.orders.open.map(order => {
    names = garden.plants_that_suit(order).map(it => " {it.name()}").join("")
    "{order.number}{names}"
  })
}

test "a plant suits an order only from the shelf, and fills just the one that it's sent for" {
  pip = potted(1, [marbled, half_moon, half_moon])
  var garden = garden_of(1, [pip, potted(2, [marbled, all_green, half_moon])])
  third = copy garden.orders.open[2]
  expect suited(garden) == ["1 Pip Luna", "2 Pip Luna", "3 Pip"]
  expect garden.send(copy garden.shelf[1], third) fails :does_not_suit
  garden.bring_to_bench(2)
  expect suited(garden) == ["1 Pip", "2 Pip", "3 Pip"]
  garden.send(pip, third)
  expect (garden.orders.rosettes, garden.orders.filled) == (2, 1)
  expect suited(garden) == ["1", "2", "4"]
}

test "each later wish is met by just the plants that have what it asks for" {
  // This stem has 15 white cells, which is one short of half.
  nearly_half = "...............#################"
  garden = garden_of(88, [
    potted(1, [half_moon, half_moon]),
    potted(2, [nearly_half, nearly_half]),
    potted(3, [half_moon, splash]),
    potted(4, [all_white, all_green, snowdrift]),
  ])

  expect suited(waited_until(98, garden)) == ["4 Milo", "5 Pip Milo Pearl", "6 Pip Milo"]
  expect suited(waited_until(181, garden)) == ["7 Pearl", "8 Pearl", "9 Pip Luna Milo Pearl"]
}

test "an order that follows a filled one has its own 90 days, and a lapse costs nothing" {
  var garden = garden_of(29, [jarred(1, [half_moon, half_moon])])
  garden.send(copy garden.shelf[0], copy garden.orders.open[0])
  expect days_left(waited_until(91, garden)) == [(4, 28), (5, 90), (6, 90)]
  later = waited_until(119, garden)
  expect days_left(later) == [(5, 62), (6, 62), (7, 90)]
  expect (later.orders.rosettes, later.orders.filled) == (1, 1)
}

test "giving away a plant that suits an order pays nothing" {
  var garden = garden_of(1, [potted(1, [half_moon, half_moon])])
  garden.give_away(copy garden.shelf[0])
  expect garden.orders == OrderBook(1)
}

type Move = wait(u8) | send(plant: u8, order: u8) | buy

// The model keeps each open order's number and the day that it lapses, and a ledger.
test "any run of moves leaves the orders and the rosettes as a plain model does" (
  moves: List<Move>,
) {
  stems = [marbled, half_moon, all_white, all_green, snowdrift, splash]
  var garden = garden_of(1, List.filled_by(15, index => jarred(index + 1, stems)))
  var open: List<(Int, Int)> = [(1, 91), (2, 91), (3, 91)], posted = 3
  var payments = List<Int>(), prizes = 0
  for move in moves {
    match move {
      :wait(days) => for _ in 0..days % 64 {
        _ = garden.pass_day(calm())
        while open[0].1 == garden.day {
          _ = open.remove(0)
          posted += 1
          open.push((posted, garden.day + 90))
        }
      }
      :send(plant, order) => {
        seen = copy garden.shelf.get(plant % 4) else continue
        if seen.origin != :cut_from(0) or garden.day < 29 {
          expect garden.send(seen, copy garden.orders.open[order % 3]) fails :does_not_suit
          continue
        }

        garden.send(seen, copy garden.orders.open[order % 3])
        payments.push([1, 1, 2, 1, 2, 3, 2, 3][(open.remove(order % 3).0 - 1) % 8])
        posted += 1
        open.push((posted, garden.day + 90))
      }
      :buy => if payments.sum() - 5 * prizes < 5 {
        expect garden.buy_prize(0) fails :too_few_rosettes
      } else {
        garden.buy_prize(0)
        prizes += 1
      }
    }

    expect days_left(garden) == open.map(((number, last)) => (number, last - garden.day))
    expect garden.orders.rosettes == payments.sum() - 5 * prizes
    expect garden.orders.filled == payments.size
      and garden.shelf.size == 15 - payments.size + prizes
  }

  expect json.try_decode<Garden>(json.encode(garden)) == garden
}
