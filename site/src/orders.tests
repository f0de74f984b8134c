import ./garden { Garden }
import ./readiness { readiness_of }
import ./samples { half_moon, old_save, plant_of, waited_until }

fn days_left(garden: Garden) -> List<(Int, Int)> {
  garden.orders.open.map(order => (Int(order.number), order.days_left(garden.day)))
}

test "the orders take the wishes in turn, round and round" {
  wishes = List.filled_by(16, index => Order { number: index + 1, posted_day: 1 }.wish())
  expect wishes[8..] == wishes[..8]
  expect wishes[..8].map(wish => "{wish.title}: {wish.rosettes}") == [
    "Any cutting: 1",
    "A marbled leaf: 1",
    "At least three two-colored leaves: 2",
    "A splash leaf: 1",
    "A tip that's at least half white: 2",
    "A half-moon leaf: 3",
    "A snowdrift leaf: 2",
    "A ghost leaf: 3",
  ]
}

test "orders lapse after 90 days, and the next are posted that same day" {
  garden = Garden(plant_of([half_moon, half_moon]))
  expect days_left(garden) == [(1, 90), (2, 90), (3, 90)]
  expect days_left(waited_until(90, garden)) == [(1, 1), (2, 1), (3, 1)]
  expect days_left(waited_until(91, garden)) == [(4, 90), (5, 90), (6, 90)]
  expect days_left(waited_until(181, garden)) == [(7, 90), (8, 90), (9, 90)]
}

test "a garden from before there were orders loses nothing, and gets 1 to 3 on its own day" {
  garden = json.try_decode<Garden>(old_save()) else panic("it can't be read")
  for part in [json.encode(garden.bench), json.encode(garden.shelf), json.encode(garden.album)] {
    expect old_save().contains(part)
  }

  expect garden.day == 200 and readiness_of(garden.shelf[0], garden.day) == :ready
  expect days_left(waited_until(289, garden)) == [(1, 1), (2, 1), (3, 1)]
  expect days_left(waited_until(290, garden)) == [(4, 90), (5, 90), (6, 90)]

  // Its names go on from where they were, and once it's saved again it keeps its orders.
  var later = waited_until(201, garden)
  expect later.cut_above(0)?.id == 7
  expect json.try_decode<Garden>(json.encode(later)) == later
}

expect [1, 2, 3].map(count => lapse_notice(OrderBook(1).open[..count]))
  == ["Order 1 has lapsed.", "Orders 1 and 2 have lapsed.", "Orders 1, 2 and 3 have lapsed."]
