// Collectors' orders: what they wish for, and how one follows another.
import json { Json }
import ./cells { count_white, is_mixed, ring_size }
import ./leaf { Pattern }
import ./plant { Plant }

const open_count = 3
pub const days_open = 90
pub const prize_price = 5

// The orders take these in turn.
pub table Wish | title: Str                          | rosettes: Int {
  any_cutting  | "Any cutting"                       | 1
  marbled      | "A marbled leaf"                    | 1
  three_mixed  | "At least three two-colored leaves" | 2
  splash       | "A splash leaf"                     | 1
  white_tip    | "A tip that's at least half white"  | 2
  half_moon    | "A half-moon leaf"                  | 3
  snowdrift    | "A snowdrift leaf"                  | 2
  ghost        | "A ghost leaf"                      | 3
}

fn has_leaf(plant: Plant, pattern: Pattern) -> Bool {
  claim result == any node in plant.nodes { node.leaf().pattern() == pattern }

  plant.nodes.any(node => node.leaf().pattern() == pattern)
}

pub data Order { key number: Int where it >= 1, posted_day: Int }
Order is Json

pub fn Order.wish(self) -> Wish {
  claim result.rosettes == [3, 1, 1, 2, 1, 2, 3, 2][@number % 8]

  Wish.all[(@number - 1) % Wish.all.size]
}

pub fn Order.reward(self) -> Text { @wish().rosettes.with_noun("rosette", "rosettes") }

pub fn Order.is_met_by(self, plant: Plant) -> Bool {
  claim result == match @number % 8 {
    1 => true
    2 => has_leaf(plant, :marbled)
    3 => plant.nodes.count(node => is_mixed(node.stem[8..24])) >= 3
    4 => has_leaf(plant, :splash)
    5 => plant.tip.count_of(:green) <= 16
    6 => has_leaf(plant, :half_moon)
    7 => has_leaf(plant, :snowdrift)
    else => has_leaf(plant, :ghost)
  }

  match @wish() {
    :any_cutting => true
    :marbled => has_leaf(plant, :marbled)
    :three_mixed => plant.nodes.count(node => is_mixed(node.leaf().founders)) >= 3
    :splash => has_leaf(plant, :splash)
    :white_tip => count_white(plant.tip) >= ring_size / 2
    :half_moon => has_leaf(plant, :half_moon)
    :snowdrift => has_leaf(plant, :snowdrift)
    :ghost => has_leaf(plant, :ghost)
  }
}

pub fn Order.days_left(self, day: Int) -> Int {
  claim day + result == @posted_day + 90

  days_open - (day - @posted_day)
}

// Three orders are always open, with the newest last.
pub type OrderBook {
  pub readonly open: List<Order>,
  pub readonly filled: Int = 0,
  pub readonly rosettes: Int = 0,
}
  claim @open.size == open_count
  claim @open[0].number < @open[1].number < @open[2].number
  claim @filled >= 0 and @rosettes >= 0

pub OrderBook is Json

pub fn OrderBook.new(day: Int) -> OrderBook {
  claim is_fresh(result, day)

  OrderBook {
    open: List.filled_by(open_count, index => Order { number: index + 1, posted_day: day }),
  }
}

pub spec fn is_fresh(book: OrderBook, day: Int) -> Bool {
  book.filled == 0
    and book.rosettes == 0
    and book.open.size == 3
    and every index, order in book.open { order.number == index + 1 and order.posted_day == day }
}

// The orders that stay are followed by new ones, which have the next numbers and that day's date.
pub spec fn is_topped_up(before: OrderBook, after: OrderBook, staying: [Order], day: Int) -> Bool {
  every index, order in after.open {
    if index < staying.size {
      order == staying[index]
    } else {
      order.number == before.open[2].number + 1 + index - staying.size and order.posted_day == day
    }
  }
}

// An order lapses 90 days after it's posted, at no cost.
pub spec fn lapses_on_time(before: OrderBook, after: OrderBook, day: Int) -> Bool {
  is_topped_up(before, after, before.open.filter(order => day < order.posted_day + 90), day)
    and after.filled == before.filled
    and after.rosettes == before.rosettes
}

// That order alone gives way to the next, and is counted and paid for once.
pub spec fn is_filled(before: OrderBook, after: OrderBook, order: Order, day: Int) -> Bool {
  is_topped_up(before, after, before.open.filter(other => other != order), day)
    and after.filled == before.filled + 1
    and after.rosettes == before.rosettes + order.wish().rosettes
}

// Takes the other orders down, and posts the next ones in their place.
fn OrderBook.keep_only(edit self, take staying: List<Order>, day: Int) {
  proved require staying.size <= 3 and every order in staying { @open.has(order) }
  proved require every index in 1..staying.size {
    staying[index - 1].number < staying[index].number
  }

  claim is_topped_up(old self, self, staying, day)

  next = @open[open_count - 1].number + 1
  @open = staying + List.filled_by(open_count - staying.size, index => Order {
    number: next + index,
    posted_day: day,
  })
}

pub fn OrderBook.lapse(edit self, day: Int) {
  claim lapses_on_time(old self, self, day)

  @keep_only(@open.filter(order => order.days_left(day) > 0), day)
}

pub fn OrderBook.fill(edit self, order: Order, day: Int) {
  proved require @open.has(order)
  claim is_filled(old self, self, order, day)

  @keep_only(@open.filter(other => other != order), day)
  @filled += 1
  @rosettes += order.wish().rosettes
}

pub fn OrderBook.pay_for_prize(edit self) {
  proved require @rosettes >= prize_price

  @rosettes -= prize_price
}

// Gives "1", "1 and 2" or "1, 2 and 3".
pub fn list_numbers(orders: [Order]) -> Text {
  require not orders.is_empty()

  last = orders[orders.size - 1].number
  others = orders[..orders.size - 1].map(order => "{order.number}").join(", ")
  if others.is_empty() { "{last}" } else { "{others} and {last}" }
}

pub fn lapse_notice(lapsed: [Order]) -> Text {
  numbers = list_numbers(lapsed)
  if lapsed.size == 1 { "Order {numbers} has lapsed." } else { "Orders {numbers} have lapsed." }
}
