// The board that collectors' orders are pinned to.
import icons { Icon }
import ./game
import ./orders { Order }

// An order's days are shown in red once it has this few.
const few_days = 14

pub view Board() {
  <section id="orders" class="board" aria-label="Orders" tabindex="-1">
    <header><h2>"Orders"</h2></header>
    <ul>
      for order in game.garden.orders.open { <Slip order={order}/> }
    </ul>
  </section>
}

view Slip(order: Order) {
  live days_left = order.days_left(game.garden.day)

  <li class="slip">
    <h3>"Order {order.number}"</h3>
    <p class="wish">{order.wish().title}</p>
    <p class="reward">
      <Icon name={icons.award}/>{order.wish().rosettes.with_noun("rosette", "rosettes")}
    </p>
    <p class="days" class.few={@days_left <= few_days}>
      "{@days_left.with_noun("day", "days")} left"
    </p>
  </li>
}
