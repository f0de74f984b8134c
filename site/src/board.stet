// The board that collectors' orders are pinned to.
import icons { Icon }
import ./bench
import ./game
import ./orders { Order, prize_price }
import ./trading

// An order's days are shown in red once it has this few.
const few_days = 14

live book = game.garden.orders

pub view Board() {
  <section id="orders" class="board" aria-label="Orders" tabindex="-1">
    <header>
      <h2>"Orders"</h2>
      <p class="filled">"{@book.filled.with_commas()} filled"</p>
      <p class="purse">
        <Icon name={icons.award}/>{@book.rosettes.with_noun("rosette", "rosettes")}
      </p>
    </header>
    <ul>
      for order in @book.open { <Slip order={order}/> }
    </ul>
    <button
      class="buy"
      class.affordable={@book.rosettes >= prize_price}
      on.click={bench.move_once_and_show(event, trading.buy_prize)}
    >
      "Buy a prize plant " <small>"for {prize_price} rosettes"</small>
    </button>
  </section>
}

view Slip(order: Order) {
  live days_left = order.days_left(game.garden.day)
  live suited = game.garden.plants_that_suit(order)

  <li class="slip">
    <h3>"Order {order.number}"</h3>
    <p class="wish">{order.wish().title}</p>
    <p class="reward">
      <Icon name={icons.award}/>{order.reward()}
    </p>
    <p class="days" class.few={@days_left <= few_days}>
      "{@days_left.with_noun("day", "days")} left"
    </p>
    <div class="suited">
      <p>
        if @suited.is_empty() { "No plant suits it yet." } else { "Send" }
      </p>
      for specimen in @suited {
        <button
          aria-label="Send {specimen.name()} for order {order.number}"
          on.click={trading.ask_to_send(specimen, order)}
        >
          {specimen.name()}
        </button>
      }
    </div>
  </li>
}
