// Bringing a plant to the bench or parting with one, and what the page says of that.
import ./game
import ./garden { NotAsSeen, SendRefusal }
import ./news
import ./nursery
import ./orders { Order, prize_price }
import ./questions
import ./specimen { Specimen }

pub fn bring_to_bench(id: Int) {
  resting = game.garden.bench.name()
  game.change(it => it.bring_to_bench(id))
  game.look_afresh("{game.garden.bench.name()} is on the bench, and {resting} rests on the shelf.")
}

pub fn adopt() {
  young = nursery.young_plant(nursery.draw_seed())
  game.change(it => it.adopt(young)) catch _ {
    news.tell(news.no_room)
    return
  }

  game.look_afresh("{game.garden.bench.name()} has arrived from the nursery.")
}

pub fn buy_prize() {
  seed = nursery.draw_seed()
  game.change(it => it.buy_prize(seed)) catch refusal {
    news.tell(match refusal {
      :too_few_rosettes =>
        "A prize plant costs {prize_price} rosettes, and you have {game.garden.orders.rosettes}."
      :shelf_is_full => news.no_room
    })

    return
  }

  game.look_afresh("{game.garden.bench.name()}, your prize plant, has arrived.")
}

pub action ask_to_give_away(seen: Specimen) {
  skip if running

  if await questions.agrees_to_give_away(seen) { give_away(seen) }
}

// Another tab may have changed the plant, or moved it, while the player was being asked.
fn give_away(seen: Specimen) {
  game.change(it => it.give_away(seen)) catch refusal {
    news.tell(match refusal {
      :has_left => "{seen.name()} is no longer on the shelf."
      :has_changed => "{seen.name()} has changed in another tab, and wasn't given away."
    })

    return
  }

  news.tell("{seen.name()} has gone to a good home.")
}

pub action ask_to_send(seen: Specimen, order: Order) {
  skip if running

  // Nothing is saved but the sending itself, so a no leaves the garden as it was.
  claim never uses Storage.set except [send]

  if await questions.agrees_to_send(seen, order) { send(seen, order) }
}

// Another tab may have changed the plant or the orders while the player was being asked.
fn send(seen: Specimen, order: Order) {
  Window.scroll_into_view("news")
  game.change(it => it.send(seen, order)) catch refusal {
    news.tell(match refusal {
      NotAsSeen.has_left => "{seen.name()} is no longer on the shelf, and wasn't sent."
      NotAsSeen.has_changed => "{seen.name()} has changed in another tab, and wasn't sent."
      SendRefusal.order_is_closed =>
        "Order {order.number} is no longer open, so {seen.name()} wasn't sent."
      SendRefusal.does_not_suit =>
        "{seen.name()} no longer suits order {order.number}, and wasn't sent."
    })

    return
  }

  news.tell("{seen.name()} has filled order {order.number}, and earned you {order.reward()}.")
}
