// The four questions that the page asks before something is lost for good.
import widgets/dialog
import ./game
import ./growing
import ./news
import ./orders { Order }
import ./specimen { Specimen }

// A bud that lacks one color is all of the other.
pub fn agrees_to_pinch(seen: Specimen) -> Bool {
  stop_growing()
  color = seen.plant.nodes[seen.plant.nodes.size - 1].bud()[0]
  await dialog.confirm(
    "Pinch out {seen.name()}'s tip?",
    detail: "The new tip would be all {color.name}, and there's no cutting.",
    accept: "Pinch out",
    is_destructive: true,
  )
}

pub fn agrees_to_send(seen: Specimen, order: Order) -> Bool {
  stop_growing()
  await dialog.confirm(
    "Send {seen.name()} for order {order.number}?",
    detail: "The collector pays {order.reward()}, and you can't get the plant back.",
    accept: "Send",
    is_destructive: true,
  )
}

pub fn agrees_to_give_away(seen: Specimen) -> Bool {
  await dialog.confirm(
    "Give {seen.name()} away?",
    detail: "It goes to a good home, and you can't get it back.",
    accept: "Give away",
    is_destructive: true,
  )
}

pub fn agrees_to_start_over() -> Bool {
  await dialog.confirm(
    "Start over?",
    detail: "Your plants, your album, your best streak and your rosettes will all be gone.",
    accept: "Erase everything",
    is_destructive: true,
  )
}

// While a question is open, a day could change the plant to be pinched, or let the order lapse.
// It can't spoil a gift or a starting over, so those questions let the growing go on.
fn stop_growing() {
  if growing.grow.running {
    news.tell("{game.garden.bench.name()} has stopped growing, and keeps the sugar that it saved.")
  }

  growing.grow.stop()
}
