// The player's garden, which is saved in the browser, and what they can do to it.
import browser
import storage
import widgets/dialog
import ./choice
import ./garden {
  Cut, CutRefusal, Garden, NotAsSeen, SendRefusal, Specimen, cut_if_as_seen, has_grown,
  started_over,
}
import ./growing
import ./news
import ./nursery
import ./orders { Order, prize_price }
import ./press { Press, aim_at }

const unreadable = "Your saved garden couldn't be read, so this is a new one."
const milliseconds_to_notice = 500.0

// The id of the garden that stands in while none is saved. It's drawn by lot, since a save that was
// cleared leaves no id to count on from.
var spare_id = Int(nursery.draw_seed())

task replace_used_id {
  run while @saved.found is not none

  @spare_id = Int(nursery.draw_seed())
}

live saved = storage.slot(
  "garden",
  Garden(nursery.first_plant(), id: @spare_id),
  on.outside_change: look_afresh("Your plants were tended in another tab."),
)

pub live garden = @saved.value
pub live plant = @garden.bench.plant
pub live chosen = choice.bud_on(@plant)

pub live aim = aim_at(@garden, @chosen)

// A leaf's opening that changed the Cut button's words, and how many buds had been picked by then.
data Opening { at: F64, picks: Int }

var last_opening: Opening? = none

// It watches the plant and not `grow`, since the leaf may open in another tab.
task wait_after_new_words {
  loop {
    (was, words) = (copy @garden.bench, copy @aim.words)
    await until @garden.bench != was or @aim.words != words
    if has_grown(was, @garden.bench) and @aim.words != words {
      @last_opening = Opening { at: window.performance.now(), picks: choice.picks }
    }
  }
}

// Someone who has picked a bud since the opening knows what the button says, so the wait is over.
// But a press that began before the opening was meant for the old words, and is still too soon.
fn is_too_soon(press: Press) -> Bool {
  opening = @last_opening else return false
  wait = if choice.picks == opening.picks { milliseconds_to_notice } else { 0.0 }
  press.began_at < opening.at + wait
}

pub fn begin_press(time_stamp: F64) -> Press { Press { aim: @aim, began_at: time_stamp } }

// It isn't saved, so a reload forgets it.
var last_cut: Cut? = none
pub live offers_take_back = @last_cut is some(made) and @garden.offers_back(made)

live welcome = if @plant.can_grow() {
  "Grow a leaf, or drag the plant to read its stripes. Tap a bud to choose it."
} else {
  "Drag the plant to read its stripes. Tap a bud to choose it."
}

task greet {
  news.tell(if @saved.is_unreadable { unreadable } else { @welcome })
}

// The growing is handed the save, so that it needn't import this file, which has to stop it.
pub fn grow() { growing.grow(@saved) }

pub fn cut(press: Press) {
  // Cutting makes no other move, nor does the pinch that it may ask about. `grow` is let off
  // because a cut stops it, which counts as a use.
  claim never uses Garden.take_back
  claim never uses Garden.bring_to_bench
  claim never uses Garden.give_away
  claim never uses Garden.send
  claim never uses Garden.adopt
  claim never uses Garden.buy_prize
  claim never uses start_over
  claim never uses Garden.pass_day except [growing.grow]

  if is_too_soon(press) {
    news.tell("A leaf has just opened, so nothing was cut.")
    return
  }

  if press.aim != @aim {
    news.tell("The plant or the bud changed during that press, so nothing was cut.")
    return
  }

  (seen, index) = (copy @garden.bench, press.aim.bud)
  made = @saved.change(it => cut_if_as_seen(edit it, seen, index)) catch refusal {
    match refusal {
      NotAsSeen(reason) => news.tell(news.missed_move(reason, seen, @garden.bench, "was cut"))
      CutRefusal.no_sleeping_bud => {}
      CutRefusal.shelf_is_full => news.tell(news.no_room)
      CutRefusal.would_lose_color => {
        // If the refusal brought word of another tab's move, that has cleared the choice.
        choice.move_to(index)
        ask_to_pinch(seen)
      }
    }

    return
  }

  @last_cut = made
  show_cut(index, made?.cutting)
}

pub fn take_back() {
  made = copy @last_cut else return
  (name, cutting) = (made.stump.name(), made.cutting.name())
  @saved.change(it => it.take_back(made)) catch refusal {
    reason = match refusal {
      :was_started_over => "The garden was started over in another tab"
      :was_cut_since => "There's been a later cut or pinch in another tab"
      :plant_has_left => "{name} is no longer on the bench"
      :plant_has_changed => "{name} has changed in another tab"
      :cutting_has_left => "{cutting} is no longer on the shelf"
      :cutting_has_grown => "{cutting} has grown a leaf of its own"
    }

    news.tell("{reason}, so the cut can't be taken back.")
    return
  }

  growing.grow.stop()
  choice.move_to(made.stump.plant.nodes.size - 1)
  news.tell("The cut is taken back, and {name} is whole again.")
}

action ask_to_pinch(seen: Specimen) {
  skip if running

  // Nothing is saved but the pinch itself, so a no leaves the garden as it was.
  claim never uses Storage.set except [pinch]

  stop_growing_to_ask()
  if await agrees_to_pinch(seen) { pinch(seen) }
}

fn stop_growing_to_ask() {
  if growing.grow.running {
    news.tell("{@garden.bench.name()} has stopped growing, and keeps the sugar that it saved.")
  }

  growing.grow.stop()
}

// A bud that lacks one color is all of the other.
fn agrees_to_pinch(seen: Specimen) -> Bool {
  color = seen.plant.nodes[seen.plant.nodes.size - 1].bud()[0]
  await dialog.confirm(
    "Pinch out {seen.name()}'s tip?",
    detail: "The new tip would be all {color.name}, and there's no cutting.",
    accept: "Pinch out",
    is_destructive: true,
  )
}

// Another tab may have changed the plant, or moved it, while the player was being asked.
fn pinch(seen: Specimen) {
  @saved.change(it => it.pinch(seen)) catch refusal {
    news.tell(match refusal {
      NotAsSeen.has_left => "{seen.name()} is no longer on the bench, and wasn't pinched."
      NotAsSeen.has_changed => "{seen.name()} has changed in another tab, and wasn't pinched."
      CutRefusal(_) => panic("only a sleeping bud is asked about")
    })

    return
  }

  show_cut(seen.plant.nodes.size - 1, none)
}

fn show_cut(index: Int, taken: Specimen?) {
  growing.grow.stop()
  choice.move_to(index)
  news.tell(match taken {
    some(cutting) =>
      "Bud {index + 1} wakes as the new tip. The cutting, {cutting.name()}, is on your shelf."
    none => "The old tip is pinched out, and bud {index + 1} wakes in its place."
  })
}

// Whatever was under way belonged to the plant that was on the bench before.
fn look_afresh(message: Str) {
  growing.grow.stop()
  choice.forget()
  news.tell(message)
}

pub fn bring_to_bench(id: Int) {
  resting = @garden.bench.name()
  @saved.change(it => it.bring_to_bench(id))
  look_afresh("{@garden.bench.name()} is on the bench, and {resting} rests on the shelf.")
}

pub fn adopt() {
  young = nursery.young_plant(nursery.draw_seed())
  @saved.change(it => it.adopt(young)) catch _ {
    news.tell(news.no_room)
    return
  }

  look_afresh("{@garden.bench.name()} has arrived from the nursery.")
}

pub fn buy_prize() {
  seed = nursery.draw_seed()
  @saved.change(it => it.buy_prize(seed)) catch refusal {
    news.tell(match refusal {
      :too_few_rosettes =>
        "A prize plant costs {prize_price} rosettes, and you have {@garden.orders.rosettes}."
      :shelf_is_full => news.no_room
    })

    return
  }

  look_afresh("{@garden.bench.name()}, your prize plant, has arrived.")
}

// Another tab may have changed the plant, or moved it, while the player was being asked.
pub fn give_away(seen: Specimen) {
  @saved.change(it => it.give_away(seen)) catch refusal {
    news.tell(match refusal {
      :has_left => "{seen.name()} is no longer on the shelf."
      :has_changed => "{seen.name()} has changed in another tab, and wasn't given away."
    })

    return
  }

  news.tell("{seen.name()} has gone to a good home.")
}

pub action ask_to_send(seen: Specimen, order: Order) {
  skip if running

  // Nothing is saved but the sending itself, so a no leaves the garden as it was.
  claim never uses Storage.set except [send]

  stop_growing_to_ask()
  if await agrees_to_send(seen, order) { send(seen, order) }
}

fn agrees_to_send(seen: Specimen, order: Order) -> Bool {
  await dialog.confirm(
    "Send {seen.name()} for order {order.number}?",
    detail: "The collector pays {order.reward()}, and you can't get the plant back.",
    accept: "Send",
    is_destructive: true,
  )
}

// Another tab may have changed the plant or the orders while the player was being asked.
fn send(seen: Specimen, order: Order) {
  Window.scroll_into_view("news")
  @saved.change(it => it.send(seen, order)) catch refusal {
    news.tell(match refusal {
      NotAsSeen.has_left => "{seen.name()} is no longer on the shelf, and wasn't sent."
      NotAsSeen.has_changed => "{seen.name()} has changed in another tab, and wasn't sent."
      SendRefusal.order_is_closed =>
        "Order {order.number} is no longer open, so {seen.name()} wasn't sent."
      SendRefusal.does_not_suit =>
        "{seen.name()} no longer suits order {order.number}, and wasn't sent."
    })

    return
  }

  news.tell("{seen.name()} has filled order {order.number}, and earned you {order.reward()}.")
}

pub fn start_over() {
  @saved.change(it => it = started_over(it))
  look_afresh(@welcome)
}
