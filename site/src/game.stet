// The player's garden, which is saved in the browser, and what they can do to it.
import browser
import storage
import widgets/dialog
import widgets/toasts
import ./advice { advice_for }
import ./garden { Cut, CutRefusal, Garden, NotAsSeen, SendRefusal, Specimen, cut_if_as_seen, has_grown, pass_day_if_as_seen, started_over }
import ./leaf { Leaf }
import ./nursery
import ./orders { Order, lapse_notice, prize_price }
import ./press { Press, aim_at }

const unreadable = "Your saved garden couldn't be read, so this is a new one."
const no_room = "The shelf is full. Give a plant away to make room."
const milliseconds_to_notice = 500.0

// The id of the garden that stands in while none is saved. It's drawn by lot, since a save that was
// cleared leaves no id to count on from.
var spare_id = Int(draw_seed())

task replace_used_id {
  run while @saved.found is not none

  @spare_id = Int(draw_seed())
}

live saved = storage.slot(
  "garden",
  Garden(nursery.first_plant(), id: @spare_id),
  on.outside_change: look_afresh("Your plants were tended in another tab."),
)

pub live garden = @saved.value
pub live plant = @garden.bench.plant

// The node that's being looked at. Until one is picked, it's the highest that would give a cutting.
var choice: Int? = none
pub live chosen = (@choice else (@plant.nodes.size - 2)).clamp(0, @plant.nodes.size - 1)

// Someone who picks a bud while a leaf is on its way may be about to cut, so their choice stands.
var follows_new_leaf = false

pub fn choose(index: Int) {
  @choice = index.clamp(0, @plant.nodes.size - 1)
  @follows_new_leaf = false
  @wait_ends_at = @leaf_opened_at
}

pub live aim = aim_at(@garden, @chosen)

// When a leaf last changed the Cut button's words, and the earliest that a press may have begun.
var leaf_opened_at = 0.0
var wait_ends_at = 0.0

// It watches the plant and not `grow`, since the leaf may open in another tab.
task wait_after_new_words {
  loop {
    (was, words) = (copy @garden.bench, copy @aim.words)
    await until @garden.bench != was or @aim.words != words
    if has_grown(was, @garden.bench) and @aim.words != words {
      @leaf_opened_at = window.performance.now()
      @wait_ends_at = @leaf_opened_at + milliseconds_to_notice
    }
  }
}

pub fn begin_press(time_stamp: F64) -> Press { Press { aim: @aim, began_at: time_stamp } }

// It isn't saved, so a reload forgets it.
var last_cut: Cut? = none
pub live offers_take_back = @last_cut is some(made) and @garden.offers_back(made)

live welcome = if @plant.can_grow() {
  "Grow a leaf, or drag the plant to read its stripes. Tap a bud to choose it."
} else {
  "Drag the plant to read its stripes. Tap a bud to choose it."
}

// What has just happened, in a sentence.
pub var news: Text = if @saved.is_unreadable { unreadable } else { @welcome }

// Lets days pass until the plant has paid for a leaf. If that's cut short, it keeps what it saved.
pub action grow() {
  skip if running

  days = @plant.days_to_next_leaf() else return say_why_not_growing()
  @news = "{@garden.bench.name()} is saving up for a leaf…"
  @follows_new_leaf = true
  streak_before = copy @garden.album.streak
  var lapsed = List<Order>()
  while @plant.can_grow() {
    seen = copy @garden.bench
    await sleep(min(180ms, 1300ms / days))
    luck = nursery.draw_luck(draw_seed())
    (new_leaf, lapsed_today) = @saved.change(
      it => pass_day_if_as_seen(edit it, seen, luck)
    ) catch reason {
      @news = missed_move(reason, seen, "grew")
      return
    }

    // The leaf may never come, so a lapse is told of at once as well.
    if not lapsed_today.is_empty() { toasts.show(lapse_notice(lapsed_today)) }
    lapsed += lapsed_today
    if new_leaf is some(opened) {
      announce(opened, streak_before, lapsed)
      if @follows_new_leaf { @choice = @plant.nodes.size - 1 }
      return
    }
  }
}

// A plant that can't grow makes no move, and it's a move that tells a tab what it has missed. So
// this reads the save itself, rather than give advice on a plant that may have left the bench.
fn say_why_not_growing() {
  seen = copy @garden.bench
  @saved.read_again()
  @garden.check_on_bench(seen) catch reason {
    @news = missed_move(reason, seen, "grew")
    return
  }

  @news = advice_for(@plant)
}

// Why nothing happened, in a tab that hadn't heard what another did to the bench.
fn missed_move(reason: NotAsSeen, seen: Specimen, verb: Str) -> Text {
  match reason {
    :has_left => "Another tab has put {@garden.bench.name()} on the bench, so nothing {verb}."
    :has_changed => "{seen.name()} has changed in another tab, so nothing {verb}."
  }
}

fn announce(opened: Leaf, streak_before: Int, lapsed: [Order]) {
  @news = "A new leaf: {opened.description()}."
  if streak_before > 1 and @garden.album.streak == 0 {
    @news += " That ends a streak of {streak_before}."
  }

  if not lapsed.is_empty() { @news += " {lapse_notice(lapsed)}" }

  pattern = opened.pattern()
  if pattern == :half_moon {
    toasts.show("A perfect half-moon!", kind: :success)
  } else if @garden.album.entry(pattern)?.count == 1 {
    toasts.show("New in your album: {pattern.title}", duration: 3s)
  }
}

pub fn cut(press: Press) {
  // Cutting makes no other move, nor does the pinch that it may ask about. `grow` is let off
  // because a cut stops it, which counts as a use.
  claim never uses Garden.take_back
  claim never uses Garden.bring_to_bench
  claim never uses Garden.give_away
  claim never uses Garden.send
  claim never uses Garden.adopt
  claim never uses Garden.buy_prize
  claim never uses start_over
  claim never uses Garden.pass_day except [grow]

  if press.began_at < @wait_ends_at {
    @news = "A leaf has just opened, so nothing was cut."
    return
  }

  if press.aim != @aim {
    @news = "The plant or the bud changed during that press, so nothing was cut."
    return
  }

  (seen, index) = (copy @garden.bench, press.aim.bud)
  made = @saved.change(it => cut_if_as_seen(edit it, seen, index)) catch refusal {
    match refusal {
      NotAsSeen(reason) => @news = missed_move(reason, seen, "was cut")
      CutRefusal.no_sleeping_bud => {}
      CutRefusal.shelf_is_full => @news = no_room
      CutRefusal.would_lose_color => {
        // If the refusal brought word of another tab's move, that has cleared the choice.
        @choice = index
        ask_to_pinch(seen)
      }
    }

    return
  }

  @last_cut = made
  show_cut(index, made?.cutting)
}

pub fn take_back() {
  made = copy @last_cut else return
  (name, cutting) = (made.stump.name(), made.cutting.name())
  @saved.change(it => it.take_back(made)) catch refusal {
    reason = match refusal {
      :was_started_over => "The garden was started over in another tab"
      :was_cut_since => "There's been a later cut or pinch in another tab"
      :plant_has_left => "{name} is no longer on the bench"
      :plant_has_changed => "{name} has changed in another tab"
      :cutting_has_left => "{cutting} is no longer on the shelf"
      :cutting_has_grown => "{cutting} has grown a leaf of its own"
    }

    @news = "{reason}, so the cut can't be taken back."
    return
  }

  grow.stop()
  @choice = made.stump.plant.nodes.size - 1
  @news = "The cut is taken back, and {name} is whole again."
}

action ask_to_pinch(seen: Specimen) {
  skip if running

  // Nothing is saved but the pinch itself, so a no leaves the garden as it was.
  claim never uses Storage.set except [pinch]

  stop_growing_to_ask()
  if await agrees_to_pinch(seen) { pinch(seen) }
}

fn stop_growing_to_ask() {
  if grow.running {
    @news = "{@garden.bench.name()} has stopped growing, and keeps the sugar that it saved."
  }

  grow.stop()
}

// A bud that lacks one color is all of the other.
fn agrees_to_pinch(seen: Specimen) -> Bool {
  color = seen.plant.nodes[seen.plant.nodes.size - 1].bud()[0]
  await dialog.confirm(
    "Pinch out {seen.name()}'s tip?",
    detail: "The new tip would be all {color.name}, and there's no cutting.",
    accept: "Pinch out",
    is_destructive: true,
  )
}

// Another tab may have changed the plant, or moved it, while the player was being asked.
fn pinch(seen: Specimen) {
  @saved.change(it => it.pinch(seen)) catch refusal {
    @news = match refusal {
      NotAsSeen.has_left => "{seen.name()} is no longer on the bench, and wasn't pinched."
      NotAsSeen.has_changed => "{seen.name()} has changed in another tab, and wasn't pinched."
      CutRefusal(_) => panic("only a sleeping bud is asked about")
    }

    return
  }

  show_cut(seen.plant.nodes.size - 1, none)
}

fn show_cut(index: Int, taken: Specimen?) {
  grow.stop()
  @choice = index
  @news = match taken {
    some(cutting) =>
      "Bud {index + 1} wakes as the new tip. The cutting, {cutting.name()}, is on your shelf."
    none => "The old tip is pinched out, and bud {index + 1} wakes in its place."
  }
}

// Whatever was under way belonged to the plant that was on the bench before.
fn look_afresh(message: Str) {
  grow.stop()
  @choice = none
  @news = message
}

pub fn bring_to_bench(id: Int) {
  resting = @garden.bench.name()
  @saved.change(it => it.bring_to_bench(id))
  look_afresh("{@garden.bench.name()} is on the bench, and {resting} rests on the shelf.")
}

pub fn adopt() {
  young = nursery.young_plant(draw_seed())
  @saved.change(it => it.adopt(young)) catch _ {
    @news = no_room
    return
  }

  look_afresh("{@garden.bench.name()} has arrived from the nursery.")
}

pub fn buy_prize() {
  seed = draw_seed()
  @saved.change(it => it.buy_prize(seed)) catch refusal {
    @news = match refusal {
      :too_few_rosettes =>
        "A prize plant costs {prize_price} rosettes, and you have {@garden.orders.rosettes}."
      :shelf_is_full => no_room
    }

    return
  }

  look_afresh("{@garden.bench.name()}, your prize plant, has arrived.")
}

// Another tab may have changed the plant, or moved it, while the player was being asked.
pub fn give_away(seen: Specimen) {
  @saved.change(it => it.give_away(seen)) catch refusal {
    @news = match refusal {
      :has_left => "{seen.name()} is no longer on the shelf."
      :has_changed => "{seen.name()} has changed in another tab, and wasn't given away."
    }

    return
  }

  @news = "{seen.name()} has gone to a good home."
}

pub action ask_to_send(seen: Specimen, order: Order) {
  skip if running

  // Nothing is saved but the sending itself, so a no leaves the garden as it was.
  claim never uses Storage.set except [send]

  stop_growing_to_ask()
  if await agrees_to_send(seen, order) { send(seen, order) }
}

fn agrees_to_send(seen: Specimen, order: Order) -> Bool {
  await dialog.confirm(
    "Send {seen.name()} for order {order.number}?",
    detail: "The collector pays {order.reward()}, and you can't get the plant back.",
    accept: "Send",
    is_destructive: true,
  )
}

// Another tab may have changed the plant or the orders while the player was being asked.
fn send(seen: Specimen, order: Order) {
  Window.scroll_into_view("news")
  @saved.change(it => it.send(seen, order)) catch refusal {
    @news = match refusal {
      NotAsSeen.has_left => "{seen.name()} is no longer on the shelf, and wasn't sent."
      NotAsSeen.has_changed => "{seen.name()} has changed in another tab, and wasn't sent."
      SendRefusal.order_is_closed => "Order {order.number} is no longer open, so {seen.name()} wasn't sent."
      SendRefusal.does_not_suit => "{seen.name()} no longer suits order {order.number}, and wasn't sent."
    }

    return
  }

  @news = "{seen.name()} has filled order {order.number}, and earned you {order.reward()}."
}

pub fn start_over() {
  @saved.change(it => it = started_over(it))
  look_afresh(@welcome)
}

fn draw_seed() -> u32 { u32(Random.below(1 << 32)) }
