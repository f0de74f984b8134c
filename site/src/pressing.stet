// When a press of the Cut button or of C makes a cut. All three of these have to be so.
// 1. It's a click or a tap, or else the button or half of the plant's picture is in sight.
// 2. It didn't begin too soon, which is before a leaf changed the button's words, or just after.
// 3. The button is still aimed where it was when the press began.
import browser
import page
import ./choice
import ./cutting
import ./game
import ./garden { Garden }
import ./growing
import ./news
import ./specimen { has_grown }

const milliseconds_to_notice = 500.0

// What the Cut button offers, and for which plant.
pub data Aim { garden_id: Int, plant_id: Size, bud: Int, words: Text }

// It has the aim of the moment when it began, which is in milliseconds on the events' clock.
data Press { aim: Aim, began_at: F64 }

// A leaf's opening that changed the button's words, and how many buds had been picked by then.
data Opening { at: F64, picks: Int }

pub live aim = aim_at(game.garden, game.chosen)

// A click comes only when the pointer or the space bar is let go, so its start is noted beforehand.
var pointer_press: Press? = none
var key_press: Press? = none

var last_opening: Opening? = none

fn aim_at(garden: Garden, bud: Int) -> Aim {
  plant = garden.bench.plant
  words = if not plant.has_sleeping_bud(bud) {
    "Bud {bud + 1} has woken"
  } else if bud == plant.nodes.size - 1 {
    "Pinch above bud {bud + 1}"
  } else {
    "Cut above bud {bud + 1}"
  }

  Aim { garden_id: garden.id, plant_id: garden.bench.id, bud, words }
}

fn begin(time_stamp: F64) -> Press { Press { aim: @aim, began_at: time_stamp } }

pub fn note_pointer(event: PointerEvent) { @pointer_press = begin(event.time_stamp) }

pub fn note_key(event: KeyEvent) {
  if event.key is " " | "Enter" and not event.repeat { @key_press = begin(event.time_stamp) }
}

// A screen reader's click may have had no start, and then begins and ends at once.
pub fn finish_click(event: PointerEvent) {
  instant = begin(event.time_stamp)
  if is_by_pointer(event) {
    cut(@pointer_press.take() else instant)
  } else {
    cut_or_reveal(@key_press.take() else instant)
  }
}

// A held C mustn't go on to cut the plant that it has just brought into view.
pub fn take_shortcut(event: KeyEvent) {
  if not event.repeat { cut_or_reveal(begin(event.time_stamp)) }
}

fn is_by_pointer(click: PointerEvent) -> Bool { click.click_count > 0 }

// A key can ask for a cut while the bench is scrolled out of sight.
fn cut_or_reveal(press: Press) {
  if is_in_sight() { return cut(press) }
  Window.scroll_into_view("bench")

  // In a window that's too short for the bench, this brings the button in, just above the news.
  Window.scroll_into_view("news")
}

fn is_in_sight() -> Bool {
  (_, button_hidden) = height_and_hidden("#bench .cut")
  (picture_height, picture_hidden) = height_and_hidden("#bench .stage")
  button_hidden == 0.0 or picture_hidden <= picture_height / 2.0
}

// The height of a part of the bench, and how much of that is above or below the window.
fn height_and_hidden(selector: Str) -> (F64, F64) {
  (_, window_height) = Window.size()
  box = page.rect(selector) else panic("the bench always has its parts")
  (box.height, max(-box.y, 0.0) + max(box.y + box.height - F64(window_height), 0.0))
}

fn cut(press: Press) {
  // Cutting makes no other move, nor does the pinch that it may ask about. `grow` is let off
  // because a cut stops it, which counts as a use.
  claim never uses Garden.take_back
  claim never uses Garden.bring_to_bench
  claim never uses Garden.give_away
  claim never uses Garden.send
  claim never uses Garden.adopt
  claim never uses Garden.buy_prize
  claim never uses game.start_over
  claim never uses Garden.pass_day except [growing.grow]

  if is_too_soon(press) {
    news.tell("A leaf has just opened, so nothing was cut.")
  } else if press.aim != @aim {
    news.tell("The plant or the bud changed during that press, so nothing was cut.")
  } else {
    cutting.cut_above(press.aim.bud)
  }
}

// Someone who has picked a bud since the opening knows what the button says, so the wait is over.
// But a press that began before the opening was meant for the old words, and is still too soon.
fn is_too_soon(press: Press) -> Bool {
  opening = @last_opening else return false
  wait = if choice.picks == opening.picks { milliseconds_to_notice } else { 0.0 }
  press.began_at < opening.at + wait
}

// It watches the plant and not the growing, since the leaf may open in another tab.
task note_openings {
  loop {
    (was, words) = (copy game.garden.bench, copy @aim.words)
    await until game.garden.bench != was or @aim.words != words
    if has_grown(was, game.garden.bench) and @aim.words != words {
      @last_opening = Opening { at: window.performance.now(), picks: choice.picks }
    }
  }
}
