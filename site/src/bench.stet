// The plant on the bench, with its label and the buttons that act on it.
import icons { Icon }
import page
import ./game
import ./garden { Specimen }
import ./growing
import ./news
import ./nursery
import ./orders { list_numbers }
import ./press { Press }
import ./readiness { readiness_of }
import ./stage { Stage }
import ./tip_card { TipSlice }

fn history_of(specimen: Specimen) -> Text {
  match specimen.origin {
    :nursery => "From the nursery on day {specimen.since_day}"
    :bought => "Bought on day {specimen.since_day}"
    :cut_from(parent_id) => "Cut from {nursery.name_for(parent_id)} on day {specimen.since_day}"
  }
}

// The height of a part of the bench, and how much of that is above or below the window.
fn height_and_hidden(selector: Str) -> (F64, F64) {
  (_, window_height) = Window.size()
  box = page.rect(selector) else panic("the bench always has its parts")
  (box.height, max(-box.y, 0.0) + max(box.y + box.height - F64(window_height), 0.0))
}

fn is_in_sight() -> Bool {
  (_, button_hidden) = height_and_hidden("#bench .cut")
  (picture_height, picture_hidden) = height_and_hidden("#bench .stage")
  button_hidden == 0.0 or picture_hidden <= picture_height / 2.0
}

// A key can ask for a cut while the bench is scrolled out of sight.
pub fn cut_or_reveal(press: Press) {
  if is_in_sight() { return game.cut(press) }
  Window.scroll_into_view("bench")

  // In a window that's too short for the bench, this brings the button in, just above the news.
  Window.scroll_into_view("news")
}

fn is_by_pointer(click: PointerEvent) -> Bool { click.click_count > 0 }

// A click comes only when the pointer or the space bar is let go, so its start is noted beforehand.
view CutButton() {
  var pointer_press: Press? = none
  var key_press: Press? = none

  fn note_key(event: KeyEvent) {
    if event.key is " " | "Enter" and not event.repeat {
      @key_press = game.begin_press(event.time_stamp)
    }
  }

  // A screen reader's click may have had no start, and then begins and ends at once.
  fn finish_press(event: PointerEvent) {
    instant = game.begin_press(event.time_stamp)
    if is_by_pointer(event) {
      game.cut(@pointer_press.take() else instant)
    } else {
      cut_or_reveal(@key_press.take() else instant)
    }
  }

  <button
    class="cut"
    aria-describedby="cut-preview"
    aria-disabled={not game.plant.has_sleeping_bud(game.chosen)}
    on.pointerdown={@pointer_press = game.begin_press(event.time_stamp)}
    on.keydown={note_key(event)}
    on.click={finish_press(event)}
  >
    <Icon name={icons.scissors}/>{game.aim.words}
  </button>
}

pub view Bench() {
  <section id="bench" class="bench" aria-label="Bench">
    <Stage/>
    <hgroup>
      <h2>{game.garden.bench.name()}</h2>
      <p>{history_of(game.garden.bench)}</p>
    </hgroup>
    <button
      class="round photo"
      aria-label="Save a photo"
      data-tip="Save a photo"
      on.click={stage.take_photo()}
    >
      <Icon name={icons.camera}/>
    </button>
    <div class="lens"><TipSlice/></div>
    <button class="to-orders" on.click={Window.scroll_into_view("orders")}>"Orders"</button>
    <CutPreview/>
    <div class="tools">
      <button class="round" aria-label="Turn left" on.click={stage.turn(-1)}>
        <Icon name={icons.rotate_cw}/>
      </button>
      <button
        class="grow"
        aria-disabled={not game.plant.can_grow() or growing.grow.running}
        on.click={game.grow()}
      >
        <Icon name={icons.sprout}/>"Grow a leaf"
      </button>
      <CutButton/>
      <button class="round" aria-label="Turn right" on.click={stage.turn(1)}>
        <Icon name={icons.rotate_ccw}/>
      </button>
    </div>
    <div class="report">
      <p id="news" class="news" role="status">{news.text}</p>
      if game.offers_take_back {
        <button class="take-back" on.click={game.take_back()}>
          <Icon name={icons.undo_2}/>"Take back the cut"
        </button>
      }
    </div>
  </section>
}

// What collectors would make of the cutting from the chosen bud.
view CutPreview() {
  <p id="cut-preview" class="preview">
    if game.garden.cutting_above(game.chosen) is some(cutting) {
      readiness = readiness_of(cutting, game.garden.day)
      met = game.garden.orders.open.filter(order => order.is_met_by(cutting.plant))
      "This cutting: "
      <strong>{readiness.label()}</strong>
      if readiness is :rooting(_) and not met.is_empty() {
        " · fits {if met.size == 1 { "order" } else { "orders" }} {list_numbers(met)}"
      }
    }
  </p>
}
