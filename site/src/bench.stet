// The plant on the bench, with its label and the buttons that act on it.
import icons { Icon }
import page
import ./game
import ./garden { Specimen }
import ./nursery
import ./orders { list_numbers }
import ./press { Press }
import ./readiness { readiness_of }
import ./stage { Stage }
import ./tip_card { TipSlice }

fn history_of(specimen: Specimen) -> Text {
  match specimen.origin {
    :nursery => "From the nursery on day {specimen.since_day}"
    :bought => "Bought on day {specimen.since_day}"
    :cut_from(parent_id) => "Cut from {nursery.name_for(parent_id)} on day {specimen.since_day}"
  }
}

fn is_on_screen() -> Bool {
  (width, height) = Window.size()
  bench = page.rect("#bench") else panic("the page always has a bench")
  bench.overlaps(page.Rect { x: 0.0, y: 0.0, width: F64(width), height: F64(height) })
}

// A key can ask for a cut while the bench is scrolled out of sight.
pub fn cut_or_reveal(press: Press) {
  if is_on_screen() { game.cut(press) } else { Window.scroll_into_view("bench") }
}

// A click comes only when the pointer or the space bar is let go, so its start is noted beforehand.
view CutButton() {
  var pointer_press: Press? = none
  var key_press: Press? = none

  fn note_key(event: KeyEvent) {
    if event.key is " " | "Enter" and not event.repeat {
      @key_press = game.begin_press(event.time_stamp)
    }
  }

  // A screen reader can click with neither.
  fn finish_press(event: PointerEvent) {
    begun = if event.click_count == 0 { @key_press.take() } else { @pointer_press.take() }
    cut_or_reveal(begun else game.begin_press(event.time_stamp))
  }

  <button
    class="cut"
    aria-describedby="cut-preview"
    aria-disabled={not game.plant.has_sleeping_bud(game.chosen)}
    on.pointerdown={@pointer_press = game.begin_press(event.time_stamp)}
    on.keydown={note_key(event)}
    on.click={finish_press(event)}
  >
    <Icon name={icons.scissors}/>{game.aim.words}
  </button>
}

pub view Bench() {
  <section id="bench" class="bench" aria-label="Bench">
    <Stage/>
    <hgroup>
      <h2>{game.garden.bench.name()}</h2>
      <p>{history_of(game.garden.bench)}</p>
    </hgroup>
    <button
      class="round photo"
      aria-label="Save a photo"
      data-tip="Save a photo"
      on.click={stage.take_photo()}
    >
      <Icon name={icons.camera}/>
    </button>
    <div class="lens"><TipSlice/></div>
    <button class="to-orders" on.click={Window.scroll_into_view("orders")}>"Orders"</button>
    <CutPreview/>
    <div class="tools">
      <button class="round" aria-label="Turn left" on.click={stage.turn(-1)}>
        <Icon name={icons.rotate_cw}/>
      </button>
      <button
        class="grow"
        aria-disabled={not game.plant.can_grow() or game.grow.running}
        on.click={game.grow()}
      >
        <Icon name={icons.sprout}/>"Grow a leaf"
      </button>
      <CutButton/>
      <button class="round" aria-label="Turn right" on.click={stage.turn(1)}>
        <Icon name={icons.rotate_ccw}/>
      </button>
    </div>
    <div class="report">
      <p id="news" class="news" role="status">{game.news}</p>
      if game.offers_take_back {
        <button class="take-back" on.click={game.take_back()}>
          <Icon name={icons.undo_2}/>"Take back the cut"
        </button>
      }
    </div>
  </section>
}

// What collectors would make of the cutting from the chosen bud.
view CutPreview() {
  <p id="cut-preview" class="preview">
    if game.garden.cutting_above(game.chosen) is some(cutting) {
      readiness = readiness_of(cutting, game.garden.day)
      met = game.garden.orders.open.filter(order => order.is_met_by(cutting.plant))
      "This cutting: "
      <strong>{readiness.label()}</strong>
      if readiness is :rooting(_) and not met.is_empty() {
        " · fits {if met.size == 1 { "order" } else { "orders" }} {list_numbers(met)}"
      }
    }
  </p>
}
