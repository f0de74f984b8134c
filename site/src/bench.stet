// The plant on the bench, with its label and the buttons that act on it.
import icons { Icon }
import ./cutting
import ./game
import ./growing
import ./news
import ./nursery
import ./orders { list_numbers }
import ./pressing
import ./readiness { readiness_of }
import ./specimen { Specimen }
import ./stage { Stage }
import ./tip_card { TipSlice }

fn history_of(specimen: Specimen) -> Text {
  match specimen.origin {
    :nursery => "From the nursery on day {specimen.since_day}"
    :bought => "Bought on day {specimen.since_day}"
    :cut_from(parent_id) => "Cut from {nursery.name_for(parent_id)} on day {specimen.since_day}"
  }
}

// For a button elsewhere whose move puts another plant on the bench. The second click of a double
// click would buy or adopt again, or swap the plants back. On a phone, the bench is out of sight.
pub fn move_once_and_show(click: PointerEvent, make_move: fn()) {
  if click.click_count > 1 { return }
  make_move()
  Window.scroll_into_view("bench")
}

pub view Bench() {
  <section id="bench" class="bench" aria-label="Bench">
    <Stage/>
    <hgroup>
      <h2>{game.garden.bench.name()}</h2>
      <p>{history_of(game.garden.bench)}</p>
    </hgroup>
    <button
      class="round photo"
      aria-label="Save a photo"
      data-tip="Save a photo"
      on.click={stage.take_photo()}
    >
      <Icon name={icons.camera}/>
    </button>
    <div class="lens"><TipSlice/></div>
    <button class="to-orders" on.click={Window.scroll_into_view("orders")}>"Orders"</button>
    <CutPreview/>
    <div class="tools">
      <button class="round" aria-label="Turn left" on.click={stage.turn(-1)}>
        <Icon name={icons.rotate_cw}/>
      </button>
      <button
        class="grow"
        aria-disabled={not game.plant.can_grow() or growing.grow.running}
        on.click={game.grow()}
      >
        <Icon name={icons.sprout}/>"Grow a leaf"
      </button>
      <button
        class="cut"
        aria-describedby="cut-preview"
        aria-disabled={not game.plant.has_sleeping_bud(game.chosen)}
        on.pointerdown={pressing.note_pointer(event)}
        on.keydown={pressing.note_key(event)}
        on.click={pressing.finish_click(event)}
      >
        <Icon name={icons.scissors}/>{pressing.aim.words}
      </button>
      <button class="round" aria-label="Turn right" on.click={stage.turn(1)}>
        <Icon name={icons.rotate_ccw}/>
      </button>
    </div>
    <div class="report">
      <p id="news" class="news" role="status">{news.text}</p>
      if cutting.offers_take_back {
        <button class="take-back" on.click={cutting.take_back()}>
          <Icon name={icons.undo_2}/>"Take back the cut"
        </button>
      }
    </div>
  </section>
}

// What collectors would make of the cutting from the chosen bud.
view CutPreview() {
  <p id="cut-preview" class="preview">
    if game.garden.cutting_above(game.chosen) is some(cutting) {
      readiness = readiness_of(cutting, game.garden.day)
      met = game.garden.orders.open.filter(order => order.is_met_by(cutting.plant))
      "This cutting: "
      <strong>{readiness.label()}</strong>
      if readiness is :rooting(_) and not met.is_empty() {
        " · fits {if met.size == 1 { "order" } else { "orders" }} {list_numbers(met)}"
      }
    }
  </p>
}
