// The plant on the bench, with its label and the buttons that act on it.
import icons { Icon }
import page
import ./game
import ./garden { Specimen }
import ./nursery
import ./orders { list_numbers }
import ./readiness { readiness_of }
import ./stage { Stage }
import ./tip_card { TipSlice }

fn history_of(specimen: Specimen) -> Text {
  match specimen.origin {
    :nursery => "From the nursery on day {specimen.since_day}"
    :bought => "Bought on day {specimen.since_day}"
    :cut_from(parent_id) => "Cut from {nursery.name_for(parent_id)} on day {specimen.since_day}"
  }
}

live cut_label = if not game.plant.has_sleeping_bud(game.chosen) {
  "Bud {game.chosen + 1} has woken"
} else if game.chosen == game.plant.nodes.size - 1 {
  "Pinch above bud {game.chosen + 1}"
} else {
  "Cut above bud {game.chosen + 1}"
}

fn is_on_screen() -> Bool {
  (width, height) = Window.size()
  bench = page.rect("#bench") else panic("the page always has a bench")
  bench.overlaps(page.Rect { x: 0.0, y: 0.0, width: F64(width), height: F64(height) })
}

// A key can ask for a cut while the bench is scrolled out of sight.
pub fn cut_or_reveal() {
  if is_on_screen() { game.cut() } else { Window.scroll_into_view("bench") }
}

pub view Bench() {
  <section id="bench" class="bench" aria-label="Bench">
    <Stage/>
    <hgroup>
      <h2>{game.garden.bench.name()}</h2>
      <p>{history_of(game.garden.bench)}</p>
    </hgroup>
    <button
      class="round photo"
      aria-label="Save a photo"
      data-tip="Save a photo"
      on.click={stage.take_photo()}
    >
      <Icon name={icons.camera}/>
    </button>
    <div class="lens"><TipSlice/></div>
    <button class="to-orders" on.click={Window.scroll_into_view("orders")}>"Orders"</button>
    <CutPreview/>
    <div class="tools">
      <button class="round" aria-label="Turn left" on.click={stage.turn(-1)}>
        <Icon name={icons.rotate_cw}/>
      </button>
      <button
        class="grow"
        aria-disabled={not game.plant.can_grow() or game.grow.running}
        on.click={game.grow()}
      >
        <Icon name={icons.sprout}/>"Grow a leaf"
      </button>
      <button
        class="cut"
        aria-describedby="cut-preview"
        aria-disabled={not game.plant.has_sleeping_bud(game.chosen)}
        on.click={cut_or_reveal()}
      >
        <Icon name={icons.scissors}/>{@cut_label}
      </button>
      <button class="round" aria-label="Turn right" on.click={stage.turn(1)}>
        <Icon name={icons.rotate_ccw}/>
      </button>
    </div>
    <div class="report">
      <p id="news" class="news" role="status">{game.news}</p>
      if game.offers_take_back {
        <button class="take-back" on.click={game.take_back()}>
          <Icon name={icons.undo_2}/>"Take back the cut"
        </button>
      }
    </div>
  </section>
}

// What collectors would make of the cutting from the chosen bud.
view CutPreview() {
  <p id="cut-preview" class="preview">
    if game.garden.cutting_above(game.chosen) is some(cutting) {
      readiness = readiness_of(cutting, game.garden.day)
      met = game.garden.orders.open.filter(order => order.is_met_by(cutting.plant))
      "This cutting: "
      <strong>{readiness.label()}</strong>
      if readiness is :rooting(_) and not met.is_empty() {
        " · fits {if met.size == 1 { "order" } else { "orders" }} {list_numbers(met)}"
      }
    }
  </p>
}
