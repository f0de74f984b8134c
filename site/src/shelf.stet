// The shelf of cuttings, and of plants that are waiting for their turn on the bench.
import icons { Icon }
import ./game
import ./garden { shelf_size }
import ./readiness { readiness_of }
import ./specimen { Specimen }
import ./thumbnail { Thumbnail }
import ./trading

// The second click of a double click would only swap the two plants back. On a phone, the bench
// has been scrolled out of sight by now.
fn fetch(event: PointerEvent, id: Int) {
  if event.click_count > 1 { return }
  trading.bring_to_bench(id)
  Window.scroll_into_view("bench")
}

fn adopt(event: PointerEvent) {
  if event.click_count > 1 { return }
  trading.adopt()
  Window.scroll_into_view("bench")
}

pub view Shelf() {
  <section class="shelf" aria-label="Shelf">
    <header>
      <h2>"Shelf"</h2>
      <p>"{game.garden.shelf.size} of {shelf_size}"</p>
    </header>
    <div class="planks" tabindex="-1">
      if game.garden.shelf.is_empty() {
        <p class="hint">"Cuttings go here, in jars of water. Tap one to grow it on the bench."</p>
      }
      <ul>
        // The places are the keys, so that the focus stays where it is when two plants swap.
        for index, specimen in game.garden.shelf key index { <Place specimen={specimen}/> }
      </ul>
    </div>
    <button class="adopt" on.click={adopt(event)}>
      <Icon name={icons.store}/>"Get a nursery plant"
    </button>
  </section>
}

view Place(specimen: Specimen) {
  live has_half_moon = specimen.plant.leaves().any(leaf => leaf.pattern() == :half_moon)
  live readiness = readiness_of(specimen, game.garden.day)

  <li>
    <button
      class="plain fetch"
      aria-label="Put {specimen.name()} on the bench"
      data-tip={if @has_half_moon { some("It has a half-moon leaf") } else { none }}
      on.click={fetch(event, specimen.id)}
    >
      <Thumbnail specimen={specimen} day={game.garden.day}/>
      <span class="name">
        {specimen.name()}
        if @has_half_moon { <span class="moon">" ◐"</span> }
      </span>
    </button>
    <p class="readiness" class.ready={@readiness == :ready}>{@readiness.label()}</p>
    <button
      class="give"
      aria-label="Give {specimen.name()} away"
      on.click={trading.ask_to_give_away(specimen)}
    >
      <Icon name={icons.x}/>
    </button>
  </li>
}
