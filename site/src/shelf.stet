// The shelf of cuttings, and of plants that are waiting for their turn on the bench.
import icons { Icon }
import ./bench
import ./game
import ./garden { shelf_size }
import ./readiness { readiness_of }
import ./specimen { Specimen }
import ./thumbnail { Thumbnail }
import ./trading

pub view Shelf() {
  <section class="shelf" aria-label="Shelf">
    <header>
      <h2>"Shelf"</h2>
      <p>"{game.garden.shelf.size} of {shelf_size}"</p>
    </header>
    <div class="planks" tabindex="-1">
      if game.garden.shelf.is_empty() {
        <p class="hint">"Cuttings go here, in jars of water. Tap one to grow it on the bench."</p>
      }
      <ul>
        // The places are the keys, so that the focus stays where it is when two plants swap.
        for index, specimen in game.garden.shelf key index { <Place specimen={specimen}/> }
      </ul>
    </div>
    <button class="adopt" on.click={bench.move_once_and_show(event, trading.adopt)}>
      <Icon name={icons.store}/>"Get a nursery plant"
    </button>
  </section>
}

view Place(specimen: Specimen) {
  live has_half_moon = specimen.plant.leaves().any(leaf => leaf.pattern() == :half_moon)
  live readiness = readiness_of(specimen, game.garden.day)

  <li>
    <button
      class="plain fetch"
      aria-label="Put {specimen.name()} on the bench"
      data-tip={if @has_half_moon { some("It has a half-moon leaf") } else { none }}
      on.click={bench.move_once_and_show(event, () => trading.bring_to_bench(specimen.id))}
    >
      <Thumbnail specimen={specimen} day={game.garden.day}/>
      <span class="name">
        {specimen.name()}
        if @has_half_moon { <span class="moon">" ◐"</span> }
      </span>
    </button>
    <p class="readiness" class.ready={@readiness == :ready}>{@readiness.label()}</p>
    <button
      class="give"
      aria-label="Give {specimen.name()} away"
      on.click={trading.ask_to_give_away(specimen)}
    >
      <Icon name={icons.x}/>
    </button>
  </li>
}
