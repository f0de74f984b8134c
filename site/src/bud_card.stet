// A close look at the chosen bud, and at the leaf that grew beside it.
import ./cells { Bud, bud_size, count_green, count_white }
import ./game
import ./portrait { Portrait }
import ./slice { Slice }
import ./stage

live node = game.plant.nodes[game.chosen]

fn prospects(bud: Bud) -> Str {
  if not bud.has(:white) { return "It would grow only green." }
  if not bud.has(:green) { return "It would grow only white, which makes no food." }
  "It straddles both colors, so its shoot would start with both."
}

pub view BudCard() {
  <section class="note bud" aria-label="Chosen bud">
    <header>
      <h2>"Bud {game.chosen + 1}"</h2>
      <p class="count">"{count_white(@node.bud())} white, {count_green(@node.bud())} green"</p>
    </header>
    <div class="picker" role="group" aria-label="Buds, from the soil up">
      for index, other in game.plant.nodes key index {
        <button
          class.awake={other.is_awake}
          aria-label="Bud {index + 1}"
          aria-pressed={index == game.chosen}
          on.click={stage.show_bud(index)}
        >
          "{index + 1}"
        </button>
      }
    </div>
    <div class="pair">
      <Slice
        ring={@node.stem}
        marked={bud_size}
        label="The cells of the stem at this bud"
        caption="stem"
      />
      <Portrait leaf={@node.leaf()}/>
    </div>
    <p class="prospects">
      if @node.is_awake {
        "This bud has woken, and a bud wakes only once."
      } else {
        "The bud sits on the gold arc. {prospects(@node.bud())}"
      }
    </p>
  </section>
}
