// The plant's budget.
import ./game
import ./plant { Plant, leaf_cost }

fn forecast(plant: Plant) -> Text {
  if plant.days_to_next_leaf() is some(days) {
    return "Next leaf in {days.with_noun("day", "days")}"
  }

  if plant.is_full() { "Fully grown" } else { "Can't pay for a leaf" }
}

pub view SugarCard() {
  <section class="note sugar" aria-label="Sugar">
    <header>
      <h2>"Sugar"</h2>
      <p class="forecast" class.danger={game.plant.surplus() <= 0}>{forecast(game.plant)}</p>
    </header>
    <progress
      aria-label="Sugar saved for the next leaf"
      max={leaf_cost}
      value={game.plant.sugar}
    ></progress>
    <dl>
      <div><dt>"Green makes"</dt><dd>"{game.plant.sugar_made()} a day"</dd></div>
      <div><dt>"Leaves eat"</dt><dd>"{game.plant.sugar_eaten()} a day"</dd></div>
      <div><dt>"Saved"</dt><dd>"{game.plant.sugar} of {leaf_cost}"</dd></div>
    </dl>
  </section>
}
