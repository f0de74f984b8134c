// The growing tip, where the two kinds of cell compete.
import ./advice { advice_for }
import ./cells { count_green, count_white }
import ./game
import ./leaf { founder_count }
import ./slice { Slice }

pub view TipCard() {
  <section class="note tip" aria-label="Growing tip">
    <header>
      <h2>"Growing tip"</h2>
      <p class="count">
        "{count_white(game.plant.tip)} white, {count_green(game.plant.tip)} green"
      </p>
    </header>
    <div class="pair">
      <TipSlice/>
      <p class="advice">{advice_for(game.plant)}</p>
    </div>
    <p class="muted">"The next leaf starts on the gold arc."</p>
  </section>
}

pub view TipSlice() {
  <Slice ring={game.plant.tip} marked={founder_count} label="The cells of the tip" caption="tip"/>
}
