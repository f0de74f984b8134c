// The player's garden, which is saved in the browser and shared by its tabs.
import storage
import ./choice
import ./garden { Garden, started_over }
import ./growing
import ./news
import ./nursery

const unreadable = "Your saved garden couldn't be read, so this is a new one."

// The id of the garden that stands in while none is saved. It's drawn by lot, since a save that was
// cleared leaves no id to count on from.
var spare_id = Int(nursery.draw_seed())

// A garden that has been saved may have taken the spare id with it. If the save is then cleared,
// the next garden needs another, or a cut from the old one could be taken back in it.
task replace_used_id {
  run while @saved.found is not none

  @spare_id = Int(nursery.draw_seed())
}

live saved = storage.slot(
  "garden",
  Garden(nursery.first_plant(), id: @spare_id),
  on.outside_change: look_afresh("Your plants were tended in another tab."),
)

pub live garden = @saved.value
pub live plant = @garden.bench.plant
pub live chosen = choice.bud_on(@plant)

live welcome = if @plant.can_grow() {
  "Grow a leaf, or drag the plant to read its stripes. Tap a bud to choose it."
} else {
  "Drag the plant to read its stripes. Tap a bud to choose it."
}

task greet {
  news.tell(if @saved.is_unreadable { unreadable } else { @welcome })
}

// Makes a move on the newest save. If this tab hadn't heard of that one, it looks afresh first.
pub fn change<R: Owned, E>(move: pure fn(edit Garden) -> R fails E) -> R fails E {
  @saved.change(move)
}

// The growing is handed the save, so that it needn't import this file, which has to stop it.
pub fn grow() { growing.grow(@saved) }

// Whatever was under way belonged to the plant that was on the bench before.
pub fn look_afresh(message: Str) {
  growing.grow.stop()
  choice.forget()
  news.tell(message)
}

pub fn start_over() {
  @saved.change(it => it = started_over(it))
  look_afresh(@welcome)
}
