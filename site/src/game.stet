// The player's garden, which is saved in the browser, and what they can do to it.
import storage
import ./garden { Garden }
import ./leaf { Leaf }
import ./nursery

live saved = storage.slot("garden", Garden(nursery.first_plant()), on.outside_change: grow.stop())

pub live garden = @saved.value
pub live plant = @garden.bench.plant

// What has just happened, in a sentence.
pub var news = "Drag the plant to turn it and read its stripes."

// Lets days pass until the plant has paid for a leaf. If that's cut short, it keeps what it saved.
pub action grow() {
  skip if running

  days = @plant.days_to_next_leaf() else return
  @news = "{@garden.bench.name()} is saving up for a leaf…"
  while @plant.can_grow() {
    await sleep(min(180ms, 1300ms / days))
    luck = nursery.draw_luck(u32(Random.below(1 << 32)))
    if @saved.change(it => it.pass_day(luck)) is some(opened) {
      @news = announcement(opened)
      return
    }
  }
}

fn announcement(opened: Leaf) -> Text { "A new leaf: {opened.description()}." }
