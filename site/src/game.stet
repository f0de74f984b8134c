// The player's garden, which is saved in the browser, and what they can do to it.
import storage
import ./garden { Garden }
import ./nursery

live saved = storage.slot("garden", Garden(nursery.first_plant()))

pub live garden = @saved.value
pub live plant = @garden.bench.plant
