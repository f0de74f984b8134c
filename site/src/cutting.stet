// Cutting, pinching and taking back, and what the page says of them. For when a press counts as a
// cut, see pressing.stet.
import ./choice
import ./game
import ./garden { Cut, CutRefusal, NotAsSeen, cut_if_as_seen }
import ./growing
import ./news
import ./questions
import ./specimen { Specimen }

// It isn't saved, so a reload forgets it.
var last_cut: Cut? = none
pub live offers_take_back = @last_cut is some(made) and game.garden.offers_back(made)

pub fn cut_above(index: Int) {
  seen = copy game.garden.bench
  made = game.change(it => cut_if_as_seen(edit it, seen, index)) catch refusal {
    match refusal {
      NotAsSeen(reason) => news.tell(news.missed_move(reason, seen, game.garden.bench, "was cut"))
      CutRefusal.no_sleeping_bud => {}
      CutRefusal.shelf_is_full => news.tell(news.no_room)
      CutRefusal.would_lose_color => {
        // If the refusal brought word of another tab's move, that has cleared the choice.
        choice.move_to(index)
        ask_to_pinch(seen)
      }
    }

    return
  }

  @last_cut = made
  show_cut(index, made?.cutting)
}

action ask_to_pinch(seen: Specimen) {
  skip if running

  // Nothing is saved but the pinch itself, so a no leaves the garden as it was.
  claim never uses Storage.set except [pinch]

  if await questions.agrees_to_pinch(seen) { pinch(seen) }
}

// Another tab may have changed the plant, or moved it, while the player was being asked.
fn pinch(seen: Specimen) {
  game.change(it => it.pinch(seen)) catch refusal {
    news.tell(match refusal {
      NotAsSeen.has_left => "{seen.name()} is no longer on the bench, and wasn't pinched."
      NotAsSeen.has_changed => "{seen.name()} has changed in another tab, and wasn't pinched."
      CutRefusal(_) => panic("only a sleeping bud is asked about")
    })

    return
  }

  show_cut(seen.plant.nodes.size - 1, none)
}

fn show_cut(index: Int, taken: Specimen?) {
  growing.grow.stop()
  choice.move_to(index)
  news.tell(match taken {
    some(cutting) =>
      "Bud {index + 1} wakes as the new tip. The cutting, {cutting.name()}, is on your shelf."
    none => "The old tip is pinched out, and bud {index + 1} wakes in its place."
  })
}

pub fn take_back() {
  made = copy @last_cut else return
  (name, cutting) = (made.stump.name(), made.cutting.name())
  game.change(it => it.take_back(made)) catch refusal {
    reason = match refusal {
      :was_started_over => "The garden was started over in another tab"
      :was_cut_since => "There's been a later cut or pinch in another tab"
      :plant_has_left => "{name} is no longer on the bench"
      :plant_has_changed => "{name} has changed in another tab"
      :cutting_has_left => "{cutting} is no longer on the shelf"
      :cutting_has_grown => "{cutting} has grown a leaf of its own"
    }

    news.tell("{reason}, so the cut can't be taken back.")
    return
  }

  growing.grow.stop()
  choice.move_to(made.stump.plant.nodes.size - 1)
  news.tell("The cut is taken back, and {name} is whole again.")
}
