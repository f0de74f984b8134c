// The passing of days, while the plant on the bench saves up for a leaf.
import storage
import widgets/toasts
import ./advice { advice_for }
import ./album { Album }
import ./choice
import ./garden { Garden, pass_day_if_as_seen }
import ./leaf { Leaf }
import ./news
import ./nursery
import ./orders { Order, lapse_notice }

// Lets days pass until the plant has paid for a leaf. If that's cut short, it keeps what it saved.
pub action grow(saved: storage.slot<Garden>) {
  skip if running

  days = saved.value.bench.plant.days_to_next_leaf() else return say_why_not(saved)
  news.tell("{saved.value.bench.name()} is saving up for a leaf…")
  (streak_before, picks_before) = (copy saved.value.album.streak, copy choice.picks)
  var lapsed = List<Order>()
  while saved.value.bench.plant.can_grow() {
    seen = copy saved.value.bench
    await sleep(min(180ms, 1300ms / days))
    luck = nursery.draw_luck(nursery.draw_seed())
    (new_leaf, lapsed_today) = saved.change(
      it => pass_day_if_as_seen(edit it, seen, luck)
    ) catch reason {
      news.tell(news.missed_move(reason, seen, saved.value.bench, "grew"))
      return
    }

    // The leaf may never come, so a lapse is told of at once as well.
    if not lapsed_today.is_empty() { toasts.show(lapse_notice(lapsed_today)) }
    lapsed += lapsed_today
    if new_leaf is some(opened) {
      announce(opened, saved.value.album, streak_before, lapsed)

      // Someone who picked a bud while the leaf was on its way may be about to cut, so that stands.
      if choice.picks == picks_before { choice.move_to(saved.value.bench.plant.nodes.size - 1) }
      return
    }
  }
}

// A plant that can't grow makes no move, and it's a move that tells a tab what it has missed. So
// this reads the save itself, rather than give advice on a plant that may have left the bench.
fn say_why_not(saved: storage.slot<Garden>) {
  seen = copy saved.value.bench
  saved.read_again()
  saved.value.check_on_bench(seen) catch reason {
    news.tell(news.missed_move(reason, seen, saved.value.bench, "grew"))
    return
  }

  news.tell(advice_for(seen.plant))
}

fn announce(opened: Leaf, album: Album, streak_before: Int, lapsed: [Order]) {
  var report = "A new leaf: {opened.description()}."
  if streak_before > 1 and album.streak == 0 { report += " That ends a streak of {streak_before}." }
  if not lapsed.is_empty() { report += " {lapse_notice(lapsed)}" }
  news.tell(report)

  pattern = opened.pattern()
  if pattern == :half_moon {
    toasts.show("A perfect half-moon!", kind: :success)
  } else if album.entry(pattern)?.count == 1 {
    toasts.show("New in your album: {pattern.title}", duration: 3s)
  }
}
