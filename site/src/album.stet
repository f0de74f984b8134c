// The record of the leaves that have opened.
import json { Json }
import ./cells
import ./leaf { Leaf, Pattern }

// The first leaf that opened with some pattern, and how many have had that pattern in all.
pub data Entry { first: Leaf, day: Int, count: Int }
Entry is Json

// A streak is a run of new leaves that each had both colors.
pub type Album {
  pub readonly entries: List<Entry>,
  pub readonly streak: Int,
  pub readonly best_streak: Int,
}
  claim 0 <= @streak <= @best_streak

pub Album is Json

pub fn Album.new() -> Album { Album { entries: [], streak: 0, best_streak: 0 } }

pub fn Album.entry(self, pattern: Pattern) -> Entry? {
  @entries.first_where(entry => entry.first.pattern() == pattern)
}

pub fn Album.record(edit self, leaf: Leaf, day: Int) {
  claim @streak == if cells.is_mixed(leaf.founders) { old @streak + 1 } else { 0 }
  claim @best_streak == max(old @best_streak, @streak)

  @streak = if cells.is_mixed(leaf.founders) { @streak + 1 } else { 0 }
  @best_streak = max(@best_streak, @streak)
  pattern = leaf.pattern()
  if @entries.find_where(entry => entry.first.pattern() == pattern) is some(index) {
    @entries[index].count += 1
  } else {
    @entries.push(Entry { first: leaf, day, count: 1 })
  }
}
