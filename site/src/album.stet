// The record of the leaves that have opened.
import json { Json }
import ./cells
import ./leaf { Leaf, Pattern }

// The first leaf that opened with some pattern, and how many have had that pattern in all.
pub data Entry { first: Leaf, day: Int, count: Int }
Entry is Json

// A streak is a run of new leaves that each had both colors.
pub type Album {
  pub readonly entries: List<Entry>,
  pub readonly streak: Int,
  pub readonly best_streak: Int,
}
  claim 0 <= @streak <= @best_streak

pub Album is Json

pub fn Album.new() -> Album { Album { entries: [], streak: 0, best_streak: 0 } }

pub fn Album.entry(self, pattern: Pattern) -> Entry? {
  claim (result is none) == every entry in @entries { entry.first.pattern() != pattern }
  claim if result is some(entry) { @entries.has(entry) and entry.first.pattern() == pattern }

  @entries.first_where(entry => entry.first.pattern() == pattern)
}

// A leaf with both colors adds to the streak, and any other ends it.
pub spec fn streak_follows(before: Album, after: Album, leaf: Leaf) -> Bool {
  has_both = leaf.founders.has(:green) and leaf.founders.has(:white)
  after.streak == (if has_both { before.streak + 1 } else { 0 })
    and after.best_streak == max(before.best_streak, after.streak)
}

// A leaf is counted once, under its own pattern, and is kept only if it's the first of them.
pub spec fn is_counted(before: Album, after: Album, leaf: Leaf, day: Int) -> Bool {
  others_stay = every other: Pattern {
    other == leaf.pattern() or after.entry(other) == before.entry(other)
  }

  now = after.entry(leaf.pattern()) else return false
  others_stay and match before.entry(leaf.pattern()) {
    some(was) => (now.first, now.day, now.count) == (was.first, was.day, was.count + 1)
      and after.entries.size == before.entries.size
    none => (now.first, now.day, now.count) == (leaf, day, 1)
      and after.entries.size == before.entries.size + 1
  }
}

// What a player has earned is never taken back.
pub spec fn loses_nothing(before: Album, after: Album) -> Bool {
  after.best_streak >= before.best_streak
    and after.entries.size >= before.entries.size
    and every index, was in before.entries {
      now = after.entries[index]
      now.first == was.first and now.day == was.day and now.count >= was.count
    }
}

pub fn Album.record(edit self, leaf: Leaf, day: Int) {
  claim streak_follows(old self, self, leaf)
  claim is_counted(old self, self, leaf, day)
  claim loses_nothing(old self, self)

  @streak = if cells.is_mixed(leaf.founders) { @streak + 1 } else { 0 }
  @best_streak = max(@best_streak, @streak)
  pattern = leaf.pattern()
  if @entries.find_where(entry => entry.first.pattern() == pattern) is some(index) {
    @entries[index].count += 1
  } else {
    @entries.push(Entry { first: leaf, day, count: 1 })
  }
}
