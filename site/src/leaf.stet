// A leaf, what it earns, and the name of its pattern.
import json { Json }
import ./cells { Cell, count_green, count_white }

// A leaf is founded by half of the stem's cells, which are shared between its two sides.
pub const founder_count = 16
pub const founders_per_side = founder_count / 2

// Only green cells make sugar, but every cell eats it. Both amounts are for one day.
const made_by_green_cell = 4
const eaten_by_any_cell = 1

// The cells that a leaf grew from, from left to right. Its midrib is between the middle two.
pub type Founders = List<Cell> where it.size == founder_count

// The seed settles the details, such as where the blade splits and where its flecks fall.
pub data Leaf { founders: Founders, seed: u32 }
Leaf is Json

pub fn Leaf.sugar_made(self) -> Int { count_green(@founders) * made_by_green_cell }

pub const sugar_eaten_by_leaf = founder_count * eaten_by_any_cell

pub table Pattern | title: Str  | description: Str {
  green           | "All green" | "Not one white cell. It feeds the rest."
  splash          | "Splash"    | "A dash of white on a green leaf."
  sectoral        | "Sectoral"  | "Broad blocks of each color."
  marbled         | "Marbled"   | "Green and white in many fine bands."
  snowdrift       | "Snowdrift" | "White, with a last trace of green."
  ghost           | "Ghost"     | "Pure white. It eats, and never cooks."
  half_moon       | "Half-moon" | "Split exactly along the midrib."
}

Pattern is Json

pub fn Leaf.pattern(self) -> Pattern {
  claim (result == :green) == not @founders.has(:white)
  claim (result == :ghost) == not @founders.has(:green)

  // In a half-moon, every cell on the left differs from every cell on the right.
  claim (result == :half_moon) == every left in 0..8 {
    every right in 8..16 { @founders[left] != @founders[right] }
  }

  // Any other leaf is marbled if its color changes four times, and else is named for its white.
  spec borders = range_list(1, 16).count(place => @founders[place] != @founders[place - 1])
  spec white = @founders.count_of(:white)
  claim (result == :marbled) == (borders >= 4)
  claim (result == :splash) == (borders < 4 and 1 <= white <= 4)
  claim (result == :snowdrift) == (borders < 4 and 12 <= white <= 15)

  if not @founders.has(:white) { return :green }
  if not @founders.has(:green) { return :ghost }
  if is_half_moon(@founders) { return :half_moon }
  if count_borders(@founders) >= 4 { return :marbled }
  if count_white(@founders) <= 4 { return :splash }
  if count_green(@founders) <= 4 { return :snowdrift }
  :sectoral
}

pub fn Leaf.description(self) -> Text {
  "{@pattern().title.lower_ascii()}, with {count_white(@founders)} of its {founder_count} cells white"
}

fn is_half_moon(founders: Founders) -> Bool {
  left_color = founders[0]
  founders[..founders_per_side].all(cell => cell == left_color)
    and founders[founders_per_side..].all(cell => cell != left_color)
}

fn count_borders(founders: Founders) -> Int {
  var borders = 0
  for place in 1..founder_count {
    if founders[place] != founders[place - 1] { borders += 1 }
  }

  borders
}
