// The two kinds of cell, and the ring that they make around a stem.
import json { Json }
import random

pub const ring_size = 32

// A bud sits on a quarter of the stem, and each of its cells divides into four to fill a new tip.
pub const bud_size = 8
const cells_per_founder = ring_size / bud_size

pub type Cell = green | white
Cell is Json

// The cells around a stem or a growing tip, from left to right. The last one touches the first.
pub type Ring = List<Cell> where it.size == ring_size
pub type Bud = List<Cell> where it.size == bud_size

pub fn count_green(cells: [Cell]) -> Int {
  claim result == cells.count_of(:green)
  claim (result == 0) == not cells.has(:green)

  cells.count(cell => cell == :green)
}

pub fn count_white(cells: [Cell]) -> Int {
  claim result == cells.size - cells.count_of(:green)

  cells.count(cell => cell == :white)
}

pub fn is_mixed(cells: [Cell]) -> Bool {
  claim result == (0 < cells.count_of(:green) < cells.size)

  cells.has(:green) and cells.has(:white)
}

// Reads cells from a sketch such as "##..", where a dot is a white cell.
pub fn from_sketch(sketch: Str) -> List<Cell> {
  sketch.bytes.map(mark => if mark == '.' { Cell.white } else { Cell.green })
}

// The cell at a place that may lie past either end of the ring.
pub fn cell_at(ring: Ring, place: Int) -> Cell { ring[place.floor_mod(ring_size)] }

// The same ring, read from `steps` cells further round.
pub fn turned(ring: Ring, steps: Int) -> Ring {
  require 0 <= steps < ring_size
  claim every place in 0..ring_size { result[place] == ring[(place + steps) % ring_size] }
  claim count_green(result) == count_green(ring)
  claim every cell: Cell { result.has(cell) == ring.has(cell) }

  ring[steps..] + ring[..steps]
}

// The tip that a bud grows into.
pub fn spread(bud: Bud) -> Ring {
  claim every place in 0..ring_size { result[place] == bud[place / 4] }
  claim every cell: Cell { result.has(cell) == bud.has(cell) }

  List.filled_by(ring_size, place => bud[place / cells_per_founder])
}

// One neighbor's attempt to push its daughter into a cell's place.
pub data Challenge { offset: Int where -2 <= it <= 2, resistance: Int where 0 <= it < 100 }

// There is a challenge for each place in the ring.
pub type Contest = List<Challenge> where it.size == ring_size

// How many challenges in a hundred a cell wins. Green cells feed themselves, so they divide faster.
table vigor(cell: Cell) -> Int {
  :green => 52
  :white => 28
}

fn wins(challenger: Cell, challenge: Challenge) -> Bool { challenge.resistance < vigor(challenger) }

// Green wins every challenge that white would, and some that it wouldn't.
claim every challenge: Challenge {
  if wins(:white, challenge) { wins(:green, challenge) }
}

claim any resistance in 0..100 { vigor(:white) <= resistance < vigor(:green) }

pub fn draw_contest(edit rng: random.Rng) -> Contest {
  // A challenger is a neighbor up to two places away, and never the cell itself.
  claim every challenge in result { 1 <= challenge.offset.abs() <= 2 }

  offsets = [-2, -1, 1, 2]
  List.filled_by(ring_size, _ => Challenge {
    offset: offsets[rng.below(offsets.size)],
    resistance: rng.below(100),
  })
}

// The tip after its cells have competed for one leaf's worth of growth.
pub fn compete(tip: Ring, contest: Contest) -> Ring {
  claim every place in 0..ring_size {
    result[place] == tip[place] or result[place] == cell_at(tip, place + contest[place].offset)
  }

  // Of the 100 resistances, a green challenger overcomes 52 and a white one 28.
  claim every place in 0..32 {
    challenger = tip[(place + contest[place].offset + 32) % 32]
    odds = if challenger == :green { 52 } else { 28 }
    result[place] == if contest[place].resistance < odds { challenger } else { tip[place] }
  }

  // No cell ever changes its kind, so a color that the tip has lost can't come back.
  claim every cell in result { tip.has(cell) }

  List.filled_by(ring_size, place => {
    challenger = cell_at(tip, place + contest[place].offset)
    if wins(challenger, contest[place]) { challenger } else { tip[place] }
  })
}
