// A plant: one stem of nodes, with a growing tip on top.
import json { Json }
import ./cells { Bud, Contest, Ring }
import ./leaf { Leaf, sugar_eaten_by_leaf }

// A plant with this many leaves is as tall as it can get.
pub const max_leaves = 8
pub const leaf_cost = 300

// Each leaf stands this many cells further round the stem than the one below, which is 135 degrees.
pub const turn_between_leaves = 12

// A node's ring is always read so that its leaf and its bud are in the middle.
pub const first_leaf_cell = 8
pub const first_bud_cell = 12

// A joint of the stem, which has one leaf and one bud. A bud that's awake can't wake again.
pub data Node { stem: Ring, seed: u32, is_awake: Bool = false }
Node is Json

pub fn Node.leaf(self) -> Leaf {
  claim result.founders == @stem[8..24] and result.seed == @seed

  Leaf { founders: @stem[first_leaf_cell..first_leaf_cell + leaf.founder_count], seed: @seed }
}

pub fn Node.bud(self) -> Bud {
  claim result == @stem[12..20]

  @stem[first_bud_cell..first_bud_cell + cells.bud_size]
}

// All that chance has to say about one new leaf.
pub data Luck { contest: Contest, seed: u32 }

// The nodes run from the soil upward, and the tip is read with the next leaf's place in the middle.
pub type Plant { pub readonly nodes: List<Node>, pub readonly tip: Ring, pub readonly sugar: Int }
  claim 1 <= @nodes.size <= max_leaves
  claim 0 <= @sugar < leaf_cost

pub Plant is Json

// The budget as README.md gives it, for the claims here and in the garden. It shares no constant
// with the code, so that a slip there can't change both.
pub spec fn green_cells(plant: Plant) -> Int {
  plant.nodes.sum(node => cells.count_green(node.stem[8..24]))
}

pub spec fn savings_after(plant: Plant, days: Int) -> Int {
  plant.sugar + days * (4 * green_cells(plant) - 16 * plant.nodes.size)
}

// A plant grows while it has room for a leaf and is more than a quarter green.
pub spec fn is_growing(plant: Plant) -> Bool {
  plant.nodes.size < 8 and green_cells(plant) > 16 * plant.nodes.size / 4
}

// A plant whose tip has just made its top node.
pub fn Plant.new(take nodes: List<Node>) -> Plant {
  require 1 <= nodes.size <= max_leaves
  claim result.nodes == nodes and result.sugar == 0
  claim result.tip == cells.turned(nodes[nodes.size - 1].stem, 12)

  tip = cells.turned(nodes[nodes.size - 1].stem, turn_between_leaves)
  Plant { nodes, tip, sugar: 0 }
}

pub fn Plant.leaves(self) -> List<Leaf> {
  claim result.size == @nodes.size
  claim every index, node in @nodes {
    result[index].founders == node.stem[8..24] and result[index].seed == node.seed
  }

  @nodes.map(node => node.leaf())
}

pub fn Plant.sugar_made(self) -> Int {
  claim result == 4 * green_cells(self)

  @nodes.sum(node => node.leaf().sugar_made())
}

pub fn Plant.sugar_eaten(self) -> Int { @nodes.size * sugar_eaten_by_leaf }

// The sugar that's left over each day.
pub fn Plant.surplus(self) -> Int { @sugar_made() - @sugar_eaten() }

pub fn Plant.is_full(self) -> Bool { @nodes.size == max_leaves }

pub fn Plant.can_grow(self) -> Bool {
  claim result == is_growing(self)

  not @is_full() and @surplus() > 0
}

// How long the next leaf will take, or none if it will never come.
pub fn Plant.days_to_next_leaf(self) -> Int? {
  claim (result is none) == not is_growing(self)
  claim if result is some(days) {
    savings_after(self, days - 1) < 300 <= savings_after(self, days)
  }

  if not @can_grow() { return none }
  (leaf_cost - @sugar).ceil_div(@surplus())
}

// Saves a day's sugar, and returns the leaf that opens if that pays for one. A new leaf uses up all
// that was saved.
pub fn Plant.live_a_day(edit self, luck: Luck) -> Leaf? {
  spec count = old @nodes.size
  spec savings = savings_after(old self, 1)
  claim (result is not none) == (count < 8 and savings >= 300)
  claim if result is none { @nodes == old @nodes and @tip == old @tip }
  claim if result is none {
    @sugar == if is_growing(old self) { savings } else { old @sugar }
  }

  claim if result is some(opened) {
    @nodes.size == count + 1
      and opened == @nodes[count].leaf()
      and @sugar == 0
      and @nodes[count].stem == cells.compete(old @tip, luck.contest)
  }

  // The new bud is asleep, and the tip goes on from the new node, 135 degrees further round.
  claim if result is not none {
    not @nodes[count].is_awake
      and @nodes[count].seed == luck.seed
      and @tip == cells.turned(@nodes[count].stem, 12)
  }

  // Existing leaves keep their patterns.
  claim @nodes[..count] == old @nodes

  // No leaf is ever opened on white tissue alone, whatever was saved.
  claim if green_cells(old self) == 0 { result is none }

  // A wholly green tip stays green and makes green leaves, and likewise for white.
  claim every cell in @tip { (old @tip).has(cell) }
  claim if result is some(opened) {
    every cell in opened.founders { (old @tip).has(cell) }
  }

  if not @can_grow() { return none }
  saved = @sugar + @surplus()
  if saved < leaf_cost {
    @sugar = saved
    return none
  }

  node = Node { stem: cells.compete(@tip, luck.contest), seed: luck.seed }
  @sugar = 0
  @tip = cells.turned(node.stem, turn_between_leaves)
  @nodes.push(node)
  node.leaf()
}

pub fn Plant.has_sleeping_bud(self, index: Int) -> Bool {
  0 <= index < @nodes.size and not @nodes[index].is_awake
}

// Whether a cut above this bud would give no cutting, and so lose a color that the bud lacks.
pub fn Plant.would_lose_color(self, index: Int) -> Bool {
  index == @nodes.size - 1 and @tip.any(cell => not @nodes[index].bud().has(cell))
}

// Cuts the stem above a bud, which wakes and becomes the tip. What comes off is returned as a
// cutting, unless it's only the old tip, which has no node to root from.
pub fn Plant.cut_above(edit self, index: Int) -> Plant? {
  require @has_sleeping_bud(index)
  spec node = old @nodes[index]

  // The new tip has exactly the cell types at the bud's place on the stem, in the same order.
  claim @tip == cells.turned(cells.spread(node.stem[12..20]), 12)
  claim every cell: cells.Cell { @tip.has(cell) == node.stem[12..20].has(cell) }

  // Every leaf ends up on one piece or the other, just as it was.
  claim @nodes == old @nodes[..index] + [Node { ..node, is_awake: true }]
  claim (result is none) == (index == old @nodes.size - 1)
  claim if result is some(cutting) {
    cutting.nodes == old @nodes[index + 1..] and cutting.tip == old @tip
  }

  // Cutting makes no sugar.
  claim @sugar == old @sugar and if result is some(cutting) { cutting.sugar == 0 }

  top: List<Node> = @nodes[index + 1..]
  cutting: Plant? = if top.is_empty() { none } else { Plant { nodes: top, tip: @tip, sugar: 0 } }
  @tip = cells.turned(cells.spread(@nodes[index].bud()), turn_between_leaves)
  @nodes[index].is_awake = true
  @nodes.truncate(index + 1)
  cutting
}

// The reverse of a cut. The top bud goes back to sleep, and the cutting goes on above it.
pub fn Plant.rejoin(edit self, cutting: Plant) {
  require @nodes.size + cutting.nodes.size <= max_leaves

  @nodes[@nodes.size - 1].is_awake = false
  @nodes.extend(cutting.nodes)
  @tip = cutting.tip
}
