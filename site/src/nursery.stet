// Where plants and their names come from.
import random
import ./cells { Ring, from_sketch }
import ./plant { Luck, Node, Plant, is_growing }

pub fn draw_seed() -> u32 { u32(Random.below(1 << 32)) }

pub fn draw_luck(seed: u32) -> Luck {
  claim every challenge in result.contest { 1 <= challenge.offset.abs() <= 2 }

  var rng = random.new(seed)
  Luck { contest: cells.draw_contest(edit rng), seed }
}

// The lowest leaf is green enough to feed any one leaf above it, and its bud has both colors.
const stock: Ring = from_sketch("..#.....#######.#...######.###..")

fn raise(seed: u32, leaf_count: Int) -> Plant {
  var nodes: List<Node> = [Node { stem: stock, seed }]
  for index in 1..leaf_count {
    luck = draw_luck(seed +% u32(index))
    tip = cells.turned(nodes[index - 1].stem, plant.turn_between_leaves)
    nodes.push(Node { stem: cells.compete(tip, luck.contest), seed: luck.seed })
  }

  Plant(nodes)
}

// The plant that everyone starts with. Its seed was picked for its looks.
pub fn first_plant() -> Plant { raise(230, 4) }

// A plant for someone whose white has run out.
pub fn young_plant(seed: u32) -> Plant {
  claim is_growing(result)

  // Its lowest bud is asleep and has both colors, and that bud's leaf could feed a shoot by itself.
  spec lowest = result.nodes[0]
  claim not lowest.is_awake and lowest.stem[12..20].has(:green) and lowest.stem[12..20].has(:white)
  claim cells.count_green(lowest.stem[8..24]) > 4

  raise(seed, 2)
}

const half_moon_stem: Ring = from_sketch("................################")
const splash_stem: Ring = from_sketch("....################............")

// What rosettes buy. Its broad stripes make the rare leaves likelier.
pub fn prize_plant(seed: u32) -> Plant {
  Plant([Node { stem: half_moon_stem, seed }, Node { stem: splash_stem, seed: seed +% 1 }])
}

const names: List<Text> = [
  "Alba", "Pip", "Luna", "Milo", "Pearl", "Otis", "Bianca", "Moss", "Opal", "Finn", "Ivory",
  "Basil", "Neva", "Jade", "Gwen", "Olive", "Frost", "Hazel", "Dove", "Sage", "Clover", "Lumi",
  "Fern", "Birch",
]

// Once the names have all been used, they come round again as "Alba 2" and so on.
pub fn name_for(id: Size) -> Text {
  name = names[id % names.size]
  if id < names.size { name } else { "{name} {id / names.size + 1}" }
}
