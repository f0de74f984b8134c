// Where plants and their names come from.
import random
import ./cells { Ring, from_sketch }
import ./plant { Luck, Node, Plant }

// These are drawn by hand so that green is visibly gaining, and the lower buds are worth a look.
const first_stems: List<Ring> = [
  from_sketch("########.##..#.....#..##########"),
  from_sketch("#....#..#################..##..#"),
  from_sketch("##############.###......#.######"),
  from_sketch("#######....#.###################"),
]

// The plant that everyone starts with.
pub fn first_plant() -> Plant {
  var nodes = List<Node>()
  for index, stem in first_stems { nodes.push(Node { stem, seed: u32(index + 11) }) }
  Plant(nodes)
}

pub fn draw_luck(seed: u32) -> Luck {
  var rng = random.new(seed)
  Luck { contest: cells.draw_contest(edit rng), seed }
}

// A young plant for someone whose white has run out. Its first leaf is green enough to feed it, and
// its first bud has both colors.
pub fn young_plant(seed: u32) -> Plant {
  first = Node { stem: from_sketch("....#.########.##...############"), seed }
  luck = draw_luck(seed +% 1)
  stem = cells.compete(cells.turned(first.stem, plant.turn_between_leaves), luck.contest)
  Plant([first, Node { stem, seed: luck.seed }])
}

const names: List<Text> = [
  "Alba", "Pip", "Luna", "Milo", "Pearl", "Otis", "Bianca", "Moss", "Opal", "Finn", "Ivory",
  "Basil", "Neva", "Jade", "Gwen", "Olive", "Frost", "Hazel", "Dove", "Sage", "Clover", "Lumi",
  "Fern", "Birch",
]

// Once the names have all been used, they come round again as "Alba 2" and so on.
pub fn name_for(id: Size) -> Text {
  name = names[id % names.size]
  if id < names.size { name } else { "{name} {id / names.size + 1}" }
}
