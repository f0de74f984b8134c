// Plants, gardens and luck for the tests to share.
import json
import ./cells { Challenge }
import ./garden { Garden, with_day_and_shelf }
import ./plant { Luck, Node, Plant }
import ./specimen { Specimen }

pub const all_green = "################################"
pub const all_white = "................................"
pub const half_moon = "................################"
pub const splash = "....################............"
pub const marbled = "##..##..##..##..##..##..##..##.."

// These stems' leaves have 4 and 5 green cells.
pub const snowdrift = "....................############"
pub const sectoral = "...................#############"

// This stem's leaf has 11 green cells, and its bud is "#..#####".
pub const streaked = "########...##..#################"

// Each of these stems has both colors, but its bud has only one.
pub const green_bud = "........########################"
pub const white_bud = "........................########"

// A plant with a node for each sketch, from the soil upward.
pub fn plant_of(stems: [Str]) -> Plant {
  var nodes = List<Node>()
  for index, stem in stems {
    nodes.push(Node { stem: cells.from_sketch(stem), seed: u32(index) })
  }

  Plant(nodes)
}

// A cutting that was taken from Alba on day 1.
pub fn jarred(id: Size, stems: [Str]) -> Specimen {
  Specimen { id, plant: plant_of(stems), origin: :cut_from(0), since_day: 1, is_potted: false }
}

pub fn potted(id: Size, stems: [Str]) -> Specimen {
  Specimen { ..jarred(id, stems), is_potted: true }
}

pub const full_shelf = List.filled_by(16, index => potted(index + 1, [half_moon, half_moon]))

// With this luck, no cell loses its place.
pub fn calm() -> Luck {
  Luck { contest: List.filled(cells.ring_size, Challenge { offset: 1, resistance: 99 }), seed: 7 }
}

pub const two_halves = plant_of([half_moon, half_moon])
pub const three_halves = plant_of([half_moon, half_moon, half_moon])

pub const uncut = Garden(three_halves)

// A garden that still has the orders of day 1, with Alba on its bench. Unless she's given, she has
// two half-moons and no sugar, and saves 32 a day.
pub fn garden_of(day: Int, shelf: List<Specimen>, alba: Plant = two_halves) -> Garden {
  with_day_and_shelf(Garden(alba), day, shelf)
}

pub fn waited_until(day: Int, take garden: Garden) -> Garden {
  while garden.day < day { _ = garden.pass_day(calm()) }
  garden
}

// A garden as it was saved on day 200, before there were orders. Pip has been in its jar since
// day 100.
pub fn old_save() -> Text {
  founders = json.encode(plant_of([half_moon]).leaves()[0].founders)
  [
    `{"bench":{"id":0,"plant":`,
    json.encode(plant_of([streaked, all_green])),
    `,"origin":"nursery","since_day":1,"is_potted":true},"shelf":[{"id":1,"plant":`,
    json.encode(plant_of([half_moon, half_moon])),
    `,"origin":{"cut_from":0},"since_day":100,"is_potted":false}],`,
    `"album":{"entries":[{"first":{"founders":`,
    founders,
    `,"seed":5},"day":11,"count":4}],"streak":2,"best_streak":3},"day":200,"next_id":7}`,
  ].join("")
}
