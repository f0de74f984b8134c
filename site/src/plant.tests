import ./cells { from_sketch }
import ./samples { all_green, all_white, calm, half_moon, plant_of, streaked }

// It's for other files' tests, which can't write a plant's fields.
pub fn with_sugar(plant: Plant, sugar: Int) -> Plant { Plant { ..plant, sugar } }

test "a leaf opens on the day that it's paid for, a little further round the stem" {
  var plant = plant_of([streaked, half_moon])

  // 19 green cells make 76 a day, and 32 cells eat 32 of it.
  expect plant.surplus() == 44 and plant.days_to_next_leaf() == 7
  for _ in 0..6 { expect plant.live_a_day(calm()) is none }
  expect plant.sugar == 264
  expect plant.live_a_day(calm())?.founders == from_sketch("############....")
  expect plant.nodes.size == 3 and plant.sugar == 0
}

test "a plant that only breaks even never grows" {
  var plant = plant_of([all_green, all_white, all_white, all_white])
  expect plant.surplus() == 0 and plant.days_to_next_leaf() is none
  expect plant.live_a_day(calm()) is none
}

test "cutting off the white leaves lets a starving plant grow again" {
  var plant = plant_of([half_moon, all_white, all_white])
  expect not plant.can_grow()
  cutting = plant.cut_above(0) else panic("two nodes came off")
  expect plant.days_to_next_leaf() == 19
  expect not cutting.can_grow()
}

test "a plant stops at eight leaves" {
  var plant = plant_of([all_green])
  for _ in 0..100 { _ = plant.live_a_day(calm()) }
  expect plant.nodes.size == 8 and plant.days_to_next_leaf() is none
}

test "a bud brings back the white that the tip had lost" {
  var plant = plant_of([streaked, all_green, all_green])
  cutting = plant.cut_above(0) else panic("two nodes came off")
  expect plant.tip == from_sketch("########################........")
  expect cutting.tip == from_sketch(all_green) and cutting.nodes.size == 2
  expect not plant.has_sleeping_bud(0)
}

test "a cut above the top bud only pinches out the tip" {
  var plant = plant_of([all_green, half_moon])
  expect plant.cut_above(1) is none
  expect plant.nodes.size == 2 and plant.tip == from_sketch("....################............")
}
