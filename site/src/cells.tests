const halves: Ring = from_sketch("................################")

fn uniform(offset: Int, resistance: Int) -> Contest {
  List.filled(ring_size, Challenge { offset, resistance })
}

expect spread(from_sketch("#..###.#")) == from_sketch("####........############....####")
expect turned(halves, 12) == from_sketch("....################............")

test "an easy challenge is won by either color, and across the ring's join" {
  expect compete(halves, uniform(-2, 0)) == from_sketch("##................##############")
}

test "a harder challenge is won only by green, and the hardest by neither" {
  expect compete(halves, uniform(1, 40)) == from_sketch("...............#################")
  expect compete(halves, uniform(1, 99)) == halves
}

test "left alone, green takes over most tips, but white gains ground now and then" {
  var rng = random.new(1), reverted = 0, white_gains = 0
  for _ in 0..200 {
    var tip = compete(halves, draw_contest(edit rng))
    if count_white(tip) > 16 { white_gains += 1 }
    for _ in 0..40 { tip = compete(tip, draw_contest(edit rng)) }
    if not tip.has(:white) { reverted += 1 }
  }

  expect reverted > 160
  expect 15 < white_gains < 60
}
