const halves: Ring = from_sketch("................################")

fn uniform(offset: Int, resistance: Int) -> Contest {
  List.filled(ring_size, Challenge { offset, resistance })
}

expect spread(from_sketch("#..###.#")) == from_sketch("####........############....####")
expect turned(halves, 12) == from_sketch("....################............")

test "an easy challenge is won by either color, and across the ring's join" {
  expect compete(halves, uniform(-2, 0)) == from_sketch("##................##############")
}

test "a harder challenge is won only by green, and the hardest by neither" {
  expect compete(halves, uniform(1, 40)) == from_sketch("...............#################")
  expect compete(halves, uniform(1, 99)) == halves
}

test "green wins 52 challenges in 100, and white 28" {
  // Across the two borders, green challenges the cell at 15, and white the one at 31.
  outcomes = List.filled_by(100, resistance => compete(halves, uniform(1, resistance)))
  expect outcomes.count(tip => tip[15] == :green) == 52
  expect outcomes.count(tip => tip[31] == :white) == 28
}

// The odds above are the real ones only if the draw is fair. Each margin is over four standard
// deviations.
test "the four neighbors and the 100 resistances are drawn about equally often" {
  var rng = random.new(1), drawn = List<Challenge>()
  for _ in 0..5000 { drawn.append(draw_contest(edit rng)) }
  for offset in [-2, -1, 1, 2] {
    expect 39_200 < drawn.count(challenge => challenge.offset == offset) < 40_800
  }

  var tally = List.filled(100, 0)
  for challenge in drawn { tally[challenge.resistance] += 1 }
  expect tally.all(count => 1430 < count < 1770)
}

test "left alone, green takes over most tips, but white gains ground now and then" {
  var rng = random.new(1), reverted = 0, white_gains = 0
  for _ in 0..200 {
    var tip = compete(halves, draw_contest(edit rng))
    if count_white(tip) > 16 { white_gains += 1 }
    for _ in 0..40 { tip = compete(tip, draw_contest(edit rng)) }
    if not tip.has(:white) { reverted += 1 }
  }

  expect reverted > 160
  expect 15 < white_gains < 60
}
