fn area_of(points: [Point]) -> F64 {
  var twice = 0.0
  for index, point in points {
    next = points[(index + 1) % points.size]
    twice += point.x * next.y - next.x * point.y
  }

  twice.abs() / 2.0
}

test "each founder gets about an eighth of its side, so a leaf looks as white as it is" {
  band = F64(each(0..8))
  share = area_of(sector(:right, band, band + 1.0)) / area_of(sector(:right, 0.0, last_band))
  expect 0.11 < share < 0.14
}

test "the founders are laid out from the midrib" {
  leaf = Leaf { founders: cells.from_sketch(".########.######"), seed: 0 }
  expect founder(leaf, :left, 7) == :white and founder(leaf, :left, 0) == :green
  expect founder(leaf, :right, 1) == :white and founder(leaf, :right, 6) == :green
}
