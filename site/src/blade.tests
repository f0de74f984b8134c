fn area_of(points: [Point]) -> F64 {
  var twice = 0.0
  for index, point in points {
    next = points[(index + 1) % points.size]
    twice += point.x * next.y - next.x * point.y
  }

  twice.abs() / 2.0
}

test "each founder gets about an eighth of its side, so a leaf looks as white as it is" {
  band = F64(each(0..8))
  share = area_of(sector(:right, band, band + 1.0)) / area_of(sector(:right, 0.0, last_band))
  expect 0.11 < share < 0.14
}

test "the founders are laid out from the midrib" {
  leaf = Leaf { founders: cells.from_sketch(".########.######"), seed: 0 }
  expect founder(leaf, :left, 7) == :white and founder(leaf, :left, 0) == :green
  expect founder(leaf, :right, 1) == :white and founder(leaf, :right, 6) == :green
}

test "the bands run from the point of the leaf to its lobes, each on its own side" {
  side = each(Side.left, Side.right)
  middles = List.filled_by(8, band => point_at(side, F64(band) + 0.5, 0.7))
  expect middles.all(point => point.x != 0.0 and (point.x < 0.0) == (side == :left))
  expect middles[0].y > 0.7 and middles[7].y < 0.0
  for band in 1..8 { expect middles[band].y < middles[band - 1].y }
}

// Where a fleck falls is random, so no claim covers it.
test "a lone white founder's flecks gather on its own band" {
  place = each(0..16)
  (side, home) = if place < 8 {
    (Side.left, 7.5 - F64(place))
  } else {
    (Side.right, F64(place) - 7.5)
  }

  founders = List.filled_by(16, other => if other == place { Cell.white } else { Cell.green })
  var strays = List<F64>()
  for seed in 0..40 {
    for fleck in flecks(Leaf { founders, seed: u32(seed) }, side) {
      if fleck.cell == :white { strays.push(fleck.shape.band - home) }
    }
  }

  expect (strays.sum() / F64(strays.size)).abs() < 0.1
  expect strays.count(stray => stray.abs() < 1.5) * 100 > strays.size * 85
}
