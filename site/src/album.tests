test "the album keeps the first leaf of each pattern, and counts the rest" {
  var album = Album()
  sketches = [
    "..##############", "#######...######", "........########", "################",
    "###.############",
  ]
  for day, sketch in sketches {
    album.record(Leaf { founders: cells.from_sketch(sketch), seed: 0 }, day)
  }

  splash = album.entry(:splash) else panic("three splashes opened")
  expect splash.count == 3 and splash.day == 0
  expect splash.first.founders == cells.from_sketch(sketches[0])
  expect album.entry(:half_moon)?.day == 2
  expect album.entry(:ghost) is none
  expect album.streak == 1 and album.best_streak == 3
}
