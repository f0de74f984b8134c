import test_tabs { BrowserTab, css }
import ./blade { Side }
import ./cells { Cell, from_sketch }
import ./garden { Garden }
import ./samples { plant_of }
import ./visits { open_with, tissue }

with test_tabs

// The color that most of a band has in the chosen leaf's portrait. Holes and edges don't count.
fn band_color(tab: BrowserTab, size: F64, side: Side, band: Int) -> Cell? {
  scale = size * (1.0 - 2.0 * margin) / paint_leaf.blade_span
  top = size * margin - paint_leaf.blade_top * scale
  var seen = List<Cell>()
  for across in [0.3, 0.5, 0.7] {
    for reach in [0.35, 0.5, 0.65, 0.8, 0.9] {
      point = blade.point_at(side, F64(band) + across, reach)
      color =
        tab.color_at(css(".bud .portrait"), size / 2.0 + point.x * scale, top + point.y * scale)
      if tissue(color) is some(cell) { seen.push(cell) }
    }
  }

  Cell.all.first_where(cell => seen.count(other => other == cell) * 2 > seen.size)
}

// No two places have the same colors in all of these, so no founder can stand in for another.
test "a leaf's founders can be read back from its picture" {
  set_time_limit(2m)
  sketch = each("####........####", "##..##..##..##..", "#.#.#.#.#.#.#.#.", "####....####....")
  tab = open_with(Garden(plant_of(["########{sketch}########"])))
  size = tab.bounding_box(css(".bud .portrait")).width
  left = List.filled_by(8, place => band_color(tab, size, :left, 7 - place))
  right = List.filled_by(8, band => band_color(tab, size, :right, band))
  expect left + right == from_sketch(sketch).map(cell => some(cell))
}
