import test_tabs { css }
import ./garden { Garden }
import ./samples {
  all_green, all_white, calm, half_moon, jarred, plant_of, potted, sectoral, snowdrift, uncut,
}
import ./visits { open_with }

test "a cutting that was taken today gets the first label that fits" {
  (stems, label) = each<(List<Str>, Str)>(
    ([snowdrift, snowdrift], "Starving"),
    ([all_white], "Starving"),
    ([half_moon, all_green], "One-color tip"),
    ([all_green, all_white], "One-color tip"),
    ([all_green], "One-color tip"),
    ([half_moon], "One leaf"),
    ([snowdrift, sectoral], "Rooted in 28 days"),
  )

  expect readiness_of(jarred(1, stems), 1).label() == label
}

test "a nursery plant is not a cutting, whatever else is wrong with it" {
  alba = Garden(plant_of(each<List<Str>>([half_moon, half_moon], [all_white]))).bench
  expect readiness_of(alba, 100).label() == "Not a cutting"
}

test "a cutting in a jar counts down to its 28th day" {
  pip = jarred(1, [half_moon, half_moon])
  expect [17, 28, 29, 500].map(day => readiness_of(pip, day).label())
    == ["Rooted in 12 days", "Rooted in 1 day", "Ready", "Ready"]
}

test "a potted cutting is ready after 10 days, even if it's too tall to grow" {
  expect readiness_of(potted(1, List.filled(each(3, 8), half_moon)), 11) == :ready
}

test "each plant on the shelf shows its own label" with test_tabs {
  var garden = uncut
  _ = garden.cut_above(0)
  garden.adopt(plant_of([all_green, half_moon]))
  for _ in 0..2 { _ = garden.pass_day(calm()) }
  tab = open_with(garden)
  tab.click("Cut above bud 1")
  expect tab.texts(css(".shelf li"))
    == ["Milo ◐ One leaf", "Alba ◐ Not a cutting", "Pip ◐ Rooted in 26 days"]
}
