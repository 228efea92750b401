test "a seed decides the sea" {
  expect voyage(8, 6, 1) == voyage(8, 6, 1)
  expect voyage(8, 6, 1).forecast != voyage(8, 6, 2).forecast
}

test "the smallest charts are valid voyages" {
  made_up = voyage(each(1, 2, 3), each(1, 3), -1)
  expect made_up.chart.is_water(made_up.goal.x, made_up.goal.y)
}

test "a sea has some land and some forbidden weather, but mostly neither" {
  Voyage { ship, chart, forecast, .. } = voyage(16, 12, each(1, 2))
  water = List.filled_by(16 * 12, index => chart.is_water(index % 16, index / 16))
  expect 0 < water.count(is_water => not is_water) < water.size / 3
  expect 0 < forecast.winds.list().count(wind => ship.forbids(wind)) < forecast.winds.count() / 3
}
