import ./samples { cell, drawn }

fn is_open(x: Int, y: Int, minute: Int) -> Bool {
  drawn(["..#", "..."], ["w!w www", "www !ww"]).is_open(x, y, minute)
}

test is_open {
  0, 0, 0   => true
  2, 0, 0   => false
  3, 0, 0   => false
  0, -1, 0  => false
  1, 0, 59  => false
  1, 0, 60  => true
  0, 1, 59  => true
  0, 1, 60  => false
  0, 0, -1  => false
  0, 0, 119 => true
  0, 0, 120 => false
}

test "a leg's time comes from the wind where and when it begins" {
  voyage = drawn(["..", ".."], ["wW ww", "ew ww"])
  expect voyage.leg_minutes(cell(0, 0), :east, 59) == 20
  expect voyage.leg_minutes(cell(0, 0), :east, 60) is none
  expect voyage.leg_minutes(cell(0, 0), :south_east, 0) == 29
  expect voyage.leg_minutes(cell(1, 0), :south, 0) == 10
}

test "the cells of a zone share its wind, and the last zone may be cut short" {
  by_cell = drawn(["..", ".."], ["wW e!"]).forecast
  by_zone = Forecast { ..by_cell, zone_cells: 3 }
  expect by_zone.wind_in_period(2, 2, 0) == by_cell.wind_in_period(0, 0, 0)
  expect by_zone.wind_in_period(3, 2, 0) == by_cell.wind_in_period(1, 0, 0)
  expect by_zone.wind_in_period(2, 3, 0) == by_cell.wind_in_period(0, 1, 0)
}
