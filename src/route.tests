import ./samples { cell, drawn, packed }

fn leg(x: Int, y: Int, heading: Heading, departure: Minute, arrival: Minute) -> Leg {
  Leg { from: cell(x, y), to: cell(x + heading.dx, y + heading.dy), heading, departure, arrival }
}

// The verdict has to be the same when the winds are packed.
fn passes(rows: [Str], periods: [Str], legs: [Leg]) -> Bool {
  listed = drawn(rows, periods)
  route = Route.checked(listed, legs)
  expect Route.checked(Voyage { ..listed, forecast: packed(listed.forecast, listed.ship) }, legs)
    == route
  route is not none
}

test "a route with a wait passes, and arrives when its last leg does" {
  legs = [leg(0, 0, :east, 0, 20), leg(1, 0, :east, 60, 70)]
  expect Route.checked(drawn(["..."], ["ww!", "WWW"]), legs)?.arrival() == 70
}

test "a ship that starts at its goal needs no legs, but does need allowed weather" {
  expect Route.checked(drawn(["."], ["w"]), [])?.arrival() == 0
  expect not passes(["."], ["!", "w"], [])
}

test "the legs have to join up, from the start to the goal" {
  expect not passes(["..."], ["www"], [leg(0, 0, :east, 0, 20)])
  expect not passes(["..."], ["www"], [leg(1, 0, :east, 0, 20)])
  expect not passes(["..."], ["www"], [leg(0, 0, :east, 0, 20), leg(1, 0, :east, 19, 39)])
  expect not passes(["..."], ["www"], [Leg { ..leg(0, 0, :east, 0, 20), to: cell(2, 0) }])
}

test "a leg has to take the ship's time" {
  expect not passes([".."], ["ww"], [leg(0, 0, :east, 0, each(0, 19, 21))])
  expect not passes([".."], ["ew"], [leg(0, 0, :east, 0, 20)])
}

test "a leg has to end before a gale or the forecast's end reaches either of its cells" {
  periods: List<Text> = each(["ww", "w!"], ["ww", "!w"], ["ww"])
  expect passes([".."], periods.map(period => period[..]), [leg(0, 0, :east, 39, 59)])
  expect not passes([".."], periods.map(period => period[..]), [leg(0, 0, :east, 40, 60)])
}

test "a leg can't begin until a gale has left the next cell" {
  expect not passes([".."], ["w!", "ww"], [leg(0, 0, :east, 59, 79)])
}

test "the ship can't wait through a gale" {
  expect not passes([".."], ["ww", "!w", "ww"], [leg(0, 0, :east, 120, 140)])
}

test "a diagonal can't cut the corner of land or of a gale" {
  legs = [leg(0, 0, :south_east, 0, 29)]
  expect passes(["..", ".."], ["ww ww"], legs)
  expect not passes([".#", ".."], ["ww ww"], legs)
  expect not passes(["..", "#."], ["ww ww"], legs)
  expect not passes(["..", ".."], [each("w! ww", "ww !w")], legs)
}
