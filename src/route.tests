import ./chart { HeadingCount }
import ./samples { as_read, berthed, cell, drawn, steered }

fn leg(x: Int, y: Int, heading: Heading, departure: Minute, arrival: Minute) -> Leg {
  Leg { from: cell(x, y), to: cell(x + heading.dx, y + heading.dy), heading, departure, arrival }
}

// The verdict has to be the same when the winds are packed.
fn passes(rows: [Str], periods: [Str], legs: [Leg], headings: HeadingCount = 8) -> Bool {
  listed = steered(drawn(rows, periods), headings)
  route = Route.checked(listed, legs)
  expect Route.checked(as_read(listed), legs) == route
  route is not none
}

test "a route with a wait passes, and arrives when its last leg does" {
  legs = [leg(0, 0, :east, 0, 20), leg(1, 0, :east, 60, 70)]
  expect Route.checked(drawn(["..."], ["ww!", "WWW"]), legs)?.reached() == 70
}

test "a ship that starts at its goal needs no legs, but does need allowed weather" {
  expect Route.checked(drawn(["."], ["w"]), [])?.reached() == 0
  expect not passes(["."], ["!", "w"], [])
}

test "the legs have to join up, from the start to the goal" {
  expect not passes(["..."], ["www"], [leg(0, 0, :east, 0, 20)])
  expect not passes(["..."], ["www"], [leg(1, 0, :east, 0, 20)])
  expect not passes(["..."], ["www"], [leg(0, 0, :east, 0, 20), leg(1, 0, :east, 19, 39)])
  expect not passes(["..."], ["www"], [Leg { ..leg(0, 0, :east, 0, 20), to: cell(2, 0) }])
}

test "a leg has to take the ship's time" {
  expect not passes([".."], ["ww"], [leg(0, 0, :east, 0, each(0, 19, 21))])
  expect not passes([".."], ["ew"], [leg(0, 0, :east, 0, 20)])
}

test "a leg has to end before a gale or the forecast's end reaches either of its cells" {
  periods: List<Text> = each(["ww", "w!"], ["ww", "!w"], ["ww"])
  expect passes([".."], periods.map(period => period[..]), [leg(0, 0, :east, 39, 59)])
  expect not passes([".."], periods.map(period => period[..]), [leg(0, 0, :east, 40, 60)])
}

test "a leg can't begin until a gale has left the next cell" {
  expect not passes([".."], ["w!", "ww"], [leg(0, 0, :east, 59, 79)])
}

test "the ship can't wait through a gale" {
  expect not passes([".."], ["ww", "!w", "ww"], [leg(0, 0, :east, 120, 140)])
}

fn end_with_berth(periods: [Str], berth: Int) -> Minute? {
  Route.checked(berthed(drawn([".."], periods), berth), [leg(0, 0, :east, 0, 20)])?.arrival()
}

test "the voyage ends when the ship is at the goal and its berth is free" {
  expect end_with_berth(["ww"], each(0, 19, 20)) == 20
  expect end_with_berth(["ww"], 21) == 21
  expect end_with_berth(["ww", "!w"], 119) == 119
}

test "the ship can't wait for its berth through a gale, into one, or past the forecast's end" {
  expect end_with_berth(["ww", "w!", "ww"], 59) == 59
  expect end_with_berth(["ww", "w!", "ww"], each(60, 119, 120, 179)) is none
  expect end_with_berth(["ww"], each(60, 1_000_000)) is none
  expect Route.checked(berthed(drawn(["."], ["w", "!", "w"]), 120), []) is none
}

test "a diagonal can't cut the corner of land or of a gale" {
  legs = [leg(0, 0, :south_east, 0, 29)]
  expect passes(["..", ".."], ["ww ww"], legs)
  expect not passes([".#", ".."], ["ww ww"], legs)
  expect not passes(["..", "#."], ["ww ww"], legs)
  expect not passes(["..", ".."], [each("w! ww", "ww !w")], legs)
}

test "a leap has to be on one of the ship's headings" {
  headings: HeadingCount = each(8, 16, 32)
  expect passes(["...", "..."], ["www www"], [leg(0, 0, :east_south_east, 0, 45)], headings)
    == (headings >= 16)
  expect passes(["....", "...."], ["WWWW WWWW"], [leg(0, 0, :east_by_south, 0, 32)], headings)
    == (headings == 32)
}

// The cells that each leap touches are drawn as dots.
test "land or a gale stops a leap in just the cells that it touches" {
  (touched, leap): (List<Text>, Leg) = each(
    (["..#", "#.."], leg(0, 0, :east_south_east, 0, 23)),
    (["...#", "#..."], leg(0, 0, :east_by_south, 0, 32)),
    (["..##", "#..#", "##.."], leg(0, 0, :south_east_by_east, 0, 37)),
  )

  rows = touched.map(row => row[..])
  cells = rows.join("")
  expect passes(rows, [cells.replace(".", "W").replace("#", "!")], [leap], 32)

  water = rows.map(row => ".".repeat(row.size))
  for at in 1..cells.size {
    gale = "W".repeat(at) + "!" + "W".repeat(cells.size - 1 - at)
    expect passes(water.map(row => row[..]), [gale], [leap], 32) == (cells[at] == '#')
    if at == cells.size - 1 { break }

    var land = copy water
    land[at / rows[0].size] =
      gale.replace("W", ".").replace("!", "#")[at - at % rows[0].size..][..rows[0].size]
    expect passes(land.map(row => row[..]), ["W".repeat(cells.size)], [leap], 32)
      == (cells[at] == '#')
  }
}
