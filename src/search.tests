import ./plain
import ./samples { drawn, random_voyage }

fn arrival(rows: [Str], periods: [Str]) -> Int? {
  route = try find_route(drawn(rows, periods))
  route.arrival()
}

test "the route goes around land, and there is none through it" {
  expect arrival([".#.", ".#.", "..."], ["WWW WWW WWW"]) == 40
  expect arrival([".#.", ".#.", ".#."], ["WWW WWW WWW"]) is none
}

test "a ship at its goal has arrived, unless a gale is there too" {
  expect arrival(["."], ["w"]) == 0
  expect arrival(["."], ["!", "w"]) is none
}

test "the ship has to arrive before the forecast ends" {
  expect arrival(["...."], ["wwww"]) is none
  expect arrival(["...."], ["wwww", "wwww"]) == 60
}

test "the ship may leave a cell to dodge a gale, and come back" {
  expect arrival(["..", ".#", ".."], ["ww !w ww", "!w !w ww", "ww Ww Ww"]) is none
  expect arrival(["..", ".#", ".."], ["ww !w ww", "!w !w ww", "We Ww Ww"]) == 170
}

test "the arrival is the plain search's" (seed: u32) {
  for variant in 0..10 {
    voyage = random_voyage(Int(seed) * 10 + variant, 8)
    expect find_route(voyage)?.arrival() == plain.earliest_arrival(voyage)
  }
}
