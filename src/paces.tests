import ./chart { eight_headings }
import ./samples { as_read, drawn }

fn only_eight(minutes: [Minute; 8]) -> Legs {
  var legs: Legs = [never_minute; 32]
  legs[..8].copy_from(minutes)
  legs
}

test "each wind has the ship's legs, and a gale has none" {
  listed = drawn(["..."], ["w!e"])
  voyage = each(listed, as_read(listed))
  paces = Paces(voyage)
  legs = paces.numbers_at(voyage, 0, 1, 3).map(number => paces.all[number].legs)
  expect legs[0] == only_eight([20, 29, 20, 29, 20, 29, never_minute, 29])
  expect legs[1] == [never_minute; 32]
  expect legs[2] == only_eight([20, 29, never_minute, 29, 20, 29, 20, 29])
}

fn fastest_in(winds: Str) -> Legs {
  paces = Paces(drawn([".."], [winds]))
  paces.fastest_legs(below: paces.kinds.forbidden())
}

test "the fastest leg leaves out winds that are stronger than any in the forecast" {
  expect fastest_in("w!")[Int(Heading.east)] == 20
  expect fastest_in("wW")[Int(Heading.east)] == 10
  expect fastest_in("wW")[Int(Heading.north_east)] == 15
}

test "a ship that can't head into the wind tacks" {
  pace = Pace(only_eight([20, 29, never_minute, 29, 20, 29, 20, 29]))
  expect pace.shortcuts == [20, 29, 49, 29, 20, 29, 20, 29]
  expect pace.eastward[..5] == [0, 49, 58, 107, 116] and pace.eastward[9] == far
  expect pace.westward[lanes - 3..lanes + 1] == [40, 20, 0, far]
}

test "no two shortcuts make a quicker one" (direct: [u8; 8]) {
  best = find_shortcuts(direct)
  for a in eight_headings {
    for b in eight_headings {
      both =
        eight_headings.first_where(c => c.dx == a.dx + b.dx and c.dy == a.dy + b.dy) else continue
      expect best[Int(both)] <= Int(best[Int(a)]) + best[Int(b)]
    }
  }
}
