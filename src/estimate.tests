import ./samples { cell }

fn minutes_to_go(x: Int, y: Int, fastest_side: Minute, fastest_diagonal: Minute) -> Int {
  Estimate(cell(5, 5), [fastest_side, fastest_diagonal]).minutes_from(cell(x, y))
}

test minutes_to_go {
  5, 5, 10, 15   => 0
  0, 5, 10, 15   => 50
  8, 1, 10, 15   => 55
  1, 5, 1000, 15 => 60
  7, 7, 10, 1000 => 40
}

// A leap is rounded up only once, so it can beat the sides and diagonals that it replaces.
test "no leg is quicker than the estimate for where it begins" (minutes: [u8; 32]) {
  fastest: List<Minute> = minutes[..each(8, 16, 32)].map(leg => 1 + u32(leg))
  estimate = Estimate(cell(5, 5), fastest)
  for i, heading in Heading.all[..fastest.size] {
    expect estimate.minutes_from(cell(5 - heading.dx, 5 - heading.dy)) <= fastest[i]
  }
}
