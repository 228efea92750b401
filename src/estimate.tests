import ./samples { cell }

fn minutes_to_go(x: Int, y: Int, fastest_side: Minute, fastest_diagonal: Minute) -> Int {
  Estimate(cell(5, 5), fastest_side, fastest_diagonal).minutes_from(cell(x, y))
}

test minutes_to_go {
  5, 5, 10, 15   => 0
  0, 5, 10, 15   => 50
  8, 1, 10, 15   => 55
  1, 5, 1000, 15 => 60
  7, 7, 10, 1000 => 40
}
