fn sloop() -> Ship {
  Ship {
    wind_limit: 30,
    winds: [0, 10],
    rows: [
      SpeedRow { angle: 0, speeds: [0, 0] },
      SpeedRow { angle: 45, speeds: [2, 5.5] },
      SpeedRow { angle: 180, speeds: [1, 4] },
    ],
  }
}

fn sloop_speed(course: Course, from: Bearing, knots: u8) -> Knots {
  sloop().speed(course, Wind { from, knots })
}

test sloop_speed {
  0, 44, 10      => 0
  0, 45, 10      => 5.5
  0, 45, 9       => 2
  0, 315, 255    => 5.5
  315, 360, 0    => 2
  0, 360, 10     => 0
  90, 269, 10    => 5.5
  90, 270, 10    => 4
  26.57, 342, 10 => 0
  26.57, 341, 10 => 5.5
  26.57, 71, 10  => 0
  26.57, 72, 10  => 5.5
  26.57, 206, 10 => 5.5
  26.57, 207, 10 => 5.5
}

test "wind at the limit is allowed, and wind above it isn't" {
  expect not sloop().forbids(Wind { from: 0, knots: 30 })
  expect sloop().forbids(Wind { from: 0, knots: 31 })
}

test minutes_to_cross {
  6, :east, 6                     => 60
  6, :east, 5.99                  => 61
  6, :north_east, 6               => 85
  6, :north_east, 0               => none
  0.01, :north_east, 1000         => 1
  1000, :north_east, 0.01         => 8_485_282
  10, :north_north_east, 6        => 224
  1, :east_by_south, 6            => 32
  1, :south_east_by_east, 6       => 37
  1000, :south_east_by_east, 0.01 => 21_633_308
}

test rises_from_zero {
  [0]       => true
  [0, 5, 9] => true
  []        => false
  [5, 9]    => false
  [0, 5, 5] => false
}
