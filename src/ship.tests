fn sloop() -> Ship {
  Ship {
    wind_limit: 30,
    winds: [0, 10],
    rows: [
      SpeedRow { angle: 0, speeds: [0, 0] },
      SpeedRow { angle: 45, speeds: [2, 5.5] },
      SpeedRow { angle: 180, speeds: [1, 4] },
    ],
  }
}

fn sloop_speed(course: Bearing, from: Bearing, knots: u8) -> Knots {
  sloop().speed(course, Wind { from, knots })
}

test sloop_speed {
  0, 44, 10   => 0
  0, 45, 10   => 5.5
  0, 45, 9    => 2
  0, 315, 255 => 5.5
  315, 360, 0 => 2
  0, 360, 10  => 0
  90, 269, 10 => 5.5
  90, 270, 10 => 4
}

test "wind at the limit is allowed, and wind above it isn't" {
  expect not sloop().forbids(Wind { from: 0, knots: 30 })
  expect sloop().forbids(Wind { from: 0, knots: 31 })
}

test minutes_to_cross {
  6, false, 6      => 60
  6, false, 5.99   => 61
  6, true, 6       => 85
  6, true, 0       => none
  0.01, true, 1000 => 1
  1000, true, 0.01 => 8_485_282
}

test rises_from_zero {
  [0]       => true
  [0, 5, 9] => true
  []        => false
  [5, 9]    => false
  [0, 5, 5] => false
}
