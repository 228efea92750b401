import ./chart { Heading, HeadingCount }
import ./ship { Hundredths, SpeedRow }

// Every entry of the table has a speed of its own.
fn ship_with(wind_limit: u8, winds: [u8], angles: [u8]) -> Ship {
  rows = angles.map(angle => SpeedRow {
    angle,
    speeds: winds.map(knots => Hundredths.units(256 * Int(angle) + knots)),
  })

  Ship { wind_limit, winds, rows }
}

fn is_same_to(ship: Ship, a: Wind, b: Wind) -> Bool {
  if ship.forbids(a) or ship.forbids(b) { return ship.forbids(a) == ship.forbids(b) }
  Heading.all[..ship.headings].all(
    heading => ship.speed(heading.course, a) == ship.speed(heading.course, b)
  )
}

test "from every direction, a wind is the same to the ship as the example of its kind" (
  first: u8,
  gap: u8,
) {
  angle = 1 + first % 90
  headings: HeadingCount = each(8, 16, 32)
  ship = Ship { ..ship_with(30, [0, 10], [0, angle, angle + 1 + gap % 89, 180]), headings }
  kinds = WindKinds(ship)
  for from in 0..=360 {
    wind = Wind { from: u16(from), knots: 12 }
    expect is_same_to(ship, wind, kinds.examples[kinds.of(wind)])
  }
}

test "at every strength, a wind is the same to the ship as the example of its kind" {
  ship = ship_with(each(0, 19, 20, 254, 255), [0, 1, 20, 255], [0, 40])
  kinds = WindKinds(ship)
  for knots in 0..=255 {
    wind = Wind { from: 360, knots: u8(knots) }
    expect is_same_to(ship, wind, kinds.examples[kinds.of(wind)])
    expect (kinds.of(wind) == kinds.forbidden()) == ship.forbids(wind)
  }
}

test "a table of five rows and five columns has few enough kinds for a byte" {
  expect WindKinds(ship_with(34, [0, 6, 12, 20, 28], [0, 40, 70, 110, 160])).examples.size == 246
}
