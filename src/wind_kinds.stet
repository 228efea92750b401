// A speed table only has steps, so most winds are the same to a ship as many others. A *kind* is a
// set of winds that give the same speed on every heading. All forbidden winds are one kind.
import ./ship { Bearing, Ship, Wind }

// The headings are this far apart, so the steps in a wind's direction repeat at this angle.
const heading_degrees = 45

// A wind's kind is the sum of an entry in `by_knots` and one in `by_direction`, or else the last.
pub type WindKinds {
  pub readonly by_knots: List<u32>,
  pub readonly by_direction: List<u32>,
  pub readonly examples: List<Wind>,  // one of each kind
}

pub fn WindKinds.new(ship: Ship) -> WindKinds {
  var sectors: List<Bearing> = [0], by_direction: List<u32> = [0]
  for from in 1..=360 {
    if begins_sector(ship, from) { sectors.push(u16(from)) }
    by_direction.push(u32(sectors.size - 1))
  }

  columns = ship.winds.filter(knots => knots <= ship.wind_limit)
  var examples = columns.flat_map(knots => sectors.map(from => Wind { from, knots }))
  examples.push(Wind { from: 0, knots: 255 })
  by_knots = List.filled_by(256, knots => {
    column = if knots > ship.wind_limit { columns.size } else { columns.count(k => k <= knots) - 1 }
    u32(column * sectors.size)
  })

  WindKinds { by_knots, by_direction, examples }
}

// If the ship's limit is 255 knots, no wind is of this kind.
pub fn WindKinds.forbidden(self) -> Int { @examples.size - 1 }

pub inline fn WindKinds.of(self, wind: Wind) -> Int {
  min(Int(@by_knots[wind.knots]) + @by_direction[wind.from], @forbidden())
}

// Whether some heading uses another row of the table in this wind than in one a degree before.
fn begins_sector(ship: Ship, from: Int) -> Bool {
  ship.rows.any(row => {
    row.angle > 0
      and ((from - row.angle) % heading_degrees == 0
        or (from - 1 + row.angle) % heading_degrees == 0)
  })
}
