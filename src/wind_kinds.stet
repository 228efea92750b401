// A speed table only has steps, so most winds are the same to a ship as many others. A *kind* is a
// set of winds that give the same speed on every heading that it steers. All forbidden winds are
// one kind.
import ./chart { Heading }
import ./ship { Angle, Bearing, Ship, Wind, angle_between }

// A wind's kind is the sum of an entry in `by_knots` and one in `by_direction`, or else the last.
pub type WindKinds {
  pub readonly ship: Ship,
  pub readonly by_knots: List<u32>,
  pub readonly by_direction: List<u32>,
  pub readonly examples: List<Wind>,  // one of each kind
}
  claim @by_knots.size == 256 and @by_direction.size == 361 and @examples.size >= 2

  // The last kind has the forbidden winds, and no others.
  claim every knots in 0..256 {
    every from in 0..361 {
      (@by_knots[knots] + @by_direction[from] >= @examples.size - 1) == (knots > @ship.wind_limit)
    }
  }

  // The sectors repeat every 90 degrees.
  claim @by_direction[0] == 0 and repeats(@by_direction)

  // Any wind is the same to the ship as the example of its kind.
  claim every wind: Wind {
    @ship.is_same_wind(
      wind,
      @examples[min(@by_knots[wind.knots] + @by_direction[wind.from], @examples.size - 1)],
    )
  }

pub fn WindKinds.new(ship: Ship) -> WindKinds {
  claim result.ship == ship

  (sectors, by_direction) = find_sectors(ship)
  columns = ship.winds.filter(knots => knots <= ship.wind_limit)
  var examples = List.filled_by(columns.size * sectors.size, kind => Wind {
    from: sectors[kind % sectors.size],
    knots: columns[kind / sectors.size],
  })

  examples.push(Wind { from: 0, knots: 255 })
  by_knots = List.filled_by(256, knots => u32(column_of(ship, columns, u8(knots)) * sectors.size))

  prove every wind: Wind {
    ship.is_same_wind(
      wind,
      examples[min(by_knots[wind.knots] + by_direction[wind.from], examples.size - 1)],
    )
  } by {
    same_steps_same_speed(
      ship,
      wind,
      examples[min(by_knots[wind.knots] + by_direction[wind.from], examples.size - 1)],
    )
  }

  WindKinds { ship, by_knots, by_direction, examples }
}

// If the ship's limit is 255 knots, no wind is of this kind.
pub fn WindKinds.forbidden(self) -> Int { @examples.size - 1 }

pub inline fn WindKinds.of(self, wind: Wind) -> Int {
  claim never panics

  min(Int(@by_knots[wind.knots]) + @by_direction[wind.from], @forbidden())
}

// `columns` has the table's winds that are allowed. A forbidden wind comes after all of them.
fn column_of(ship: Ship, columns: [u8], knots: u8) -> Size {
  proved require columns == ship.winds.filter(first => first <= ship.wind_limit)
  claim never panics
  claim if knots > ship.wind_limit {
    result == columns.size
  } else {
    result < columns.size
      and columns[result] <= knots
      and has_same_column(ship, knots, columns[result])
  }

  if knots > ship.wind_limit { return columns.size }
  columns.find_last_where(first => first <= knots) else panic("the first wind is 0")
}

// Returns the first direction of each sector, and each direction's sector.
fn find_sectors(ship: Ship) -> (List<Bearing>, List<u32>) {
  claim 1 <= result.0.size <= 361 and result.1.size == 361
  claim result.1[0] == 0 and repeats(result.1)
  claim every from, sector in result.1 {
    sector < result.0.size and has_same_rows(ship, u16(from), result.0[sector])
  }

  var sectors: List<Bearing> = [0], by_direction: List<u32> = [0]
  for from in 1..361 {
    invariant by_direction[0] == 0 and by_direction[from - 1] == sectors.size - 1
    invariant every earlier in 1..from {
      by_direction[earlier] == by_direction[earlier - 1] + Int(has_step_at(ship, earlier))
    }

    if begins_sector(ship, from) { sectors.push(u16(from)) }
    by_direction.push(u32(sectors.size - 1))
  }

  prove every from in 1..271 { has_step_at(ship, from + 90) == has_step_at(ship, from) }
  prove every from in 0..271 {
    by_direction[from + 90] == by_direction[from] + by_direction[90]
  }

  (sectors, by_direction)
}

spec fn repeats(by_direction: [u32]) -> Bool {
  by_direction.size == 361 and every from in 0..271 {
    by_direction[from + 90] == by_direction[from] + by_direction[90]
  }
}

// Whether some heading uses another row of the table in this wind than in one a degree before.
fn begins_sector(ship: Ship, from: Int) -> Bool {
  require 1 <= from <= 360
  claim result == has_step_at(ship, from)
  claim result or has_same_rows(ship, u16(from), u16(from - 1))

  ship.rows.any(row => {
    row.angle > 0 and ship.all_headings().any(heading => is_step(heading, row.angle, from))
  })
}

spec fn has_step_at(ship: Ship, from: Int) -> Bool {
  any row in ship.rows {
    row.angle > 0
      and any heading: Heading { ship.steers(heading) and is_step(heading, row.angle, from) }
  }
}

// Whether a wind that veers to this direction passes that angle off the bow, on either side. The
// headings repeat every 90 degrees, so this also answers for the three at right angles to this one.
fn is_step(heading: Heading, angle: Angle, from: Int) -> Bool {
  course = heading.course.units
  (from - angle - course.ceil_div(100)).floor_mod(90) == 0
    or (from - 1 + angle - course / 100).floor_mod(90) == 0
}

// On every heading that it steers, winds from these two directions reach the same rows of the
// table.
spec fn has_same_rows(ship: Ship, a: Bearing, b: Bearing) -> Bool {
  every heading: Heading {
    every row in ship.rows {
      if ship.steers(heading) {
        (row.angle <= angle_between(heading.course, a))
          == (row.angle <= angle_between(heading.course, b))
      }
    }
  }
}

spec fn has_same_column(ship: Ship, a: u8, b: u8) -> Bool {
  every first in ship.winds { (first <= a) == (first <= b) }
}

proof fn same_steps_same_speed(ship: Ship, a: Wind, b: Wind) {
  claim if has_same_rows(ship, a.from, b.from) and has_same_column(ship, a.knots, b.knots) {
    every heading: Heading {
      if ship.steers(heading) {
        ship.speed(heading.course, a) == ship.speed(heading.course, b)
      }
    }
  }
}
