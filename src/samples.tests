// Small voyages that several modules' tests use.
import random
import ./chart { Cell, Chart, HeadingCount }
import ./forecast { Forecast, max_minutes }
import ./invent
import ./packed_winds { PackedWinds, Piece }
import ./ship { Hundredths, Ship, SpeedRow, Wind }
import ./voyage { Voyage }
import ./wind_kinds { WindKinds }
import ./wind_rows

// With numbers this small, most moves are mailed and most mailboxes are full.
pub type Few = Int where 1 <= it <= 4

pub fn cell(x: Int, y: Int) -> Cell { Cell { x: u16(x), y: u16(y) } }

// A period's weather is drawn like the chart, with a letter for each cell.
table wind_for(letter: u8) -> Wind {
  'w'  => Wind { from: 270, knots: 10 }
  'W'  => Wind { from: 270, knots: 20 }
  'e'  => Wind { from: 90, knots: 10 }
  '!'  => Wind { from: 270, knots: 31 }
  else => panic("that isn't a wind")
}

// A voyage from the first cell to the last, in periods of an hour. A cell takes 20 minutes in a
// light wind and 10 in a fresh one, but the ship can't sail straight into the wind.
pub fn drawn(rows: [Str], periods: [Str]) -> Voyage {
  width = rows[0].size
  height = rows.size
  Voyage {
    ship: Ship {
      wind_limit: 30,
      winds: [0, 20],
      rows: [SpeedRow { angle: 0, speeds: [0, 0] }, SpeedRow { angle: 45, speeds: [3, 6] }],
    },
    chart: Chart.of_cells(width, height, rows.join("").bytes.map(symbol => symbol == '.')),
    cell_miles: 1,
    forecast: Forecast {
      zone_cells: 1,
      columns: width,
      rows: height,
      period_minutes: 60,
      periods: periods.size,
      winds: :listed(periods.join("").replace(" ", "").bytes.map(wind_for)),
    },
    start: cell(0, 0),
    goal: cell(width - 1, height - 1),
  }
}

// The same voyage, on so many headings. Its winds have to be listed.
pub fn steered(voyage: Voyage, headings: HeadingCount) -> Voyage {
  Voyage { ..voyage, ship: Ship { ..voyage.ship, headings } }
}

// The same voyage, with a berth that's free from this minute on.
pub fn berthed(voyage: Voyage, berth: Int) -> Voyage { Voyage { ..voyage, berth: u32(berth) } }

// The same voyage, with a berth that's free at any time up to just after the forecast's end.
pub fn with_random_berth(voyage: Voyage, seed: Int) -> Voyage {
  var rng = random.new(seed + 1)
  berthed(voyage, min(rng.between(0, voyage.forecast.end() + 1), max_minutes))
}

// The same voyage, with each wind turned by a few degrees.
pub fn veered(voyage: Voyage, seed: Int) -> Voyage {
  var rng = random.new(seed)
  winds = voyage.forecast.winds.list()
    .map(wind => Wind { ..wind, from: u16((wind.from + rng.below(15)) % 361) })

  with_winds(voyage, winds)
}

pub fn with_winds(voyage: Voyage, take winds: List<Wind>) -> Voyage {
  Voyage { ..voyage, forecast: Forecast { ..voyage.forecast, winds: :listed(winds) } }
}

// A voyage with scattered land, gales and calms, whose legs take from 1 to 9 minutes. That's
// sometimes less than a period, and sometimes several.
pub fn random_voyage(seed: Int, max_side: Int) -> Voyage {
  var rng = random.new(seed)
  width = rng.between(1, max_side)
  height = rng.between(1, max_side)
  start = cell(rng.below(width), rng.below(height))
  goal = cell(rng.below(width), rng.below(height))
  var water = List.filled_by(width * height, _ => rng.below(7) > 0)
  for end in [start, goal] { water[Int(end.y) * width + end.x] = true }

  angles: [u8] = [0, 30, 45, 90, 170]
  rows = angles.map(angle => SpeedRow {
    angle,
    speeds: List.filled_by(3, _ => Hundredths.units(100 * rng.below(9))),
  })

  Voyage {
    ship: Ship { wind_limit: u8(rng.between(24, 30)), winds: [0, 10, 20], rows },
    chart: Chart.of_cells(width, height, water),
    cell_miles: 0.1,
    forecast: random_forecast(edit rng, width, height, 6 * max_side),
    start,
    goal,
  }
}

fn random_forecast(edit rng: random.Rng, width: Int, height: Int, minutes: Int) -> Forecast {
  zone_cells = rng.between(1, 4)
  period_minutes = rng.between(1, 12)
  columns = width.ceil_div(zone_cells)
  rows = height.ceil_div(zone_cells)
  periods = minutes.ceil_div(period_minutes)
  winds = List.filled_by(periods * rows * columns, _ => Wind {
    from: u16(15 * rng.between(0, 24)),
    knots: u8(rng.between(0, 30)),
  })

  Forecast { zone_cells, columns, rows, period_minutes, periods, winds: :listed(winds) }
}

// A voyage in one zone, with no gales. Its legs take up to 9, 170 or 850 minutes.
pub fn one_block(seed: Int) -> Voyage {
  var rng = random.new(seed)
  small = random_voyage(seed, 4)
  (miles, minutes) = rng.choice([(10, 40), (200, 600), (1000, 900)]) else (1, 1)
  period_minutes = rng.choice([1, 7, minutes / 4, minutes]) else 1
  periods = minutes / period_minutes
  winds = List.filled_by(periods, _ => Wind { from: u16(rng.below(360)), knots: u8(rng.below(25)) })
  Voyage {
    ..small,
    cell_miles: Hundredths.units(miles),
    forecast: Forecast {
      zone_cells: 4,
      columns: 1,
      rows: 1,
      period_minutes,
      periods,
      winds: :listed(winds),
    },
  }
}

// Its table tells too many winds apart for them to be packed.
pub fn fine_ship() -> Ship {
  angles: [u8] = [0, 33, 52, 61, 75, 110, 144]
  Ship {
    wind_limit: 40,
    winds: [0, 5, 10, 15, 20],
    rows: angles.map(angle => SpeedRow {
      angle,
      speeds: List.filled_by(5, column => Hundredths.units(Int(angle) * (column + 2))),
    }),
  }
}

// The forecast as the quick reader leaves it, in pieces of 100 winds.
pub fn packed(forecast: Forecast, ship: Ship) -> Forecast {
  kinds = WindKinds(ship)
  pieces = forecast.winds.list().chunks(100).list().map(winds => piece_of(winds, kinds))
  Forecast { ..forecast, winds: :packed(PackedWinds(kinds, pieces)) }
}

// The voyage as the quick reader leaves it, which only packs winds of few enough kinds.
pub fn as_read(voyage: Voyage) -> Voyage {
  if not wind_rows.can_pack(WindKinds(voyage.ship)) { return voyage }
  Voyage { ..voyage, forecast: packed(voyage.forecast, voyage.ship) }
}

fn piece_of(winds: [Wind], kinds: WindKinds) -> Piece {
  var row = winds.map(wind => u8(kinds.of(wind))) + List.filled(128, u8(0))
  Piece.pack(edit row, winds.size, u8(kinds.forbidden()), proof_only(winds), proof_only(kinds))
}

// A voyage on a chart of several wide blocks each way, with a few islets and gales.
pub fn random_ocean(seed: Int) -> Voyage {
  var rng = random.new(seed)
  width = rng.between(60, 75)
  height = rng.between(60, 75)
  miles = rng.choice([10, 300, 3000]) else 1
  plan = Plan {
    width,
    height,
    land_per_thousand: rng.choice([0, 1, 100]) else 0,
    start: cell(rng.below(width), rng.below(height)),
    goal: cell(rng.below(width), rng.below(height)),
    cell_miles: Hundredths.units(miles),
    zone_cells: rng.choice([20, 62, 200]) else 1,
    minutes: 15 * miles,
    periods: rng.between(2, 12),
    most_knots: 37,
  }

  plan.voyage(edit rng)
}

// A voyage from end to end of a long strait, with wide zones and open water. Its legs take from a
// minute to many hours, and its forecast may be as long as any can be.
pub fn random_strait(seed: Int) -> Voyage {
  var rng = random.new(seed)
  long = rng.between(40, 140)
  short = rng.between(1, 6)
  (width, height) = if rng.below(2) == 0 { (long, short) } else { (short, long) }
  ends = [cell(0, 0), cell(width - 1, height - 1)]
  first = rng.below(2)
  miles = rng.choice([10, 30, 300, 1500, 6000]) else 1
  plan = Plan {
    width,
    height,
    land_per_thousand: rng.choice([0, 0, 30, 100]) else 0,
    start: ends[first],
    goal: ends[1 - first],
    cell_miles: Hundredths.units(miles),
    zone_cells: rng.choice([5, 20, 62, 70, 200]) else 1,
    minutes: min(miles * long / 2, max_minutes),
    periods: rng.between(2, 40),
    most_knots: 35,
  }

  plan.voyage(edit rng)
}

// A voyage for `invent`'s sloop, all but where its land is and what its winds are.
data Plan {
  width: Int,
  height: Int,
  land_per_thousand: Int,
  start: Cell,
  goal: Cell,
  cell_miles: Hundredths,
  zone_cells: Int,
  minutes: Int,  // of forecast
  periods: Int,
  most_knots: Int,
}

fn Plan.voyage(self, edit rng: random.Rng) -> Voyage {
  Plan { width, height, start, goal, cell_miles, zone_cells, periods, .. } = self
  var water = List.filled_by(width * height, _ => rng.below(1000) >= @land_per_thousand)
  for end in [start, goal] { water[Int(end.y) * width + end.x] = true }

  columns = width.ceil_div(zone_cells)
  rows = height.ceil_div(zone_cells)
  winds = List.filled_by(periods * rows * columns, _ => Wind {
    from: u16(rng.below(361)),
    knots: u8(rng.between(5, @most_knots)),
  })

  Voyage {
    ship: invent.sloop(),
    chart: Chart.of_cells(width, height, water),
    cell_miles,
    forecast: Forecast {
      zone_cells,
      columns,
      rows,
      period_minutes: @minutes / periods,
      periods,
      winds: :listed(winds),
    },
    start,
    goal,
  }
}
