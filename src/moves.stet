// The graph that the search walks, worked out from tables that all threads share and only read.
//
// A *spell* is a run of periods in which a zone's weather is allowed. A ship can wait, so reaching
// a cell early in a spell is at least as good as reaching it later in the same one. The search
// therefore has one *state* for each cell and spell, and looks for the earliest minute in each.
import parallel
import ./chart { Cell, Chart, Heading, is_amid_equals }
import ./forecast { Minute, max_minutes }
import ./ship { Wind }
import ./voyage { Voyage }

// A way to reach a state. `spell` numbers the spells of the cell's zone, from 0.
pub data Candidate { cell: Cell, spell: u32, minute: Minute }

// Minutes for each heading.
pub type ByHeading = [u32; 8]

// Stands for a state that hasn't been reached, or can't be.
pub const unreached = u32.max_value()

// Stands for a leg that can't be sailed. It ends after any forecast does.
const too_long: u32 = max_minutes

// What a ship can expect in one zone and period.
type Outlook {
  spell: u32,
  closing_period: u32,        // the first forbidden period from this one on
  wind: u32,                  // an index into `leg_minutes`
  later_arrivals: ByHeading,  // the earliest that a leg can end, if it waits for a later period
}

pub type Moves {
  width: Int,
  periods: Int,
  period_minutes: u32,
  exits: List<u8>,               // for each cell, a bit for each heading that is clear of land
  leg_minutes: List<ByHeading>,  // for each wind that the forecast has
  outlooks: List<Outlook>,       // a zone after a zone, each with all of its periods

  // A cell's outlooks begin at the sum of its column's offset and its row's.
  column_offsets: List<Int>,
  row_offsets: List<Int>,
}

pub fn Moves.new(voyage: Voyage) -> Moves {
  Voyage { chart, forecast, .. } = voyage
  var wind_ids = Map<Wind, u32>()
  winds = forecast.winds.list().map(wind => wind_ids.get_or_insert(wind, u32(wind_ids.size)))
  leg_minutes = parallel.map(wind_ids.keys(), wind => leg_minutes_in(voyage, wind))

  Moves {
    width: chart.width,
    periods: forecast.periods,
    period_minutes: u32(forecast.period_minutes),
    exits: find_exits(chart),
    outlooks: find_outlooks(voyage, winds, leg_minutes),
    leg_minutes,
    column_offsets: List.filled_by(chart.width, x => x / forecast.zone_cells * forecast.periods),
    row_offsets: List.filled_by(
      chart.height,
      y => y / forecast.zone_cells * forecast.columns * forecast.periods,
    ),
  }
}

// Calls `visit` with the earliest arrival in each state that is one leg away. It may also pass a
// later arrival in the same state.
pub inline fn Moves.each_next(self, from: Candidate, visit: fn(Candidate)) {
  x = Int(from.cell.x)
  y = Int(from.cell.y)
  exits = @exits[y * @width + x]
  first_period = Int(from.minute / @period_minutes)
  here = @offset(x, y)
  last_period = Int(@outlooks[here + first_period].closing_period) - 1

  for heading in Heading.all {
    if (exits >> Int(heading)) & 1 == 0 { continue }
    cell = from.cell.neighbor(heading)
    ahead = @offset(cell.x, cell.y)
    one_side = @offset(cell.x, y)
    other_side = @offset(x, cell.y)

    // Each pass tries one stretch of time in which all of the leg's cells are open.
    var period = first_period, ready: u32 = from.minute
    while period <= last_period {
      outlook = @outlooks[here + period]
      closing_period = min(
        min(outlook.closing_period, @outlooks[ahead + period].closing_period),
        min(
          @outlooks[one_side + period].closing_period,
          @outlooks[other_side + period].closing_period,
        ),
      )
      minute =
        min(ready + @leg_minutes[outlook.wind][Int(heading)], outlook.later_arrivals[Int(heading)])
      if minute < closing_period * @period_minutes {
        visit(Candidate { cell, spell: @outlooks[ahead + period].spell, minute })
      }

      period = Int(closing_period) + 1
      ready = u32(period) * @period_minutes
    }
  }
}

// A quicker `each_next`, for a cell whose eight neighbors are all in its own zone, and so share its
// spell. Returns when the ship can reach each of them, or none for any other cell.
pub inline fn Moves.next_in_zone(self, from: Candidate) -> ByHeading? {
  x = Int(from.cell.x)
  y = Int(from.cell.y)
  if not (is_amid_equals(@column_offsets, x) and is_amid_equals(@row_offsets, y)) { return none }

  exits = u32(@exits[y * @width + x])
  outlook = @outlooks[@offset(x, y) + Int(from.minute / @period_minutes)]
  legs = @leg_minutes[outlook.wind]
  closes = outlook.closing_period * @period_minutes
  var minutes = [unreached; 8]
  for i in 0..8 {
    minute = min(from.minute + legs[i], outlook.later_arrivals[i])
    minutes[i] = if (exits & (u32(1) << i) != 0) & (minute < closes) { minute } else { unreached }
  }

  minutes
}

// The fewest minutes that any leg takes, among the diagonal ones or among the others.
pub fn Moves.fastest_leg(self, is_diagonal: Bool) -> u32 {
  var fastest = too_long
  for minutes in @leg_minutes {
    for heading in Heading.all {
      if heading.is_diagonal() == is_diagonal { fastest = min(fastest, minutes[Int(heading)]) }
    }
  }

  fastest
}

inline fn Moves.offset(self, x: Int, y: Int) -> Int { @column_offsets[x] + @row_offsets[y] }

fn leg_minutes_in(voyage: Voyage, wind: Wind) -> ByHeading {
  var minutes = [too_long; 8]
  if voyage.ship.forbids(wind) { return minutes }
  for heading in Heading.all {
    speed = voyage.ship.speed(heading.degrees, wind)
    if ship.minutes_to_cross(voyage.cell_miles, heading.is_diagonal(), speed) is some(crossing) {
      minutes[Int(heading)] = u32(crossing)
    }
  }

  minutes
}

fn find_exits(chart: Chart) -> List<u8> {
  var exits = List.filled(chart.width * chart.height, u8(0))
  exits.parallel_chunks(chart.width, (start, edit row) => {
    y = start / chart.width
    for x in 0..row.size {
      for heading in Heading.all {
        is_clear = chart.is_water(x + heading.dx, y + heading.dy)
          and chart.is_water(x + heading.dx, y)
          and chart.is_water(x, y + heading.dy)
        row[x] |= u8(Int(is_clear)) << Int(heading)
      }
    }
  })

  exits
}

// `winds` has an index into `leg_minutes` for each of the forecast's winds.
fn find_outlooks(voyage: Voyage, winds: [u32], leg_minutes: [ByHeading]) -> List<Outlook> {
  forecast = voyage.forecast
  blank = Outlook { spell: 0, closing_period: 0, wind: 0, later_arrivals: [0; 8] }
  var outlooks = List.filled(winds.size, blank)
  outlooks.parallel_chunks(forecast.periods, (start, edit of_zone) => {
    zone = start / forecast.periods
    var closing_period = u32(forecast.periods), later_arrivals = [too_long; 8]
    for period in reverse 0..forecast.periods {
      if voyage.ship.forbids(forecast.wind_in_zone(zone, period)) { closing_period = u32(period) }
      wind = winds[period * forecast.zone_count() + zone]
      of_zone[period] = Outlook { spell: 0, closing_period, wind, later_arrivals }
      begins = u32(period * forecast.period_minutes)
      for i in 0..8 {
        later_arrivals[i] = min(later_arrivals[i], begins + leg_minutes[wind][i])
      }
    }

    for period in 1..forecast.periods {
      before = of_zone[period - 1]
      of_zone[period].spell = before.spell + u32(Int(is_last_of_spell(before, period - 1)))
    }
  })

  outlooks
}

fn is_last_of_spell(outlook: Outlook, period: Int) -> Bool { outlook.closing_period == period + 1 }
