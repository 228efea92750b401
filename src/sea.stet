// The tables about a voyage that all threads share, and only read.
import masks
import ./blocks { Area, Block, Blocks, Edge, lanes, max_block_side }
import ./chart { Cell, Heading, Side }
import ./estimate { Estimate }
import ./forecast { Minute }
import ./leaps { max_leap_block_side }
import ./lines { Line, first_from }
import ./lulls { Lull }
import ./paces { Legs, Paces }
import ./route { Leg, arrival_of, is_route }
import ./spells { Spells }
import ./voyage { Voyage }

// A block in one spell, which is known by the minute at which it closes.
pub data Place { block: Block, closes: Minute }

pub type Sea {
  pub readonly voyage: read Voyage,
  pub readonly blocks: Blocks,
  pub readonly spells: Spells,
  pub readonly paces: Paces,
  pub readonly fastest: Legs,  // on each heading, in any of the paces
  pub readonly estimate: Estimate,
  lulls: List<Lull>,
}
  claim @blocks.width == @voyage.chart.width and @blocks.height == @voyage.chart.height
  claim @blocks.zone_cells == @voyage.forecast.zone_cells
  claim @paces.are_for(@voyage) and @estimate.goal == @voyage.goal
  claim every lull in @lulls { lull.is_for(@voyage) }

  // In no allowed wind of the forecast is a leg quicker than the estimate takes it to be.
  claim every wind in @voyage.forecast.winds.given() {
    every heading: Heading {
      if wind.knots <= @voyage.ship.wind_limit
          and @voyage.minutes_in(wind, heading) is some(minutes) {
        minutes >= @estimate.minutes_for(heading)
      }
    }
  }

pub fn Sea.new(voyage: Voyage, tile_cells: Side) -> Sea {
  claim identical(result.voyage, voyage) and result.blocks.tile_cells == tile_cells

  Voyage { chart, forecast, .. } = voyage
  paces = Paces(voyage)
  fastest = paces.fastest_legs(below: paces.kinds.forbidden())
  overall = Estimate(voyage.goal, fastest[..voyage.ship.headings])
  longest = if voyage.ship.can_leap() { max_leap_block_side } else { max_block_side }
  Sea {
    voyage,
    blocks: Blocks(chart.width, chart.height, forecast.zone_cells, tile_cells, longest),
    spells: Spells(forecast, voyage.ship),
    estimate: overall,
    lulls: lulls.find(voyage, paces, overall),
    paces,
    fastest,
  }
}

pub inline fn Sea.zone_of(self, block: Block) -> Size {
  // All of a block's cells have the same weather.
  claim every cell: Cell {
    if @blocks.holds(block, cell) { result == @voyage.forecast.zone_at(cell.x, cell.y) }
  }

  Int(@blocks.rows[block.row].zone) * @voyage.forecast.columns + @blocks.columns[block.column].zone
}

// The start has to be open at minute 0.
pub fn Sea.start_place(self) -> Place {
  block = @blocks.around(@voyage.start)
  Place { block, closes: @spells.at_or_after(@zone_of(block), 0).closes }
}

// Whether the goal is in this place, and a ship that reaches it can stay until its berth is free.
// In an earlier spell, the goal is a cell like any other.
pub inline fn Sea.has_berth(self, place: Place) -> Bool {
  @blocks.area(place.block).has(@voyage.goal) and place.closes > @voyage.berth
}

// The first minute of some candidates on an edge, and their key. `line` has one for each of the
// bits in `cells`.
pub inline fn Sea.rate(self, area: Area, edge: Edge, line: Line, cells: u64) -> (Minute, Int) {
  // The key isn't too high for any one of them.
  claim every lane in 0..lanes {
    every cell: Cell {
      if has_bit(cells, lane) and area.is_on_edge(edge, lane, cell) {
        result.0 <= line[lane] and @is_fair_key(result.1, line[lane], cell)
      }
    }
  }

  earliest = first_from(line, 0)
  stretch = area.along(edge, masks.first_set_bit(cells), cells.bit_width() - 1)
  (earliest, @key_for(stretch, earliest))
}

inline fn Sea.key_for(self, area: Area, minute: Minute) -> Int {
  claim every cell: Cell {
    if area.has(cell) { @is_fair_key(result, minute, cell) }
  }

  var key = minute + @estimate.lowest_in(area)
  for lull in @lulls {
    if lull.until <= key { continue }
    key = max(key, min(minute + lull.estimate.lowest_in(area), lull.until))
    if key < lull.until { break }  // A longer lull has no higher an estimate.
  }

  key
}

// One of the estimates says that a ship in this cell at this minute can't arrive before the key.
pub spec fn Sea.is_fair_key(self, key: Int, minute: Int, cell: Cell) -> Bool {
  key <= minute + @estimate.minutes_from(cell) or any lull in @lulls {
    key <= min(minute + lull.estimate.minutes_from(cell), lull.until)
  }
}

// From this minute on, none of these cells leads to the goal by the deadline.
pub inline fn Sea.too_late_in(self, area: Area, deadline: Int) -> Minute {
  claim every cell: Cell {
    if area.has(cell) { result + @estimate.minutes_from(cell) > deadline }
  }

  u32(max(deadline + 1 - @estimate.lowest_in(area), 0))
}

// The same for the cells that are a leg away, and so at most a few diagonals nearer to the goal.
pub inline fn Sea.too_late_beside(self, area: Area, deadline: Int) -> Int {
  claim every leg: Leg {
    if area.has(leg.from) and leg.is_step() and @voyage.ship.steers(leg.heading) {
      result + @estimate.minutes_from(leg.to) > deadline
    }
  } by {
    if leg.is_step() {
      estimate.is_consistent(@estimate, leg.from, leg.heading, leg.to)
    }
  }

  Int(@too_late_in(area, deadline)) + @voyage.ship.reach() * @estimate.diagonal
}

// The estimate is never too high. From the start of any leg, a fair route takes at least that long
// to arrive, so a candidate whose key is past the deadline is on no route that could match it.
pub proof fn never_overestimates(sea: Sea, legs: [Leg], i: Int) {
  require is_route(sea.voyage, legs), 0 <= i < legs.size
  decreases legs.size - i
  claim legs[i].departure + sea.estimate.minutes_from(legs[i].from) <= arrival_of(legs)

  estimate.is_consistent(sea.estimate, legs[i].from, legs[i].heading, legs[i].to)
  if i + 1 < legs.size { never_overestimates(sea, legs, i + 1) }
}

// Nor is a key that comes from a lull.
pub proof fn no_key_is_too_high(sea: Sea, legs: [Leg], i: Int, key: Int) {
  require is_route(sea.voyage, legs), 0 <= i < legs.size
  require sea.is_fair_key(key, legs[i].departure, legs[i].from)
  claim key <= arrival_of(legs)

  never_overestimates(sea, legs, i)
  prove every lull in sea.lulls {
    min(legs[i].departure + lull.estimate.minutes_from(legs[i].from), lull.until)
      <= arrival_of(legs)
  } by {
    lulls.never_overestimates(sea.voyage, lull, legs, i)
  }
}
