// The tables about a voyage that all threads share, and only read.
import ./blocks { Area, Block, Blocks }
import ./chart { Cell, Side }
import ./estimate { Estimate }
import ./forecast { Minute }
import ./paces { Paces }
import ./spells { Spells }
import ./voyage { Voyage }

// A block in one spell, which is known by the minute at which it closes.
pub data Place { block: Block, closes: Minute }

pub type Sea {
  pub readonly voyage: read Voyage,
  pub readonly blocks: Blocks,
  pub readonly spells: Spells,
  pub readonly paces: Paces,
  pub readonly estimate: Estimate,
}
  claim @blocks.width == @voyage.chart.width and @blocks.height == @voyage.chart.height
  claim @blocks.zone_cells == @voyage.forecast.zone_cells

pub fn Sea.new(voyage: Voyage, tile_cells: Side) -> Sea {
  claim result.blocks.tile_cells == tile_cells

  Voyage { chart, forecast, .. } = voyage
  paces = Paces(voyage)
  Sea {
    voyage,
    blocks: Blocks(chart.width, chart.height, forecast.zone_cells, tile_cells),
    spells: Spells(forecast, voyage.ship),
    estimate: Estimate(voyage.goal, paces.fastest_leg(false), paces.fastest_leg(true)),
    paces,
  }
}

pub inline fn Sea.zone_of(self, block: Block) -> Size {
  // All of a block's cells have the same weather.
  claim every cell: Cell {
    if @blocks.holds(block, cell) { result == @voyage.forecast.zone_at(cell.x, cell.y) }
  }

  Int(@blocks.rows[block.row].zone) * @voyage.forecast.columns + @blocks.columns[block.column].zone
}

// The start has to be open at minute 0.
pub fn Sea.start_place(self) -> Place {
  block = @blocks.around(@voyage.start)
  Place { block, closes: @spells.at_or_after(@zone_of(block), 0).closes }
}

// The lowest estimate for any of these cells.
pub inline fn Sea.minutes_from(self, area: Area) -> Int {
  goal = @voyage.goal
  @estimate.minutes_from(Cell {
    x: u16(Int(goal.x).clamp(area.left, area.left + area.width - 1)),
    y: u16(Int(goal.y).clamp(area.top, area.top + area.height - 1)),
  })
}
