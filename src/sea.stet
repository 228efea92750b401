// The tables about a voyage that all threads share, and only read.
import ./blocks { Block, Blocks }
import ./chart { Side }
import ./estimate { Estimate }
import ./paces { Paces }
import ./spells { Spells }
import ./voyage { Voyage }

pub data Sea {
  voyage: read Voyage,
  blocks: Blocks,
  spells: Spells,
  paces: Paces,
  estimate: Estimate,
}

pub fn Sea.new(voyage: Voyage, tile_cells: Side) -> Sea {
  Voyage { chart, forecast, .. } = voyage
  paces = Paces(voyage)
  Sea {
    voyage,
    blocks: Blocks(chart.width, chart.height, forecast.zone_cells, tile_cells),
    spells: Spells(forecast, voyage.ship),
    estimate: Estimate(voyage.goal, paces.fastest_leg(false), paces.fastest_leg(true)),
    paces,
  }
}

pub inline fn Sea.zone_of(self, block: Block) -> Size {
  Int(@blocks.rows[block.row].zone) * @voyage.forecast.columns + @blocks.columns[block.column].zone
}
