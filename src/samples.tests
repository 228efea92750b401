// Small voyages that several modules' tests use.
import ./chart { Cell, Chart }
import ./forecast { Forecast }
import ./ship { Ship, SpeedRow, Wind }
import ./voyage { Voyage }

pub fn cell(x: Int, y: Int) -> Cell { Cell { x: u16(x), y: u16(y) } }

// A period's weather is drawn like the chart, with a letter for each cell.
table wind_for(letter: u8) -> Wind {
  'w'  => Wind { from: 270, knots: 10 }
  'W'  => Wind { from: 270, knots: 20 }
  'e'  => Wind { from: 90, knots: 10 }
  '!'  => Wind { from: 270, knots: 31 }
  else => panic("that isn't a wind")
}

// A voyage from the first cell to the last, in periods of an hour. A cell takes 20 minutes in a
// light wind and 10 in a fresh one, but the ship can't sail straight into the wind.
pub fn drawn(rows: [Str], periods: [Str]) -> Voyage {
  width = rows[0].size
  height = rows.size
  Voyage {
    ship: Ship {
      wind_limit: 30,
      winds: [0, 20],
      rows: [SpeedRow { angle: 0, speeds: [0, 0] }, SpeedRow { angle: 45, speeds: [3, 6] }],
    },
    chart: Chart { width, height, water: rows.join("").bytes.map(symbol => symbol == '.') },
    cell_miles: 1,
    forecast: Forecast {
      zone_cells: 1,
      columns: width,
      rows: height,
      period_minutes: 60,
      periods: periods.size,
      winds: periods.join("").replace(" ", "").bytes.map(wind_for),
    },
    start: cell(0, 0),
    goal: cell(width - 1, height - 1),
  }
}
