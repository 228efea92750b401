// Winds that change with place and time. The chart is divided into square zones and time into
// periods, and each zone has one wind for each period.
import ./chart { Side }
import ./ship { Wind }

pub const max_minutes = 1_000_000  // Nearly two years. A thread's queue has a bucket for each.

pub type Minute = u32 where it <= max_minutes
pub type Count = Int where 1 <= it <= max_minutes

// `winds` has a period after a period, each as rows of zones from the north.
pub data Forecast {
  zone_cells: Side,
  columns: Side,
  rows: Side,
  period_minutes: Count,
  periods: Count,
  winds: List<Wind>,
} where periods * period_minutes <= max_minutes, winds.size == periods * rows * columns

// The first minute that the forecast doesn't cover.
pub fn Forecast.end(self) -> Minute { u32(@periods * @period_minutes) }

pub fn Forecast.zone_count(self) -> Int { @rows * @columns }

pub fn Forecast.wind_in_zone(self, zone: Int, period: Int) -> Wind {
  @winds[period * @zone_count() + zone]
}

pub fn Forecast.wind_at(self, x: Int, y: Int, minute: Int) -> Wind {
  @wind_in_zone(y / @zone_cells * @columns + x / @zone_cells, minute / @period_minutes)
}
