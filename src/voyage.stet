// The problem to solve, and its rules in their plainest form.
import ./chart { Cell, Chart, Heading }
import ./forecast { Forecast }
import ./ship { Miles, Ship }

// The ship is at `start` at minute 0.
pub data Voyage {
  ship: Ship,
  chart: Chart,
  cell_miles: Miles,
  forecast: Forecast,
  start: Cell,
  goal: Cell,
}
  where forecast.columns == chart.width.ceil_div(forecast.zone_cells),
    forecast.rows == chart.height.ceil_div(forecast.zone_cells),
    chart.is_water(start.x, start.y),
    chart.is_water(goal.x, goal.y)

// Whether the ship may be in a cell at a minute.
pub fn Voyage.is_open(self, x: Int, y: Int, minute: Int) -> Bool {
  @chart.is_water(x, y)
    and 0 <= minute < @forecast.end()
    and not @ship.forbids(@forecast.wind_at(x, y, minute))
}

// How long it takes to reach the next cell, or none if the ship can't sail that way in this wind.
pub fn Voyage.leg_minutes(self, from: Cell, heading: Heading, departure: Int) -> Int? {
  speed = @ship.speed(heading.degrees, @forecast.wind_at(from.x, from.y, departure))
  ship.minutes_to_cross(@cell_miles, heading.is_diagonal(), speed)
}
