// The problem to solve, and its rules in their plainest form.
import ./chart { Cell, Chart, Heading }
import ./forecast { Forecast, Minute }
import ./ship { Miles, Ship, Wind }

// The ship is at `start` at minute 0.
pub data Voyage {
  ship: Ship,
  chart: Chart,
  cell_miles: Miles,
  forecast: Forecast,
  start: Cell,
  goal: Cell,
  berth: Minute = 0,  // the berth at the goal is free from this minute on
}
  where forecast.columns == chart.width.ceil_div(forecast.zone_cells),
    forecast.rows == chart.height.ceil_div(forecast.zone_cells),
    forecast.winds.suit(ship),
    chart.is_water(start.x, start.y),
    chart.is_water(goal.x, goal.y)

// The wind that the forecast was given for a cell in a period, if it has one. The rules below are
// about these winds, and not about the stand-ins that the program stores.
pub spec fn Voyage.given_wind(self, x: Int, y: Int, period: Int) -> Wind? {
  row = period * @forecast.rows + y / @forecast.zone_cells
  @forecast.winds.given().get(row * @forecast.columns + x / @forecast.zone_cells)
}

// There is water in this cell, and at this minute its wind is known and within the ship's limit.
pub spec fn Voyage.is_harmless(self, x: Int, y: Int, minute: Int) -> Bool {
  @chart.is_water(x, y)
    and 0 <= minute < @forecast.periods * @forecast.period_minutes
    and @given_wind(x, y, minute / @forecast.period_minutes) is some(wind)
    and wind.knots <= @ship.wind_limit
}

// That's so of each cell that a leg touches.
pub spec fn Voyage.is_clear(self, from: Cell, heading: Heading, minute: Int) -> Bool {
  opaque

  claim if result {
    @is_harmless(from.x, from.y, minute)
      and @is_harmless(from.x + heading.dx, from.y + heading.dy, minute)
  } by {
    prove heading.touches(0, 0) and heading.touches(heading.dx, heading.dy)
  }

  every y in min(heading.dy, 0)..=max(heading.dy, 0) {
    every x in min(heading.dx, 0)..=max(heading.dx, 0) {
      if heading.touches(x, y) { @is_harmless(from.x + x, from.y + y, minute) }
    }
  }
}

// How long the speed table says that a leg takes, if the ship can sail it at all.
pub spec fn Voyage.given_leg_minutes(self, from: Cell, heading: Heading, departure: Int) -> Int? {
  @minutes_in(try @given_wind(from.x, from.y, departure / @forecast.period_minutes), heading)
}

pub spec fn Voyage.minutes_in(self, wind: Wind, heading: Heading) -> Int? {
  if not @ship.steers(heading) { return none }
  ship.minutes_to_cross(@cell_miles, heading, @ship.speed(heading.course, wind))
}

// Whether the ship may be in a cell at a minute.
pub fn Voyage.is_open(self, x: Int, y: Int, minute: Int) -> Bool {
  claim result == @is_harmless(x, y, minute)

  @chart.is_water(x, y)
    and 0 <= minute < @forecast.end()
    and not @ship.forbids(@wind_in_period(x, y, minute / @forecast.period_minutes))
}

// Whether it may be there at every minute from `first` to `last`.
pub fn Voyage.stays_open(self, x: Int, y: Int, first: Minute, last: Minute) -> Bool {
  require first <= last
  claim result == every minute in first..=last { @is_harmless(x, y, minute) }

  if not @chart.is_water(x, y) or last >= @forecast.end() { return false }
  period_minutes = @forecast.period_minutes
  for period in Int(first) / period_minutes..Int(last) / period_minutes + 1 {
    invariant every minute in first..=last {
      minute / period_minutes >= period or @is_harmless(x, y, minute)
    }

    if @ship.forbids(@wind_in_period(x, y, period)) {
      spec during = max(period * period_minutes, first)
      prove first <= during <= last and during / period_minutes == period
      return false
    }
  }

  true
}

// A ship that reaches the goal at this minute can stay there until its berth is free.
pub spec fn Voyage.is_fair_stay(self, since: Int) -> Bool {
  since >= @berth or every minute in since..=@berth { @is_harmless(@goal.x, @goal.y, minute) }
}

pub fn Voyage.can_await_berth(self, since: Minute) -> Bool {
  claim result == @is_fair_stay(since)

  since >= @berth or @stays_open(@goal.x, @goal.y, since, @berth)
}

// Whether each cell that a leg touches is water.
pub fn Voyage.is_afloat(self, from: Cell, heading: Heading) -> Bool {
  claim result or every minute: Int { not @is_clear(from, heading, minute) }

  heading.touches_only((x, y) => @chart.is_water(Int(from.x) + x, Int(from.y) + y))
}

// Whether it may be in each cell that a leg touches, at every minute from `first` to `last`.
pub fn Voyage.stays_clear(self, from: Cell, heading: Heading, first: Minute, last: Minute) -> Bool {
  require first <= last
  claim result == every minute in first..=last { @is_clear(from, heading, minute) }

  is_clear =
    heading.touches_only((x, y) => @stays_open(Int(from.x) + x, Int(from.y) + y, first, last))
  prove every minute in first..=last { not is_clear or @is_clear(from, heading, minute) } by {
    unfold @is_clear(from, heading, minute)
  }

  is_clear
}

// How long a leg takes, or none if the ship can't sail that way in this wind.
pub fn Voyage.leg_minutes(self, from: Cell, heading: Heading, departure: Int) -> Int? {
  claim if @is_harmless(from.x, from.y, departure) {
    result == @given_leg_minutes(from, heading, departure)
  }

  if not @ship.steers(heading) { return none }
  wind = @wind_in_period(from.x, from.y, departure / @forecast.period_minutes)
  ship.minutes_to_cross(@cell_miles, heading, @ship.speed(heading.course, wind))
}

fn Voyage.wind_in_period(self, x: Int, y: Int, period: Int) -> Wind {
  claim @given_wind(x, y, period) is some(given) and @ship.is_same_wind(given, result)

  @forecast.wind_in_period(x, y, period)
}
