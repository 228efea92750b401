// A route, and the check that every route passes before anyone sees it. The check shares none of
// the search's tables.
import parallel
import ./chart { Cell, Heading }
import ./forecast { Minute }
import ./voyage { Voyage }

// A move to a neighboring cell. Between two legs, the ship waits where it is.
pub data Leg { from: Cell, to: Cell, heading: Heading, departure: Minute, arrival: Minute }

// Only `Route.checked` makes one.
pub type Route { pub readonly legs: List<Leg> }

// Returns none unless the ship can safely sail these legs from the start to the goal.
pub fn Route.checked(voyage: Voyage, take legs: List<Leg>) -> Route? {
  claim if result is some(route) { route.legs == old legs }

  // The legs join up, from the start to the goal, and none is quicker or slower than the ship.
  claim if result is some(route) {
    cell_after(voyage, route.legs, route.legs.size) == voyage.goal and every i, leg in route.legs {
      leg.from == cell_after(voyage, route.legs, i)
        and leg.departure >= minute_after(route.legs, i)
        and leg.to.x - leg.from.x == leg.heading.dx
        and leg.to.y - leg.from.y == leg.heading.dy
        and voyage.leg_minutes(leg.from, leg.heading, leg.departure) is some(minutes)
        and leg.arrival == leg.departure + minutes
    }
  }

  // Wherever the ship is, at any minute, there is water and the wind is within its limit.
  claim if result is some(route) {
    is_harmless(voyage, voyage.start.x, voyage.start.y, 0)
      and every i, leg in route.legs { is_harmless_leg(voyage, minute_after(route.legs, i), leg) }
  }

  if not stays_open(voyage, voyage.start.x, voyage.start.y, 0, 0) { return none }
  verdicts = parallel.filled_by(legs.size, i => {
    can_sail(voyage, cell_after(voyage, legs, i), minute_after(legs, i), legs[i])
  })

  if verdicts.has(false) { return none }
  if cell_after(voyage, legs, legs.size) != voyage.goal { return none }
  Route { legs }
}

pub fn Route.arrival(self) -> Minute { minute_after(@legs, @legs.size) }

// This covers the wait from minute `since`, and then all of the cells that the leg touches.
spec fn is_harmless_leg(voyage: Voyage, since: Int, leg: Leg) -> Bool {
  (every minute in since..=leg.departure { is_harmless(voyage, leg.from.x, leg.from.y, minute) })
    and every minute in leg.departure..=leg.arrival {
      is_harmless(voyage, leg.from.x, leg.from.y, minute)
        and is_harmless(voyage, leg.from.x, leg.to.y, minute)
        and is_harmless(voyage, leg.to.x, leg.from.y, minute)
        and is_harmless(voyage, leg.to.x, leg.to.y, minute)
    }
}

spec fn is_harmless(voyage: Voyage, x: u16, y: u16, minute: Int) -> Bool {
  voyage.chart.is_water(x, y)
    and 0 <= minute < voyage.forecast.end()
    and voyage.forecast.wind_in_period(x, y, minute / voyage.forecast.period_minutes).knots
      <= voyage.ship.wind_limit
}

fn cell_after(voyage: Voyage, legs: [Leg], count: Int) -> Cell {
  if count == 0 { voyage.start } else { legs[count - 1].to }
}

fn minute_after(legs: [Leg], count: Int) -> Minute {
  if count == 0 { 0 } else { legs[count - 1].arrival }
}

// Whether a ship that has been in `cell` from minute `since` can wait for this leg and sail it.
fn can_sail(voyage: Voyage, cell: Cell, since: Minute, leg: Leg) -> Bool {
  claim if result { is_harmless_leg(voyage, since, leg) }

  Leg { from, to, heading, departure, arrival } = leg
  from == cell
    and Int(to.x) == Int(from.x) + heading.dx
    and Int(to.y) == Int(from.y) + heading.dy
    and since <= departure < arrival
    and stays_open(voyage, from.x, from.y, since, arrival)
    and stays_open(voyage, to.x, to.y, departure, arrival)
    and stays_open(voyage, from.x, to.y, departure, arrival)
    and stays_open(voyage, to.x, from.y, departure, arrival)
    and voyage.leg_minutes(from, heading, departure) == Int(arrival) - departure
}

fn stays_open(voyage: Voyage, x: u16, y: u16, first: Minute, last: Minute) -> Bool {
  claim if result {
    every minute in first..=last { is_harmless(voyage, x, y, minute) }
  }

  forecast = voyage.forecast
  voyage.chart.is_water(x, y)
    and last < forecast.end()
    and every period in Int(first) / forecast.period_minutes..=Int(last) / forecast.period_minutes {
      not voyage.ship.forbids(forecast.wind_in_period(x, y, period))
    }
}
