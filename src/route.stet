// A route, and the check that every route passes before anyone sees it. The check shares none of
// the search's tables.
import parallel
import ./chart { Cell, Heading }
import ./forecast { Minute }
import ./voyage { Voyage }

// A straight move from one cell's center to another's. Between two legs, the ship waits where it
// is.
pub data Leg { from: Cell, to: Cell, heading: Heading, departure: Minute, arrival: Minute }

pub spec fn Leg.is_step(self) -> Bool {
  @to.x - @from.x == @heading.dx and @to.y - @from.y == @heading.dy
}

// After its legs, the ship waits at `goal` if the minute `berth` is still to come. Only
// `Route.checked` makes one.
pub type Route { pub readonly legs: List<Leg>, pub readonly goal: Cell, pub readonly berth: Minute }

// Returns none unless the ship can safely sail these legs from the start to the goal, and stay
// there until its berth is free.
pub fn Route.checked(voyage: Voyage, take legs: List<Leg>) -> Route? {
  claim if result is some(route) { route.legs == old legs and route.is_fair(voyage) }
  claim (result is not none) == is_route(voyage, old legs)

  if not voyage.is_open(voyage.start.x, voyage.start.y, 0) { return none }
  verdicts = parallel.filled_by(legs.size, i => {
    can_sail(voyage, cell_after(voyage, legs, i), minute_after(legs, i), legs[i])
  })

  if verdicts.has(false) { return none }
  if cell_after(voyage, legs, legs.size) != voyage.goal { return none }
  if not voyage.can_await_berth(minute_after(legs, legs.size)) { return none }
  Route { legs, goal: voyage.goal, berth: voyage.berth }
}

pub spec fn Route.is_fair(self, voyage: Voyage) -> Bool {
  is_route(voyage, @legs) and @goal == voyage.goal and @berth == voyage.berth
}

// When the ship reaches the goal, to stay.
pub fn Route.reached(self) -> Minute {
  claim result == arrival_of(@legs)

  minute_after(@legs, @legs.size)
}

// When it takes its berth, and the voyage is over.
pub fn Route.arrival(self) -> Minute {
  claim result == max(arrival_of(@legs), @berth)

  max(@reached(), @berth)
}

pub spec fn arrival_of(legs: [Leg]) -> Int { legs.last()?.arrival else 0 }

pub spec fn is_route(voyage: Voyage, legs: [Leg]) -> Bool {
  reaches_goal(voyage, legs) and voyage.is_fair_stay(arrival_of(legs))
}

// The legs join up, from the start to the goal, and each keeps the rules.
pub spec fn reaches_goal(voyage: Voyage, legs: [Leg]) -> Bool {
  voyage.is_harmless(voyage.start.x, voyage.start.y, 0)
    and (legs.last()?.to else voyage.start) == voyage.goal
    and every i, leg in legs {
      if i == 0 {
        leg.from == voyage.start and is_fair_wait(voyage, 0, leg)
      } else {
        leg.from == legs[i - 1].to and is_fair_wait(voyage, legs[i - 1].arrival, leg)
      } and is_fair_leg(voyage, leg)
    }
}

// The ship can stay where the leg begins, from minute `since` until it leaves.
pub spec fn is_fair_wait(voyage: Voyage, since: Int, leg: Leg) -> Bool {
  since <= leg.departure
    and every minute in since..=leg.departure { voyage.is_harmless(leg.from.x, leg.from.y, minute) }
}

// The ship steers the leg's heading, and takes just that long. In all of the cells that the leg
// touches, at any minute, there is water and the wind is within the ship's limit.
pub spec fn is_fair_leg(voyage: Voyage, leg: Leg) -> Bool {
  leg.is_step()
    and leg.departure < leg.arrival
    and voyage.given_leg_minutes(leg.from, leg.heading, leg.departure) is some(minutes)
    and leg.arrival == leg.departure + minutes
    and every minute in leg.departure..=leg.arrival {
      voyage.is_clear(leg.from, leg.heading, minute)
    }
}

fn cell_after(voyage: Voyage, legs: [Leg], count: Int) -> Cell {
  if count == 0 { voyage.start } else { legs[count - 1].to }
}

fn minute_after(legs: [Leg], count: Int) -> Minute {
  if count == 0 { 0 } else { legs[count - 1].arrival }
}

// Whether a ship that has been in `cell` from minute `since` can wait for this leg and sail it.
fn can_sail(voyage: Voyage, cell: Cell, since: Minute, leg: Leg) -> Bool {
  claim result
    == (leg.from == cell and is_fair_wait(voyage, since, leg) and is_fair_leg(voyage, leg))

  Leg { from, to, heading, departure, arrival } = leg
  from == cell
    and Int(to.x) == Int(from.x) + heading.dx
    and Int(to.y) == Int(from.y) + heading.dy
    and since <= departure < arrival
    and voyage.stays_open(from.x, from.y, since, departure)
    and voyage.stays_clear(from, heading, departure, arrival)
    and voyage.leg_minutes(from, heading, departure) == Int(arrival) - departure
}

// A route arrives before the forecast ends.
pub proof fn ends_in_time(voyage: Voyage, legs: [Leg]) {
  require is_route(voyage, legs)
  claim arrival_of(legs) < voyage.forecast.periods * voyage.forecast.period_minutes

  if legs.last() is some(leg) { prove voyage.is_clear(leg.from, leg.heading, leg.arrival) }
}

// The ship has sailed these legs, and has been safe at the goal from then until this minute.
pub spec fn is_at_goal(voyage: Voyage, legs: [Leg], minute: Int) -> Bool {
  reaches_goal(voyage, legs)
    and arrival_of(legs) <= minute
    and every now in arrival_of(legs)..=minute {
      voyage.is_harmless(voyage.goal.x, voyage.goal.y, now)
    }
}

// The voyage never ends before the berth is free, or with a wait in a gale or past the forecast.
pub proof fn ends_safely(voyage: Voyage, found: Route) {
  require found.is_fair(voyage)
  claim found.arrival() >= voyage.berth and is_at_goal(voyage, found.legs, found.arrival())
}

// The two voyages are the same, except that the second's ship may have more headings. Each may
// store its winds in its own way.
pub spec fn has_more_headings(few: Voyage, many: Voyage) -> Bool {
  few.ship.headings <= many.ship.headings
    and few.ship.wind_limit == many.ship.wind_limit
    and identical(few.ship.winds, many.ship.winds)
    and identical(few.ship.rows, many.ship.rows)
    and identical(few.chart, many.chart)
    and few.cell_miles == many.cell_miles
    and few.start == many.start
    and few.goal == many.goal
    and few.berth == many.berth
    and few.forecast.zone_cells == many.forecast.zone_cells
    and few.forecast.period_minutes == many.forecast.period_minutes
    and few.forecast.periods == many.forecast.periods
    and few.forecast.winds.given() == many.forecast.winds.given()
}

// More headings never lose a route.
pub proof fn stays_fair(few: Voyage, many: Voyage, legs: [Leg]) {
  require has_more_headings(few, many), is_route(few, legs)
  claim is_route(many, legs)

  prove every x: Int {
    every y: Int {
      every minute: Int {
        few.is_harmless(x, y, minute) == many.is_harmless(x, y, minute)
      }
    }
  }

  prove every leg in legs { is_fair_leg(many, leg) } by { leg_stays_fair(few, many, leg) }
}

proof fn leg_stays_fair(few: Voyage, many: Voyage, leg: Leg) {
  require has_more_headings(few, many), is_fair_leg(few, leg)
  claim is_fair_leg(many, leg)

  prove every x: Int {
    every y: Int {
      every minute: Int {
        few.is_harmless(x, y, minute) == many.is_harmless(x, y, minute)
      }
    }
  }

  prove every minute in leg.departure..=leg.arrival {
    many.is_clear(leg.from, leg.heading, minute)
  } by {
    prove few.is_clear(leg.from, leg.heading, minute)
    unfold few.is_clear(leg.from, leg.heading, minute)
  }
}

// A berth has no bearing on which legs reach the goal.
pub proof fn reaches_whatever_the_berth(one: Voyage, other: Voyage, legs: [Leg]) {
  require identical(other, Voyage { ..one, berth: other.berth })
  claim reaches_goal(one, legs) == reaches_goal(other, legs)

  prove every leg in legs {
    every minute: Int {
      one.is_clear(leg.from, leg.heading, minute) == other.is_clear(leg.from, leg.heading, minute)
    }
  } by {
    unfold one.is_clear(leg.from, leg.heading, minute)
    unfold other.is_clear(leg.from, leg.heading, minute)
  }
}
