// Recovers the route from a finished search. Candidates don't say where they came from, which keeps
// them small, so this looks for a state that leads to each one.
//
// Only states that can be on a best route match, and every search leaves those with the same
// minutes. So the route doesn't depend on the order of the work, or on the blocks.
import ./any_flood { AnyFlood }
import ./blocks { Area }
import ./chart { Cell, Heading }
import ./flood { Task }
import ./forecast { Minute, never_minute }
import ./lines { Rims, first_from }
import ./route { Leg }
import ./sea { Place, Sea }
import ./timeline { Timeline }

// The search keeps only a block's rims, so each block on the route is flooded again.
type Replay { area: Area, flood: AnyFlood, timeline: Timeline, next_door: Timeline }

// `rims_of` returns what the search found on a place's rims, if it got there.
pub fn legs_to(sea: Sea, arrival: Minute, rims_of: fn(Place) -> Rims?) -> List<Leg> {
  ship = sea.voyage.ship
  clockwise = ship.all_headings().sorted_by(heading => heading.course)
  var legs = List<Leg>(), to = sea.voyage.goal, minute = arrival
  var replay = Replay {
    area: Area { left: 0, top: 0, width: 1, height: 1 },
    flood: AnyFlood(ship),
    timeline: Timeline(),
    next_door: Timeline(),
  }

  while minute > 0 {
    if legs.is_empty() or not replay.area.has(to) { replay.enter(sea, to, minute, rims_of) }
    (leg, reached) = replay.step_back(sea, clockwise, to, minute, rims_of)
    legs.push(leg)
    to = leg.from
    minute = reached
  }

  legs.reverse()
  legs
}

// Floods the cell's block, up to the minute at which the route is there.
fn Replay.enter(edit self, sea: Sea, cell: Cell, minute: Minute, rims_of: fn(Place) -> Rims?) {
  place = place_of(sea, cell, minute) else panic("the route is in allowed weather")
  var rims = rims_of(place) else panic("the search reached each state on the route")
  has_start = place == sea.start_place()
  from = if has_start { 0 } else { first_on(rims) }
  task = Task { block: place.block, from, until: minute + 1, has_start, keeps_all: true }
  @area = sea.blocks.area(place.block)
  _ = @flood.run(sea, task, edit @timeline, edit rims)
}

simd fn first_on(rims: Rims) -> Minute {
  var first = never_minute
  for edges in rims {
    for line in edges { first = min(first, first_from(line, 0)) }
  }

  first
}

// Returns the leg that ends in this state, and the minute at which its first cell was reached.
fn Replay.step_back(
  edit self,
  sea: Sea,
  headings: [Heading],
  to: Cell,
  arrival: Minute,
  rims_of: fn(Place) -> Rims?,
) -> (Leg, Minute) {
  for heading in headings {
    x = u16.of(Int(to.x) - heading.dx) else continue
    y = u16.of(Int(to.y) - heading.dy) else continue
    from = Cell { x, y }
    if @area.has(from) {
      if not @flood.is_clear(from, heading) { continue }
      reached = @flood.minute_at(from)
      departure = latest_departure(sea, edit @timeline, heading, reached, arrival) else continue
      return (Leg { from, to, heading, departure, arrival }, reached)
    } else if sea.voyage.chart.is_water(x, y) {
      place = place_of(sea, from, arrival) else continue
      rims = rims_of(place) else continue
      (rim, number) = sea.blocks.area(place.block).rim_with(from, to)
      reached = rims[rim.depth][Int(rim.edge)][number]
      if reached >= arrival { continue }
      @next_door.turn_to(sea, sea.zone_of(place.block), reached)
      departure = latest_departure(sea, edit @next_door, heading, reached, arrival) else continue
      leg = Leg { from, to, heading, departure, arrival }
      if is_clear(sea, leg) { return (leg, reached) }
    }
  }

  panic("every state but the first comes from another")
}

// Returns none if the cell's weather is forbidden at this minute.
fn place_of(sea: Sea, cell: Cell, minute: Minute) -> Place? {
  block = sea.blocks.around(cell)
  spell = sea.spells.at_or_after(sea.zone_of(block), minute)
  if spell.opens <= minute { Place { block, closes: spell.closes } } else { none }
}

// Whether the leg's cells are water, and stay open while it lasts.
fn is_clear(sea: Sea, leg: Leg) -> Bool {
  Leg { from, heading, departure, arrival, .. } = leg
  heading.touches_only((dx, dy) => {
    x = Int(from.x) + dx
    y = Int(from.y) + dy
    spell = sea.spells.at_or_after(sea.voyage.forecast.zone_at(x, y), arrival)
    spell.opens <= departure and sea.voyage.chart.is_water(x, y)
  })
}

// If several departures give this arrival, the latest is safe whenever any of them is.
inline fn latest_departure(
  sea: Sea,
  edit timeline: Timeline,
  heading: Heading,
  reached: Minute,
  arrival: Minute,
) -> Minute? {
  var latest: Minute? = none, now = reached
  while now < arrival {
    run = timeline.run_at(sea, now)
    departure = Int(arrival) - sea.paces.all[run.pace].legs[Int(heading)]
    if now <= departure < run.until { latest = u32(departure) }
    now = run.until
  }

  latest
}
