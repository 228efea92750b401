// Recovers the route from a finished search. Candidates don't say where they came from, which keeps
// them small, so this looks for a neighbor that leads to each one.
//
// Only states that can be on a best route match, and every search leaves those with the same
// minutes. So the route doesn't depend on the order of the work, or on the blocks.
import ./blocks { Area, Edge }
import ./chart { Cell, Heading, eight_headings }
import ./flood { Flood, Line, Task, first_from }
import ./forecast { Minute }
import ./paces { never_minute }
import ./route { Leg }
import ./sea { Place, Sea }
import ./timeline { Timeline }

// The search keeps only a block's edges, so each block on the route is flooded again.
type Replay { area: Area, flood: Box<Flood>, timeline: Timeline, next_door: Timeline }

// `edges_of` returns what the search found on a place's edges, if it got there.
pub fn legs_to(sea: Sea, arrival: Minute, edges_of: fn(Place) -> [Line; 4]?) -> List<Leg> {
  var legs = List<Leg>(), to = sea.voyage.goal, minute = arrival
  var replay = Replay {
    area: Area { left: 0, top: 0, width: 1, height: 1 },
    flood: Box.of(Flood()),
    timeline: Timeline(),
    next_door: Timeline(),
  }

  while minute > 0 {
    if legs.is_empty() or not replay.area.has(to) { replay.enter(sea, to, minute, edges_of) }
    (leg, reached) = replay.step_back(sea, to, minute, edges_of)
    legs.push(leg)
    to = leg.from
    minute = reached
  }

  legs.reverse()
  legs
}

// Floods the cell's block, up to the minute at which the route is there.
fn Replay.enter(
  edit self,
  sea: Sea,
  cell: Cell,
  minute: Minute,
  edges_of: fn(Place) -> [Line; 4]?,
) {
  place = place_of(sea, cell, minute) else panic("the route is in allowed weather")
  var edges = edges_of(place) else panic("the search reached each state on the route")
  has_start = place == sea.start_place()
  from = if has_start { 0 } else { first_on(edges) }
  task = Task { block: place.block, from, until: minute + 1, has_start, keeps_all: true }
  @area = sea.blocks.area(place.block)
  _ = @flood.value.run(sea, task, edit @timeline, edit edges)
}

simd fn first_on(edges: [Line; 4]) -> Minute {
  var first = never_minute
  for line in edges { first = min(first, first_from(line, 0)) }
  first
}

// Returns the leg that ends in this state, and the minute at which its first cell was reached.
fn Replay.step_back(
  edit self,
  sea: Sea,
  to: Cell,
  arrival: Minute,
  edges_of: fn(Place) -> [Line; 4]?,
) -> (Leg, Minute) {
  for heading in eight_headings {
    x = u16.of(Int(to.x) - heading.dx) else continue
    y = u16.of(Int(to.y) - heading.dy) else continue
    from = Cell { x, y }
    if @area.has(from) {
      reached = @flood.value.minutes[y - @area.top][x - @area.left]
      departure = latest_departure(sea, edit @timeline, heading, reached, arrival) else continue
      if (@flood.value.shore.can_leave(y - @area.top, heading) >> (x - @area.left)) & 1 == 1 {
        return (Leg { from, to, heading, departure, arrival }, reached)
      }
    } else if sea.voyage.chart.is_water(x, y) {
      place = place_of(sea, from, arrival) else continue
      reached = on_edge(edges_of(place) else continue, sea.blocks.area(place.block), from)
      if reached >= arrival { continue }
      @next_door.turn_to(sea, sea.zone_of(place.block), reached)
      departure = latest_departure(sea, edit @next_door, heading, reached, arrival) else continue
      leg = Leg { from, to, heading, departure, arrival }
      if is_clear(sea, leg) { return (leg, reached) }
    }
  }

  panic("every state but the first comes from a neighbor")
}

// Returns none if the cell's weather is forbidden at this minute.
fn place_of(sea: Sea, cell: Cell, minute: Minute) -> Place? {
  block = sea.blocks.around(cell)
  spell = sea.spells.at_or_after(sea.zone_of(block), minute)
  if spell.opens <= minute { Place { block, closes: spell.closes } } else { none }
}

fn on_edge(edges: [Line; 4], area: Area, cell: Cell) -> Minute {
  x = cell.x - area.left
  y = cell.y - area.top
  if y == 0 { return edges[Int(Edge.north)][x] }
  if y == area.height - 1 { return edges[Int(Edge.south)][x] }
  edges[Int(if x == 0 { Edge.west } else { Edge.east })][y]
}

// Whether the leg's other cells are water, and stay open while it lasts.
fn is_clear(sea: Sea, leg: Leg) -> Bool {
  Leg { from, to, departure, arrival, .. } = leg
  [to, Cell { x: from.x, y: to.y }, Cell { x: to.x, y: from.y }].all(cell => {
    spell = sea.spells.at_or_after(sea.voyage.forecast.zone_at(cell.x, cell.y), arrival)
    spell.opens <= departure and sea.voyage.chart.is_water(cell.x, cell.y)
  })
}

// If several departures give this arrival, the latest is safe whenever any of them is.
inline fn latest_departure(
  sea: Sea,
  edit timeline: Timeline,
  heading: Heading,
  reached: Minute,
  arrival: Minute,
) -> Minute? {
  var latest: Minute? = none, now = reached
  while now < arrival {
    run = timeline.run_at(sea, now)
    departure = Int(arrival) - sea.paces.all[run.pace].legs[Int(heading)]
    if now <= departure < run.until { latest = u32(departure) }
    now = run.until
  }

  latest
}
