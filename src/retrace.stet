// Recovers the route from a finished search. Candidates don't say where they came from, which keeps
// them small, so this looks for a neighbor that leads to each one.
//
// Only states that can be on a best route match, and every search leaves those with the same
// minutes. So the route doesn't depend on the order of the work, or on the blocks.
import ./blocks { Area }
import ./chart { Cell, Heading }
import ./flood { Flood, Line, Task, first_from }
import ./forecast { Minute }
import ./paces { never_minute }
import ./route { Leg }
import ./sea { Place, Sea }
import ./timeline { Timeline }

// `edges_of` returns what the search found on a place's edges, if it got there.
pub fn legs_to(sea: Sea, arrival: Minute, edges_of: fn(Place) -> [Line; 4]?) -> List<Leg> {
  var legs = List<Leg>(), replays = Replays {}, to = sea.voyage.goal, minute = arrival
  while minute > 0 {
    (leg, reached) = step_back(sea, edit replays, to, minute, edges_of)
    legs.push(leg)
    to = leg.from
    minute = reached
  }

  legs.reverse()
  legs
}

// Returns the leg that ends in this state, and the minute at which its first cell was reached.
fn step_back(
  sea: Sea,
  edit replays: Replays,
  to: Cell,
  arrival: Minute,
  edges_of: fn(Place) -> [Line; 4]?,
) -> (Leg, Minute) {
  for heading in Heading.all {
    x = Int(to.x) - heading.dx
    y = Int(to.y) - heading.dy
    if not sea.voyage.chart.is_water(x, y) { continue }
    from = Cell { x: u16(x), y: u16(y) }
    edit replay = replays.all[replays.find(sea, from, arrival, edges_of) else continue]
    reached = replay.flood.value.minutes[y - replay.area.top][x - replay.area.left]
    departure = replay.latest_departure(sea, heading, reached, arrival) else continue
    leg = Leg { from, to, heading, departure, arrival }
    if is_clear(sea, leg) { return (leg, reached) }
  }

  panic("every state but the first comes from a neighbor")
}

// Whether the leg's other cells are water, and stay open while it lasts.
fn is_clear(sea: Sea, leg: Leg) -> Bool {
  Leg { from, to, departure, arrival, .. } = leg
  [to, Cell { x: from.x, y: to.y }, Cell { x: to.x, y: from.y }].all(cell => {
    spell = sea.spells.at_or_after(sea.voyage.forecast.zone_at(cell.x, cell.y), arrival)
    spell.opens <= departure and sea.voyage.chart.is_water(cell.x, cell.y)
  })
}

// The search keeps only a block's edges, so the block is flooded again for the states inside it.
type Replay { area: Area, opens: Minute, flood: Box<Flood>, timeline: Timeline }

// If several departures give this arrival, the latest is safe whenever any of them is.
fn Replay.latest_departure(
  edit self,
  sea: Sea,
  heading: Heading,
  reached: Minute,
  arrival: Minute,
) -> Minute? {
  var latest: Minute? = none, now = reached
  while now < arrival {
    run = @timeline.run_at(sea, now)
    departure = Int(arrival) - sea.paces.all[run.pace].legs[Int(heading)]
    if now <= departure < run.until { latest = u32(departure) }
    now = run.until
  }

  latest
}

// A cell's neighbors are in up to four blocks.
const max_replays = 5

// The latest replays. They stay useful because the minutes that are asked about only go down.
type Replays { all: List<Replay> = [], oldest: Size = 0 }

// Finds or makes the replay that has this cell in the spell that includes this minute.
fn Replays.find(
  edit self,
  sea: Sea,
  cell: Cell,
  minute: Minute,
  edges_of: fn(Place) -> [Line; 4]?,
) -> Int? {
  if @all.find_where(replay => replay.area.has(cell) and replay.opens <= minute) is some(index) {
    return index
  }

  block = sea.blocks.around(cell)
  spell = sea.spells.at_or_after(sea.zone_of(block), minute)
  if spell.opens > minute { return none }
  place = Place { block, closes: spell.closes }
  var edges = try edges_of(place)
  has_start = place == sea.start_place()
  from = if has_start {
    0
  } else {
    edges.map(line => first_from(line, 0)).min() else never_minute
  }

  if from >= minute { return none }

  area = sea.blocks.area(block)
  index = @oldest
  @oldest = (index + 1) % max_replays
  if index == @all.size {
    @all.push(Replay { area, opens: 0, flood: Box.of(Flood()), timeline: Timeline() })
  }

  edit replay = @all[index]
  replay.area = area
  replay.opens = spell.opens
  task = Task { block, from, until: minute, has_start, keeps_all: true }
  _ = replay.flood.value.run(sea, task, edit replay.timeline, edit edges)
  index
}
