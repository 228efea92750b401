// Shows that no route arrives earlier than the search's, or that there is none.
//
// A plain search lists each *stay* that the ship can make before that minute. It needs no proof,
// since a proved check then shows that no wait and no leg leads out of those stays, and that none
// of them lets the ship wait at the goal for its berth. This goes one cell at a time, and is far
// slower than the real search.
import parallel
import ./chart { Cell, Heading }
import ./forecast { Minute }
import ./route {
  Leg, Route, arrival_of, ends_in_time, has_more_headings, is_at_goal, is_fair_leg, is_route,
}
import ./spells { Spell, Spells }
import ./voyage { Voyage }

// No fair route reaches the goal earlier than this one. If there is none, then no route is fair.
pub spec fn is_best(voyage: Voyage, route: Route?) -> Bool {
  every legs: List<Leg> {
    if is_route(voyage, legs) {
      route is some(best) and arrival_of(best.legs) <= arrival_of(legs)
    }
  }
}

// However the ship can be at the goal at a minute from its berth's on, the best route ends no
// later.
pub proof fn ends_first(voyage: Voyage, best: Route?, legs: List<Leg>, minute: Int) {
  require is_best(voyage, best), best is none or best is some(found) and found.is_fair(voyage)
  require is_at_goal(voyage, legs, minute), minute >= voyage.berth
  claim best is some(found) and found.arrival() <= minute
}

// With more headings, the best route is never later, and there is one if there was with fewer.
pub proof fn is_never_worse(few: Voyage, many: Voyage, found: Route, best: Route?) {
  require has_more_headings(few, many), is_route(few, found.legs), is_best(many, best)
  claim best is some(better) and arrival_of(better.legs) <= arrival_of(found.legs)

  route.stays_fair(few, many, found.legs)
}

pub fn confirms(voyage: Voyage, route: Route?) -> Bool {
  claim if result { is_best(voyage, route) }

  prove every legs: List<Leg> {
    if is_route(voyage, legs) { arrival_of(legs) < voyage.forecast.end() }
  } by {
    if is_route(voyage, legs) { ends_in_time(voyage, legs) }
  }

  none_arrives_before(voyage, route?.reached() else voyage.forecast.end())
}

fn none_arrives_before(voyage: Voyage, limit: Minute) -> Bool {
  claim if result {
    every legs: List<Leg> {
      if is_route(voyage, legs) { arrival_of(legs) >= limit }
    }
  }

  limit == 0
    or not voyage.is_open(voyage.start.x, voyage.start.y, 0)
    or is_barrier(voyage, limit, explore(voyage, limit))
}

// The ship may be in a cell from the minute `from` up to `until`, in a spell that began at `opens`.
type Stay { cell: Cell, opens: Minute, from: Minute, until: Minute }

const no_stay = u32.max_value()

// A cell has at most one stay in each spell. The number of its first is in `firsts`, and those of
// any others are in `others`, by their `opens`.
type Stays {
  voyage: read Voyage,
  spells: Spells,
  firsts: List<u32>,
  others: Map<(Cell, Minute), u32> = Map(),
  all: List<Stay> = [],
}

spec fn Stays.cover(self, cell: Cell, minute: Int) -> Bool {
  any stay in @all { stay.cell == cell and stay.from <= minute < stay.until }
}

fn Stays.find(self, cell: Cell, minute: Int) -> Stay? {
  claim if result is some(stay) {
    @all.has(stay) and stay.cell == cell and stay.from <= minute < stay.until
  }

  stay = @all[try @number_at(cell, u32(minute))]
  if stay.cell == cell and stay.from <= minute < stay.until { stay } else { none }
}

// The cell's stay in the spell that has this minute, even if it begins later.
fn Stays.number_at(self, cell: Cell, minute: Minute) -> u32? {
  first = @firsts[cell.y * @voyage.chart.width + cell.x]
  if first == no_stay { return none }
  if @all[first].opens <= minute < @all[first].until { return first }
  try @others.get((cell, @spell_at(cell, minute).opens))
}

fn Stays.spell_at(self, cell: Cell, minute: Minute) -> Spell {
  @spells.at_or_after(@voyage.forecast.zone_at(cell.x, cell.y), minute)
}

// Whether these stays hold the start, and keep the ship from reaching the goal for good until the
// limit.
fn is_barrier(voyage: Voyage, limit: Minute, stays: Stays) -> Bool {
  claim if result {
    every legs: List<Leg> {
      if is_route(voyage, legs) { arrival_of(legs) >= limit }
    }
  }

  if stays.find(voyage.start, 0) is none { return false }
  verdicts =
    parallel.filled_by(stays.all.size, i => is_dead_end(voyage, limit, stays, stays.all[i]))
  if verdicts.has(false) { return false }

  // No wait leads out of the stays.
  prove are_sealed(voyage, limit, stays)

  // Nor does a leg. So a route that was early would end in one of them, where it has no berth.
  prove every stay in stays.all {
    has_no_berth(voyage, stay) and has_no_way_out(voyage, limit, stays, stay)
  }

  prove every legs: List<Leg> {
    if is_route(voyage, legs) { arrival_of(legs) >= limit }
  } by {
    if arrival_of(legs) < limit { stays_inside(voyage, limit, stays, legs, legs.size) }
  }

  true
}

fn is_dead_end(voyage: Voyage, limit: Minute, stays: Stays, stay: Stay) -> Bool {
  claim if result {
    has_no_berth(voyage, stay) and is_sealed(voyage, limit, stay)
  }

  claim if result and are_sealed(voyage, limit, stays) {
    has_no_way_out(voyage, limit, stays, stay)
  }

  not ends_voyage(voyage, stay)
    and (stay.until >= limit or not voyage.is_open(stay.cell.x, stay.cell.y, stay.until))
    and voyage.ship.all_headings()
      .all(heading => way_out(voyage, limit, stays, stay, heading) is none)
}

// Whether the stay is at the goal, and a ship that's there in its last minute can take its berth.
fn ends_voyage(voyage: Voyage, stay: Stay) -> Bool {
  stay.cell == voyage.goal and voyage.can_await_berth(stay.until - 1)
}

spec fn has_no_berth(voyage: Voyage, stay: Stay) -> Bool {
  stay.cell != voyage.goal or not voyage.is_fair_stay(stay.until - 1)
}

// The ship can't wait past the stay's end.
spec fn is_sealed(voyage: Voyage, limit: Int, stay: Stay) -> Bool {
  stay.until >= limit or not voyage.is_harmless(stay.cell.x, stay.cell.y, stay.until)
}

spec fn are_sealed(voyage: Voyage, limit: Int, stays: Stays) -> Bool {
  every stay in stays.all { is_sealed(voyage, limit, stay) }
}

// The ship can sail this leg from the stay, and end it before the limit.
spec fn leaves(voyage: Voyage, limit: Int, stay: Stay, leg: Leg) -> Bool {
  leg.from == stay.cell
    and stay.from <= leg.departure < stay.until
    and leg.arrival < limit
    and is_fair_leg(voyage, leg)
}

spec fn has_no_way_out(voyage: Voyage, limit: Int, stays: Stays, stay: Stay) -> Bool {
  every leg: Leg {
    if leaves(voyage, limit, stay, leg) { stays.cover(leg.to, leg.arrival) }
  }
}

// Finds the first leg on this heading that leaves the stay, and ends outside of all the stays.
fn way_out(voyage: Voyage, limit: Minute, stays: Stays, stay: Stay, heading: Heading) -> Leg? {
  claim if result is none and are_sealed(voyage, limit, stays) {
    every leg: Leg {
      if leg.heading == heading and leaves(voyage, limit, stay, leg) {
        stays.cover(leg.to, leg.arrival)
      }
    }
  }

  from = stay.cell
  to = Cell { x: try u16.of(Int(from.x) + heading.dx), y: try u16.of(Int(from.y) + heading.dy) }
  if not voyage.chart.is_water(to.x, to.y) { return none }

  var now = stay.from
  while now < stay.until {
    invariant if are_sealed(voyage, limit, stays) {
      every leg: Leg {
        if leg.heading == heading and leaves(voyage, limit, stay, leg) and leg.departure < now {
          stays.cover(leg.to, leg.arrival)
        }
      }
    }

    // If the ship can be there a minute from now, no leg adds anything until that stay is over.
    if stays.find(to, Int(now) + 1) is some(known) {
      now = known.until
      continue
    }

    // The wind is steady for a period, so a later leg in this one adds nothing to the first.
    leg = first_leg(voyage, limit, from, to, heading, now)

    // Most legs end in a stay, which is far quicker to see than whether they're safe.
    is_covered = leg is some(first) and stays.find(to, first.arrival) is not none
    if not is_covered {
      if leg is some(first) and voyage.stays_clear(from, heading, now, first.arrival) { return leg }

      // Land would rule out all of the later legs too.
      if not voyage.is_afloat(from, heading) { return none }
    }

    prove every later: Leg {
      if is_later_in_period(voyage, limit, later, from, heading, now)
          and are_sealed(voyage, limit, stays) {
        stays.cover(later.to, later.arrival)
      }
    }

    now = voyage.forecast.next_period(now)
  }

  none
}

spec fn is_later_in_period(
  voyage: Voyage,
  limit: Int,
  leg: Leg,
  from: Cell,
  heading: Heading,
  now: Int,
) -> Bool {
  leg.from == from
    and leg.heading == heading
    and now <= leg.departure
    and leg.departure / voyage.forecast.period_minutes == now / voyage.forecast.period_minutes
    and leg.arrival < limit
    and is_fair_leg(voyage, leg)
}

// The leg that leaves now, if the wind lets the ship end it before the limit. It may not be safe.
fn first_leg(
  voyage: Voyage,
  limit: Minute,
  from: Cell,
  to: Cell,
  heading: Heading,
  now: Minute,
) -> Leg? {
  proved require to.x - from.x == heading.dx and to.y - from.y == heading.dy
  claim every later: Leg {
    if is_later_in_period(voyage, limit, later, from, heading, now) {
      result is some(first)
        and first.arrival <= later.arrival
        and (every minute in now..=first.arrival { voyage.is_clear(from, heading, minute) })
        and every minute in first.arrival..=later.arrival { voyage.is_harmless(to.x, to.y, minute) }
    }
  }

  prove every later: Leg {
    if is_later_in_period(voyage, limit, later, from, heading, now) {
      voyage.is_harmless(from.x, from.y, now)
        and voyage.given_leg_minutes(from, heading, now) == later.arrival - later.departure
        and every minute in now..=later.arrival { voyage.is_clear(from, heading, minute) }
    }
  } by {
    prove voyage.is_clear(from, heading, later.departure)
    prove voyage.is_harmless(from.x, from.y, later.departure)
    prove every minute in now..=later.departure {
      minute / voyage.forecast.period_minutes == later.departure / voyage.forecast.period_minutes
    }
  }

  end = now + try voyage.leg_minutes(from, heading, now)
  if end >= limit { return none }
  Leg { from, to, heading, departure: now, arrival: u32(end) }
}

// A route that ends before the limit is in one of the stays after each of its legs.
proof fn stays_inside(voyage: Voyage, limit: Int, stays: Stays, legs: [Leg], count: Int) {
  require is_route(voyage, legs),
    0 <= count <= legs.size,
    count == 0 or legs[count - 1].arrival < limit
  require stays.cover(voyage.start, 0), are_sealed(voyage, limit, stays)
  require every stay in stays.all { has_no_way_out(voyage, limit, stays, stay) }
  decreases count
  claim if count == 0 {
    stays.cover(voyage.start, 0)
  } else {
    stays.cover(legs[count - 1].to, legs[count - 1].arrival)
  }

  if count > 0 { stays_inside(voyage, limit, stays, legs, count - 1) }
}

type Entry { minute: Minute, stay: u32 }

// Dijkstra's search, which stops early if it can end the voyage.
fn explore(voyage: Voyage, limit: Minute) -> Stays {
  Voyage { chart, forecast, .. } = voyage
  var stays = Stays {
    voyage,
    spells: Spells(forecast, voyage.ship),
    firsts: List.filled(chart.width * chart.height, no_stay),
  }

  var queue = Heap<Entry>()
  stays.reach(voyage.start, 0, limit, edit queue)
  while queue.pop(is_before) is some(entry) {
    stay = copy stays.all[entry.stay]
    if stay.from != entry.minute { continue }
    if ends_voyage(voyage, stay) { break }
    for heading in voyage.ship.all_headings() {
      var rest = copy stay
      while way_out(voyage, limit, stays, rest, heading) is some(leg) {
        stays.reach(leg.to, leg.arrival, limit, edit queue)
        rest.from = forecast.next_period(leg.departure)
      }
    }
  }

  stays
}

// Adds a stay that begins at this minute, or else moves the start of the one in the same spell.
fn Stays.reach(edit self, cell: Cell, minute: Minute, limit: Minute, edit queue: Heap<Entry>) {
  number = @number_at(cell, minute) else @add(cell, minute, limit)
  @all[number].from = minute
  queue.push(Entry { minute, stay: number }, is_before)
}

fn Stays.add(edit self, cell: Cell, from: Minute, limit: Minute) -> u32 {
  Spell { opens, closes } = @spell_at(cell, from)
  number = u32(@all.size)
  @all.push(Stay { cell, opens, from, until: min(closes, limit) })
  edit first = @firsts[cell.y * @voyage.chart.width + cell.x]
  if first == no_stay { first = number } else { @others[(cell, opens)] = number }
  number
}

fn is_before(a: Entry, b: Entry) -> Bool { a.minute < b.minute }
