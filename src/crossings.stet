// The legs that take a ship from one block into the next.
import masks
import ./blocks { Block, Edge, Shore, lanes }
import ./chart { Heading }
import ./flood { Line, never_line }
import ./forecast { Minute }
import ./paces { never_minute }
import ./sea { Sea }
import ./timeline { Timeline }

// A time in which the ship can enter another block: its legs may begin at `from`, and have to end
// before `until`. They end in the spell that `closes` then.
pub data Opening { from: Minute, until: Minute, closes: Minute }

// Calls `visit` for each opening from `from` up to `until`, for a leg from a block to its neighbor.
// The caller sees to it that the block itself is open.
pub inline fn each_opening(
  sea: Sea,
  block: Block,
  heading: Heading,
  from: Minute,
  until: Minute,
  visit: fn(Opening),
) {
  target = block.neighbor(heading)
  zone = sea.zone_of(target)
  var now = from
  while now < until {
    spell = sea.spells.at_or_after(zone, now)
    var opens = max(now, spell.opens), closes = spell.closes
    if heading.is_diagonal() {
      one = sea.spells.at_or_after(sea.zone_of(Block { ..block, row: target.row }), now)
      other = sea.spells.at_or_after(sea.zone_of(Block { ..target, row: block.row }), now)
      opens = max(opens, max(one.opens, other.opens))
      closes = min(closes, min(one.closes, other.closes))
    }

    if opens < min(closes, until) {
      visit(Opening { from: opens, until: min(closes, until), closes: spell.closes })
    }

    now = max(opens, closes)
  }
}

// The three ways across an edge. For each, `ready` has the minute from which a ship can leave for
// each cell on the other side.
pub type Crossing { headings: [Heading; 3], ready: [Line; 3] }

// `line` has the minutes from which a ship can leave the edge's cells. Only `cells` are used.
pub inline fn Crossing.new(edge: Edge, line: Line, cells: u64, shore: Shore) -> Crossing {
  clear = shore.inside[Int(edge)] & shore.outside[Int(edge)]
  var straight = never_line, lower = never_line, higher = never_line
  for k in 0..lanes {
    straight[k] = if ((clear & cells) >> k) & 1 != 0 { line[k] } else { never_minute }
  }

  for k in 0..lanes {
    lower[k] = if k + 1 < lanes { straight[k + 1] } else { never_minute }
  }

  for k in 0..lanes {
    higher[k] = if k > 0 { straight[k - 1] } else { never_minute }
  }

  for k in 0..lanes {
    lower[k] = if (clear >> k) & 1 != 0 { lower[k] } else { never_minute }
  }

  for k in 0..lanes {
    higher[k] = if (clear >> k) & 1 != 0 { higher[k] } else { never_minute }
  }

  Crossing { headings: [edge.outward, edge.lower, edge.higher], ready: [straight, lower, higher] }
}

// Lowers the minutes of the cells on the other side. Returns a bit for each one that fell.
pub inline fn Crossing.sail(
  self,
  sea: Sea,
  opening: Opening,
  edit timeline: Timeline,
  edit known: Line,
) -> u64 {
  var best = never_line, now = opening.from, improved: u64 = 0
  for k in 0..lanes { best[k] = min(known[k], opening.until) }
  var is_stalled = false
  while @can_improve(best, now, sea.estimate.side) {
    if is_stalled {
      now = @next_chance(sea, best, now, edit timeline)
      if now >= opening.until { break }
    }

    run = timeline.run_at(sea, now)
    legs = sea.paces.all[run.pace].legs
    is_stalled = false
    for way in 0..3 {
      minutes = legs[Int(@headings[way])]
      is_stalled |= minutes == never_minute
      for k in 0..lanes {
        arrival = min(best[k], max(@ready[way][k], now) + minutes)
        best[k] = if @ready[way][k] < run.until { arrival } else { best[k] }
      }
    }

    improved = masks.bitmask_x64(k => best[k] < min(known[k], opening.until))
    now = run.until
  }

  for k in 0..lanes {
    known[k] = if (improved >> k) & 1 != 0 { best[k] } else { known[k] }
  }

  improved
}

// Whether the fastest leg of all would improve on `best`, if it began at `now` or later.
inline fn Crossing.can_improve(self, best: Line, now: Minute, fastest_leg: Minute) -> Bool {
  masks.bitmask_x64(k => {
    max(min(@ready[0][k], min(@ready[1][k], @ready[2][k])), now) + fastest_leg < best[k]
  }) != 0
}

// The first minute from `now` on at which the ship can sail a way that might improve on `best`.
inline fn Crossing.next_chance(
  self,
  sea: Sea,
  best: Line,
  now: Minute,
  edit timeline: Timeline,
) -> Minute {
  var next = never_minute
  for way in 0..3 {
    limit = min(next, last_useful(@ready[way], best, now, sea.estimate.side))
    if limit <= now { continue }
    chance = timeline.next_chance(sea, @headings[way], now, limit)
    if chance < limit { next = chance }
  }

  next
}

// No leg that begins at or after the returned minute can improve on `best`.
inline fn last_useful(ready: Line, best: Line, now: Minute, fastest_leg: Minute) -> Minute {
  var last: Minute = 0
  for k in 0..lanes {
    last =
      max(last, if best[k].saturating_sub(fastest_leg) > max(ready[k], now) { best[k] } else { 0 })
  }

  last
}

// The earliest that a diagonal out of a corner can end, or `known` if that's no later.
pub inline fn sail_from_corner(
  sea: Sea,
  heading: Heading,
  opening: Opening,
  edit timeline: Timeline,
  known: Minute,
) -> Minute {
  var best = min(known, opening.until), now = opening.from
  while now + sea.estimate.side < best {
    now = timeline.next_chance(sea, heading, now, best)
    if now >= best { break }
    run = timeline.run_at(sea, now)
    best = min(best, now + sea.paces.all[run.pace].legs[Int(heading)])
    now = run.until
  }

  if best < opening.until { best } else { known }
}
