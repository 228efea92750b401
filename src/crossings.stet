// The legs that take a ship from one block into the next.
import masks
import ./arrivals { Known }
import ./blocks { Block, Edge, Rim, Shore, lanes }
import ./chart { Cell, Heading, line_meets }
import ./forecast { Minute, never_minute }
import ./lines { Line, never_line }
import ./outlook { Outlook }
import ./sea { Sea }
import ./timeline { Timeline }
import ./untried { Untried, nothing_untried }

// A time in which the ship can enter another block: its legs may begin at `from`, and have to end
// before `until`. They end in the spell that `closes` then. Those that would begin at the `horizon`
// or later can be put off.
pub data Opening { from: Minute, until: Minute, closes: Minute, horizon: Minute }

// The way to one of a block's rims, past any other zones that a leg touches. A leg has at most four
// cells between its ends.
pub type Passage {
  pub readonly block: Block,
  pub readonly rim: Rim,
  beside: [Size; 4] = [0; 4],
  beside_count: Size = 0,
}

// For a leg from a block's edge to a neighbor.
pub inline fn Passage.toward(sea: Sea, from: Block, edge: Edge, heading: Heading) -> Passage {
  block = from.neighbor(heading)
  rim = Rim { edge: edge.opposite() }
  if not heading.is_diagonal() { return Passage { block, rim } }
  one = sea.zone_of(Block { ..from, row: block.row })
  other = sea.zone_of(Block { ..block, row: from.row })
  Passage { block, rim, beside: [one, other, 0, 0], beside_count: 2 }
}

// For a straight line between two cells that are within a leg's reach.
pub fn Passage.between(sea: Sea, from: Cell, to: Cell) -> Passage {
  forecast = sea.voyage.forecast
  block = sea.blocks.around(to)
  var passage = Passage { block, rim: sea.blocks.area(block).rim_with(to, from).0 }
  ends = [forecast.zone_at(from.x, from.y), sea.zone_of(block)]
  dx = Int(to.x) - from.x
  dy = Int(to.y) - from.y
  for y in min(dy, 0)..=max(dy, 0) {
    for x in min(dx, 0)..=max(dx, 0) {
      if not line_meets(dx, dy, x, y) { continue }
      zone = forecast.zone_at(Int(from.x) + x, Int(from.y) + y)
      if ends.has(zone) { continue }
      passage.beside[passage.beside_count] = zone
      passage.beside_count += 1
    }
  }

  passage
}

// Calls `visit` for each of a passage's openings from `from` on, as far as the outlook goes.
// Returns what's left untried, by this or by `visit`. The caller sees to it that the
// block which the ship leaves is open.
pub inline fn each_opening(
  sea: Sea,
  passage: Passage,
  from: Minute,
  outlook: Outlook,
  visit: fn(Opening) -> Untried,
) -> Untried {
  Outlook { resumes, due, horizon, until, .. } = outlook
  zone = sea.zone_of(passage.block)
  var now = max(from, resumes), spare = outlook.spare_openings
  while now < until {
    if now >= horizon or spare == 0 { return Untried { from: now } }

    // Each opening makes a page, so only a few are tried before they're due.
    if now > due { spare -= 1 }
    spell = sea.spells.at_or_after(zone, now)
    var opens = max(now, spell.opens), closes = spell.closes
    for other in passage.beside[..passage.beside_count] {
      beside = sea.spells.at_or_after(other, now)
      opens = max(opens, beside.opens)
      closes = min(closes, beside.closes)
    }

    opening = Opening { from: opens, until: min(closes, until), closes: spell.closes, horizon }
    if opening.from < opening.until {
      untried = visit(opening)
      if untried != nothing_untried { return untried }
    }

    now = max(opens, closes)
  }

  nothing_untried
}

// New candidates for a rim: `line` has one for each of the bits in `cells`.
pub data Sailed { line: Line, cells: u64, untried: Untried }

// Some legs out of a block that all take the same passage.
pub trait Exit {
  // None of them begins before this minute.
  first(self) -> Minute

  // Finds those that fit in an opening, and reach the passage's rim sooner than was known.
  sail(self, sea: Sea, opening: Opening, edit timeline: Timeline, known: Known) -> Sailed
}

// The ways across an edge to one line of cells. For each, `ready` has the minute from which a ship
// can leave for each of those cells. None of those is before `from`.
pub data Crossing<ways> { from: Minute, headings: [Heading; ways], ready: [Line; ways] }

// The three ways to the next cells, from those of the edge that were reached at `from` or later.
// `line` has the edge's minutes. Returns none if land is in the way of them all.
pub inline fn across(edge: Edge, line: Line, from: Minute, shore: Shore) -> Crossing<3>? {
  clear = shore.inside[Int(edge)] & shore.outside[Int(edge)]
  cells = clear & masks.bitmask_x64(k => line[k] >= from)
  if cells == 0 { return none }
  var straight = never_line, lower = never_line, higher = never_line
  for k in 0..lanes {
    straight[k] = if (cells >> k) & 1 != 0 { line[k] } else { never_minute }
  }

  for k in 0..lanes {
    lower[k] = if k + 1 < lanes { straight[k + 1] } else { never_minute }
  }

  for k in 0..lanes {
    higher[k] = if k > 0 { straight[k - 1] } else { never_minute }
  }

  for k in 0..lanes {
    lower[k] = if (clear >> k) & 1 != 0 { lower[k] } else { never_minute }
  }

  for k in 0..lanes {
    higher[k] = if (clear >> k) & 1 != 0 { higher[k] } else { never_minute }
  }

  Crossing {
    from,
    headings: [edge.outward, edge.lower, edge.higher],
    ready: [straight, lower, higher],
  }
}

pub Crossing<ways> is Exit {
  inline fn first(self) -> Minute { @from }

  inline fn sail(
    self,
    sea: Sea,
    opening: Opening,
    edit timeline: Timeline,
    known: Known,
  ) -> Sailed {
    before = known.line()
    var best = never_line, now = opening.from, improved: u64 = 0
    for k in 0..lanes { best[k] = min(before[k], opening.until) }
    var is_stalled = false, untried = nothing_untried
    while @can_improve(best, now, sea.estimate.side) {
      if is_stalled {
        now = @next_chance(sea, best, now, opening.horizon, edit timeline)
        if now >= opening.until { break }
      }

      if now >= opening.horizon {
        untried = Untried { from: opening.horizon }
        break
      }

      run = timeline.run_at(sea, now)
      legs = sea.paces.all[run.pace].legs
      is_stalled = false
      for way in 0..ways {
        minutes = legs[Int(@headings[way])]
        is_stalled |= minutes == never_minute
        for k in 0..lanes {
          arrival = min(best[k], max(@ready[way][k], now) + minutes)
          best[k] = if @ready[way][k] < run.until { arrival } else { best[k] }
        }
      }

      improved = masks.bitmask_x64(k => best[k] < min(before[k], opening.until))
      now = run.until
    }

    Sailed { line: best, cells: improved, untried }
  }
}

// Whether the fastest leg of all would improve on `best`, if it began at `now` or later.
inline fn Crossing.can_improve(self, best: Line, now: Minute, fastest_leg: Minute) -> Bool {
  var first = never_line
  for way in 0..ways {
    for k in 0..lanes { first[k] = min(first[k], @ready[way][k]) }
  }

  masks.bitmask_x64(k => max(first[k], now) + fastest_leg < best[k]) != 0
}

// The first minute from `now` on at which the ship can sail a way that might improve on `best`. If
// that isn't before the horizon, it may return an earlier minute that isn't either.
inline fn Crossing.next_chance(
  self,
  sea: Sea,
  best: Line,
  now: Minute,
  horizon: Minute,
  edit timeline: Timeline,
) -> Minute {
  var next = never_minute
  for way in 0..ways {
    limit = min(next, last_useful(@ready[way], best, now, sea.estimate.side))
    if limit <= now { continue }
    chance = timeline.next_chance(sea, @headings[way], now, min(limit, horizon))
    if chance < limit { next = chance }
  }

  next
}

// No leg that begins at or after the returned minute can improve on `best`.
inline fn last_useful(ready: Line, best: Line, now: Minute, fastest_leg: Minute) -> Minute {
  var last: Minute = 0
  for k in 0..lanes {
    last =
      max(last, if best[k].saturating_sub(fastest_leg) > max(ready[k], now) { best[k] } else { 0 })
  }

  last
}

// The one leg past a corner from a cell that's reached at the minute `ready`. It ends in the cell
// with the number `lane`.
pub data Corner { ready: Minute, heading: Heading, lane: Size }

pub Corner is Exit {
  inline fn first(self) -> Minute { @ready }

  inline fn sail(
    self,
    sea: Sea,
    opening: Opening,
    edit timeline: Timeline,
    known: Known,
  ) -> Sailed {
    to_beat = min(known.minute(@lane), opening.until)
    var best = to_beat, now = opening.from, untried = nothing_untried
    while now + sea.estimate.side < best {
      now = timeline.next_chance(sea, @heading, now, min(best, opening.horizon))
      if now >= best { break }
      if now >= opening.horizon {
        untried = Untried { from: opening.horizon }
        break
      }

      run = timeline.run_at(sea, now)
      best = min(best, now + sea.paces.all[run.pace].legs[Int(@heading)])
      now = run.until
    }

    cells = u64(Int(best < to_beat)) << @lane
    Sailed { line: [best; lanes], cells, untried }
  }
}
