// Works out a block's states in one spell, for a ship of 16 or 32 headings. The sweeps only know
// the eight neighbors, so this is Dijkstra's search, which takes each cell once.
import masks
import cpu/simd512
import ./blocks { Area, BlockSide, Edge, each_rim, lanes }
import ./chart { Cell, Chart, Heading, Reach, max_reach }
import ./crossings { Crossing }
import ./flood { Flooded, Task }
import ./forecast { Minute, never_minute }
import ./lines { Lines, Rims, before, first_from, never_line, only }
import ./paces { Legs }
import ./sea { Sea }
import ./ship { Ship }
import ./timeline { Timeline }

// A leg from any of a block's cells ends in the block or in this margin around it.
const margin = max_reach

pub const max_leap_block_side: BlockSide = lanes - 2 * margin

// A column or a row of the block, counted from the outside of its margin.
type Inside = Int where margin <= it < lanes - margin

// For each heading, the cells that a leg touches. Each byte is a row of the square around its
// start.
const footprints: [u64; 32] = {
  var all = [u64(0); 32]
  for i, heading in Heading.all {
    for bit in 0..64 {
      if heading.touches(bit % 8 - margin, bit / 8 - margin) { all[i] |= u64(1) << bit }
    }
  }

  all
}

// A thread's scratch space. Its grids have the block and the margin, whose minutes mean nothing.
pub type LeapFlood {
  pub readonly area: Area = Area { left: 0, top: 0, width: 1, height: 1 },
  minutes: Lines = [never_line; lanes],
  water: [u64; lanes] = [0; lanes],
  is_open: Bool = false,                 // there's no land in the block or the margin
  unsettled: [u64; lanes] = [0; lanes],  // the cells whose legs haven't been tried
}

pub fn LeapFlood.new() -> LeapFlood { LeapFlood {} }

// Lowers the minutes in `rims` to the earliest that are possible. It only finds those from
// `task.from` up to `task.until`.
pub simd fn LeapFlood.run(
  edit self,
  sea: Sea,
  task: Task,
  edit timeline: Timeline,
  edit rims: Rims,
) -> Flooded {
  simd512.enable()
  reach = sea.voyage.ship.reach()
  @load(sea, task, edit timeline, rims)
  var now = task.from, waits = Waits {}
  while now < task.until {
    run = timeline.run_at(sea, now)
    legs = sea.paces.all[run.pace].legs
    end = min(run.until, task.until)
    waits.move_to(sea, end, task.until, edit timeline)

    // No leg can improve on a cell that's reached within the quickest leg's time from now.
    quickest = legs.min() else never_minute
    while now < end {
      next = u32(min(Int(now) + quickest, end))
      has_any = @settle_before(next, legs, waits.arrivals)
      now = if has_any { next } else { @first_unsettled() }
      if not task.keeps_all and @are_rims_settled(reach) {
        return Flooded { improved: @lower(reach, task, edit rims) }
      }
    }

    now = @first_unsettled()
  }

  if now == never_minute { return Flooded { improved: @lower(reach, task, edit rims) } }

  // A leg that couldn't end in time has left `task.until` in its cell, which only marks it.
  for edit row in @minutes[margin..margin + @area.height] {
    row = only(row, before(row, task.until))
  }

  @seed(sea, task, rims)
  Flooded { improved: @lower(reach, task, edit rims), untried: task.rest() }
}

// A cell's earliest minute from `task.from` on, if it's on a rim or the task `keeps_all`.
pub inline fn LeapFlood.minute_at(self, cell: Cell) -> Minute {
  (x, y) = @position_of(cell)
  @minutes[y][x]
}

// Whether a leg from one of the block's cells touches no land.
pub inline fn LeapFlood.is_clear(self, from: Cell, heading: Heading) -> Bool {
  (x, y) = @position_of(from)
  (@clear_headings(x, y) >> Int(heading)) & 1 != 0
}

inline fn LeapFlood.position_of(self, cell: Cell) -> (Inside, Inside) {
  (margin + Int(cell.x) - @area.left, margin + Int(cell.y) - @area.top)
}

// This many of the 32 headings lead out across an edge.
const most_ways = 15

// The legs that end in the line of cells that faces an edge, with `gap` lines in between, from the
// cells that were reached at `first` or later. Returns none if there aren't any.
pub inline fn LeapFlood.crossing(
  self,
  ship: Ship,
  edge: Edge,
  gap: Int,
  first: Minute,
) -> Crossing<most_ways>? {
  var crossing = Crossing {
    from: first,
    headings: [Heading.north; most_ways],
    ready: [never_line; most_ways],
  }

  var way = 0, has_any = false
  length = @area.length(edge)
  for heading in ship.all_headings() {
    depth = heading.dx * edge.outward.dx + heading.dy * edge.outward.dy - 1 - gap
    if not 0 <= depth < @area.depth(edge) { continue }
    sideways = if edge.outward.dx == 0 { heading.dx } else { heading.dy }
    for number in max(-sideways, 0)..min(length - sideways, length) {
      from = @area.cell_at(edge, depth, number)
      minute = @minute_at(from)
      if first <= minute < never_minute and @is_clear(from, heading) {
        crossing.ready[way][number + sideways] = minute
        has_any = true
      }
    }

    crossing.headings[way] = heading
    way += 1
  }

  if has_any { crossing } else { none }
}

pub fn LeapFlood.water_cells(self) -> Int {
  @water[margin..margin + @area.height].sum(row => (row & @columns()).count_ones())
}

inline fn LeapFlood.columns(self) -> u64 { (u64.max_value() >> (lanes - @area.width)) << margin }

// Takes in the task's block and its rims, and tries no moves.
pub inline fn LeapFlood.load(edit self, sea: Sea, task: Task, edit timeline: Timeline, rims: Rims) {
  area = sea.blocks.area(task.block)
  timeline.turn_to(sea, sea.zone_of(task.block), task.from)
  @area = area
  @survey(sea.voyage.chart)
  for y in 0..area.height { @minutes[margin + y] = never_line }
  @seed(sea, task, rims)
  for y in margin..margin + area.height {
    @unsettled[y] = @water[y] & @columns() & ~before(@minutes[y], task.from)
  }
}

inline fn LeapFlood.seed(edit self, sea: Sea, task: Task, rims: Rims) {
  area = @area
  each_rim(area, sea.voyage.ship.reach(), rim => {
    for number in 0..area.length(rim.edge) {
      (x, y) = area.offset(rim.edge, rim.depth, number)
      edit minute = @minutes[margin + y][margin + x]
      minute = min(minute, rims[rim.depth][Int(rim.edge)][number])
    }
  })

  if task.has_start {
    (x, y) = @position_of(sea.voyage.start)
    @minutes[y][x] = 0
  }
}

inline fn LeapFlood.survey(edit self, chart: Chart) {
  rows = @area.height + 2 * margin
  chart.copy_rows(Int(@area.left) - margin, Int(@area.top) - margin, edit @water[..rows])
  across = u64.max_value() >> (lanes - @area.width - 2 * margin)
  @is_open = @water[..rows].all(row => row & across == across)
}

// Tries the legs from each cell that's reached before `end`, and returns whether there was any. A
// leg takes its minutes in `legs`, or else the ship waits for another wind, and arrives as in
// `waited`.
inline fn LeapFlood.settle_before(edit self, end: Minute, legs: Legs, waited: Legs) -> Bool {
  var has_any = false
  for y in margin..margin + @area.height {
    if @unsettled[y] == 0 { continue }
    var cells = @unsettled[y] & before(@minutes[y], end)
    @unsettled[y] ^= cells
    has_any |= cells != 0
    while cells != 0 {
      @depart(masks.first_set_bit(cells), y, legs, waited)
      cells = masks.clear_first_set_bit(cells)
    }
  }

  has_any
}

inline fn LeapFlood.depart(edit self, x: Inside, y: Inside, legs: Legs, waited: Legs) {
  minute = @minutes[y][x]
  clear = @clear_headings(x, y)
  var arrivals: Legs = [never_minute; 32]
  for i in 0..32 {
    arrival = min(minute + legs[i], waited[i])
    arrivals[i] = if (clear >> i) & 1 != 0 { arrival } else { never_minute }
  }

  for i in 0..32 {
    edit end = @minutes[y + Heading.all[i].dy][x + Heading.all[i].dx]
    end = min(end, arrivals[i])
  }
}

// A bit for each heading on which a leg from this cell touches no land.
inline fn LeapFlood.clear_headings(self, x: Inside, y: Inside) -> u32 {
  if @is_open { return u32.max_value() }
  var around: u64 = 0
  for row in 0..2 * margin + 1 {
    around |= ((@water[y - margin + row] >> (x - margin)) & 0xff) << (8 * row)
  }

  masks.bitmask_x32(i => footprints[i] & ~around == 0)
}

inline fn LeapFlood.first_unsettled(self) -> Minute {
  var first = never_minute
  for y in margin..margin + @area.height {
    if @unsettled[y] != 0 {
      first = min(first, first_from(only(@minutes[y], @unsettled[y]), 0))
    }
  }

  first
}

inline fn LeapFlood.are_rims_settled(self, reach: Reach) -> Bool {
  middle = (@columns() << reach) & (@columns() >> reach)
  every y in 0..@area.height {
    @unsettled[margin + y]
        & (if reach <= y < @area.height - reach { ~middle } else { u64.max_value() })
      == 0
  }
}

// Other minutes may be those of a candidate that's still queued, whose own flood has to pass them
// on.
inline fn LeapFlood.lower(self, reach: Reach, task: Task, edit rims: Rims) -> [Bool; 4] {
  var improved = [false; 4]
  each_rim(@area, reach, rim => {
    for number in 0..@area.length(rim.edge) {
      (x, y) = @area.offset(rim.edge, rim.depth, number)
      edit known = rims[rim.depth][Int(rim.edge)][number]
      minute = @minutes[margin + y][margin + x]
      is_better = (task.from <= minute) & (minute < min(known, task.until))
      improved[Int(rim.edge)] |= is_better
      known = if is_better { minute } else { known }
    }
  })

  improved
}

// For each heading, the leg that ends first if the ship waits for a later wind.
type Waits { departures: Legs = [0; 32], arrivals: Legs = [0; 32] }

// Finds the legs that begin at `from` or later, which only ever rises. A heading with none that
// ends before `until` gets that as its arrival. A leg that's still to come stays the best, so a
// wind that's weeks away is only looked for once.
simd fn Waits.move_to(edit self, sea: Sea, from: Minute, until: Minute, edit timeline: Timeline) {
  simd512.enable()
  missed = masks.bitmask_x32(i => @departures[i] < from)
  for i in 0..32 {
    @arrivals[i] = if @departures[i] < from { until } else { @arrivals[i] }
    @departures[i] = if @departures[i] < from { until } else { @departures[i] }
  }

  var now = from
  loop {
    hopeful = missed & masks.bitmask_x32(i => now + sea.fastest[i] < @arrivals[i])
    if hopeful == 0 { return }
    run = timeline.run_at(sea, now)
    legs = sea.paces.all[run.pace].legs
    for i in 0..32 {
      @departures[i] = if now + legs[i] <= @arrivals[i] { now } else { @departures[i] }
      @arrivals[i] = min(@arrivals[i], now + legs[i])
    }

    now = run.until
    if hopeful & masks.bitmask_x32(i => legs[i] != never_minute) != 0 { continue }

    // The ship can't sail any heading that might still improve, so skip ahead to when it can.
    var next = until
    for i, heading in Heading.all {
      if (hopeful >> i) & 1 != 0 {
        next = min(next, timeline.next_chance(sea, heading, now, next))
      }
    }

    now = next
  }
}
