// Works out a block's states in one spell, from the minutes at which its edges were reached. It
// goes through time in windows, each of which has one pace and is short enough to count in bytes.
import masks
import cpu/simd512
import ./blocks { Area, Block, Edge, Shore, lanes }
import ./chart { Cell, Heading, eight_headings }
import ./forecast { Minute, never_minute }
import ./lines { Line, Lines, counted_from, first_from, never_line, record }
import ./paces { Pace, far, max_short_leg }
import ./sea { Sea }
import ./sweeps { Grid, Row, earlier, earliest, far_row }
import ./timeline { Timeline }
import ./untried { Untried, nothing_untried }

// The minutes from `from` up to `until` have to be in one spell.
pub data Task { block: Block, from: Minute, until: Minute, has_start: Bool, keeps_all: Bool }

// For each edge, whether a flood lowered any of its minutes. If it might have found more with a
// later `until`, that's `untried`.
pub data Flooded { improved: [Bool; 4], untried: Untried = nothing_untried }

pub inline fn Task.rest(self) -> Untried { Untried { from: @until, needs_flood: true } }

// A thread's scratch space.
pub type Flood {
  pub readonly block: Block = Block { column: 0, row: 0 },
  pub readonly area: Area = Area { left: 0, top: 0, width: 1, height: 1 },
  ready: Grid = [far_row; lanes],
  reached: Grid = [far_row; lanes],
  long_legs: LongLegs = LongLegs {},
  pub readonly shore: Shore = Shore(),
  minutes: Lines = [never_line; lanes],
}

pub fn Flood.new() -> Flood { Flood {} }

// Lowers the minutes in `edges` to the earliest that are possible. Those before `task.from` have to
// be so already.
pub simd fn Flood.run(
  edit self,
  sea: Sea,
  task: Task,
  edit timeline: Timeline,
  edit edges: [Line; 4],
) -> Flooded {
  simd512.enable()
  area = sea.blocks.area(task.block)
  @load(sea, task, edit timeline)
  var now = task.from, improved = [false; 4]
  loop {
    run = timeline.run_at(sea, now)
    pace = sea.paces.all[run.pace]
    window = u8(min(min(run.until, task.until) - now, far))
    end = now + window

    var seeds = [far_row; 4]
    for i in 0..4 { seeds[i] = counted_from(edges[i], now) }
    if @long_legs.are_used { @long_legs.arrive(now, area, edit @ready) }
    is_blank = now == task.from and not task.has_start
    sweeps.spread(@ready, is_blank, seeds, pace, @shore, area, edit @reached)

    var unsettled: u64 = 0
    for i, row in edges_of(@reached, area) {
      sooner = @shore.inside[i] & earlier(row, earliest(seeds[i], [window; lanes]))
      if sooner != 0 {
        record(row, sooner, now, edit edges[i])
        improved[i] = true
      }

      unsettled |= @shore.inside[i] & ~earlier(row, [window; lanes])
    }

    if task.keeps_all {
      for y in 0..area.height {
        cells = @shore.rows[y] & earlier(@reached[y], [window; lanes])
        record(@reached[y], cells, now, edit @minutes[y])
      }
    }

    var next = never_minute
    if unsettled != 0 or task.keeps_all {
      next = if end < task.until {
        @next_window(sea, pace, area, edges, now, window, run.until, task.until, edit timeline)
      } else {
        end
      }
    }

    if next == never_minute { return Flooded { improved } }
    if next >= task.until { return Flooded { improved, untried: task.rest() } }
    now = next
  }
}

// A cell's earliest minute from `task.from` on, after a task that `keeps_all`.
pub inline fn Flood.minute_at(self, cell: Cell) -> Minute {
  @minutes[cell.y - @area.top][cell.x - @area.left]
}

// Whether a leg between two of the block's cells touches no land.
pub inline fn Flood.is_clear(self, from: Cell, heading: Heading) -> Bool {
  (@shore.can_leave(from.y - @area.top, heading) >> (from.x - @area.left)) & 1 == 1
}

// Takes in the task's block, and tries no moves.
pub inline fn Flood.load(edit self, sea: Sea, task: Task, edit timeline: Timeline) {
  area = sea.blocks.area(task.block)
  timeline.turn_to(sea, sea.zone_of(task.block), task.from)
  @block = task.block
  @area = area
  @shore.survey(sea.voyage.chart, area)
  @long_legs.are_used = false
  for y in 0..area.height { @ready[y] = far_row }
  if task.has_start {
    @ready[sea.voyage.start.y - area.top][sea.voyage.start.x - area.left] = 0
  }

  if task.keeps_all {
    for y in 0..area.height { @minutes[y] = never_line }
  }
}

// Gets ready for the next window in which anything can happen, and returns when it begins. If that
// isn't before `until`, it may return any minute from `until` on. With none, it's `never_minute`.
inline fn Flood.next_window(
  edit self,
  sea: Sea,
  pace: Pace,
  area: Area,
  edges: [Line; 4],
  now: Minute,
  window: u8,
  pace_changes: Minute,
  until: Minute,
  edit timeline: Timeline,
) -> Minute {
  end = now + window
  if pace.has_long_legs {
    @long_legs.depart(@reached, pace, @shore, area, now, window, pace_changes)
  }

  if sweeps.carry_over(@reached, window, pace, @shore, area, edit @ready) { return end }
  var next = never_minute
  for edge in edges { next = min(next, first_from(edge, end)) }
  if @long_legs.are_used {
    for y in 0..area.height { next = min(next, first_from(@long_legs.ends[y], end)) }
  }

  // A new pace only matters if the ship can then sail a heading that leads somewhere new.
  for heading in eight_headings {
    if pace_changes < next and @has_more_water(area, heading) {
      next = min(next, timeline.next_chance(sea, heading, pace_changes, min(next, until)))
    }
  }

  next
}

// Whether a leg on this heading leads from a cell that the ship can be in to one that it can't yet.
inline fn Flood.has_more_water(self, area: Area, heading: Heading) -> Bool {
  for y in 0..area.height {
    leaving = earlier(@ready[y], far_row) & @shore.can_leave(y, heading)
    if leaving == 0 { continue }
    ends = if heading.dx < 0 { leaving >> 1 } else { leaving <<% heading.dx }
    if ends & ~earlier(@ready[y + heading.dy], far_row) != 0 { return true }
  }

  false
}

inline fn edges_of(grid: Grid, area: Area) -> [Row; 4] {
  var rows = [grid[0], far_row, grid[area.height - 1], far_row]
  for y in 0..area.height {
    rows[Int(Edge.east)][y] = grid[y][area.width - 1]
    rows[Int(Edge.west)][y] = grid[y][0]
  }

  rows
}

// The legs that are too long for `carry_over`, which are followed one at a time.
type LongLegs {
  are_used: Bool = false,
  ends: Lines = [never_line; lanes],  // the earliest that one ends in each cell

  // The cells that they have left from, in the run of one pace that lasts until this minute.
  departed: [u64; lanes] = [0; lanes],
  run_until: Minute = 0,
}

simd fn LongLegs.depart(
  edit self,
  reached: Grid,
  pace: Pace,
  shore: Shore,
  area: Area,
  now: Minute,
  window: u8,
  run_until: Minute,
) {
  if not @are_used { @ends[..area.height].fill(never_line) }
  if not @are_used or run_until != @run_until { @departed.fill(0) }
  @are_used = true
  @run_until = run_until
  for y in 0..area.height {
    leaving = earlier(reached[y], [window; lanes]) & shore.rows[y] & ~@departed[y]
    if leaving == 0 { continue }
    @departed[y] |= leaving
    for heading in eight_headings {
      minutes = pace.legs[Int(heading)]
      if minutes <= max_short_leg { continue }
      var cells = leaving & shore.can_leave(y, heading)
      if cells == 0 { continue }

      // Each new pace sends the ship out of every cell again, but most legs lead nowhere new.
      known = earlier(reached[y + heading.dy], [window; lanes])
      cells &= ~(if heading.dx < 0 { known <<% 1 } else { known >> heading.dx })
      while cells != 0 {
        x = masks.first_set_bit(cells)
        cells = masks.clear_first_set_bit(cells)
        edit end = @ends[y + heading.dy][x + heading.dx]
        end = min(end, now + reached[y][x] + minutes)
      }
    }
  }
}

simd fn LongLegs.arrive(self, now: Minute, area: Area, edit ready: Grid) {
  for y in 0..area.height { ready[y] = earliest(ready[y], counted_from(@ends[y], now)) }
}
