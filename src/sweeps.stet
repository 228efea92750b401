// Finds the earliest minute for every cell of a block in a steady wind, a row of cells at a time.
// Minutes are bytes that count from the start of a window of time, and stop at `far`.
import masks
import cpu/simd512
import ./blocks { Area, Edge, Shore, lanes }
import ./chart { Heading }
import ./paces { Pace, far, max_short_leg }

pub type Row = [u8; lanes]
pub type Grid = [Row; lanes]

pub const far_row: Row = [far; lanes]

// Sets `reached` to the earliest minutes for a ship that can leave cells at the minutes in `ready`,
// and each edge's cells at those in `seeds`. It's quicker if told that all of `ready` is far.
pub inline fn spread(
  ready: Grid,
  is_blank: Bool,
  seeds: [Row; 4],
  pace: Pace,
  shore: Shore,
  area: Area,
  edit reached: Grid,
) {
  if shore.is_open {
    spread_in_open(ready, is_blank, seeds, pace, area, edit reached)
  } else {
    spread_near_land(ready, seeds, pace, shore, area, edit reached)
  }
}

// With shortcuts, a quickest way through open water needs only three neighboring headings, in any
// order. So it can go along its row first, and then only south or only north. For the same reason,
// it gains nothing by straying into the lanes past the block's width.
inline fn spread_in_open(
  ready: Grid,
  is_blank: Bool,
  seeds: [Row; 4],
  pace: Pace,
  area: Area,
  edit reached: Grid,
) {
  Area { width, height, .. } = area
  [north, north_east, _, south_east, south, south_west, _, north_west] = pace.shortcuts
  in_block = u64.max_value() >> (lanes - width)
  eastward = pace.eastward
  var westward = far_row
  for x in 0..lanes { westward[x] = pace.westward[lanes - width + x] }

  top = along_both_ways(earliest(ready[0], seeds[Int(Edge.north)]), pace, in_block)
  bottom = along_both_ways(earliest(ready[height - 1], seeds[Int(Edge.south)]), pace, in_block)
  var down = earliest(top, from_ends(seeds, 0, eastward, westward))
  var up = earliest(bottom, from_ends(seeds, height - 1, eastward, westward))
  reached[0] = down
  reached[height - 1] = up

  // Each row waits for the one before, so the two sweeps run side by side, and pass in the middle.
  for y in 1..height.ceil_div(2) {
    z = height - 1 - y
    var upper = from_ends(seeds, y, eastward, westward)
    var lower = from_ends(seeds, z, eastward, westward)
    if not is_blank {
      upper = earliest(upper, along_both_ways(ready[y], pace, in_block))
      lower = earliest(lower, along_both_ways(ready[z], pace, in_block))
    }

    down = next_row(upper, down, south_west, south, south_east)
    up = next_row(lower, up, north_west, north, north_east)
    reached[y] = down
    reached[z] = if y == z { earliest(down, up) } else { up }
  }

  for z in height.ceil_div(2)..height {
    y = height - 1 - z
    down = next_row(reached[z], down, south_west, south, south_east)
    up = next_row(reached[y], up, north_west, north, north_east)
    reached[z] = down
    reached[y] = up
  }
}

// Sails along a row from the seeds at its two ends.
inline fn from_ends(seeds: [Row; 4], y: Int, eastward: Row, westward: Row) -> Row {
  earliest(after(eastward, seeds[Int(Edge.west)][y]), after(westward, seeds[Int(Edge.east)][y]))
}

// Sailing one way can't help unless some cell is earlier than the next one that way.
inline fn along_both_ways(start: Row, pace: Pace, in_block: u64) -> Row {
  var row = copy start
  if earlier(moved(start, 1), start) & in_block != 0 { row = along(row, pace, 1) }
  if earlier(moved(start, -1), start) & in_block != 0 { row = along(row, pace, -1) }
  row
}

inline fn next_row(row: Row, last: Row, to_west: u8, straight: u8, to_east: u8) -> Row {
  earliest(
    earliest(row, after(last, straight)),
    earliest(after(moved(last, 1), to_east), after(moved(last, -1), to_west)),
  )
}

// Sails east, or west if `dx` is -1, in strides that double.
inline fn along(start: Row, pace: Pace, dx: Int) -> Row {
  var row = copy start
  row = earliest(row, after(moved(row, dx), pace.straight_on(dx, 1)))
  row = earliest(row, after(moved(row, 2 * dx), pace.straight_on(dx, 2)))
  row = earliest(row, after(moved(row, 4 * dx), pace.straight_on(dx, 4)))
  row = earliest(row, after(moved(row, 8 * dx), pace.straight_on(dx, 8)))
  row = earliest(row, after(moved(row, 16 * dx), pace.straight_on(dx, 16)))
  earliest(row, after(moved(row, 32 * dx), pace.straight_on(dx, 32)))
}

// Land can force a way to double back, so this sweeps south and north until nothing changes.
simd fn spread_near_land(
  ready: Grid,
  seeds: [Row; 4],
  pace: Pace,
  shore: Shore,
  area: Area,
  edit reached: Grid,
) {
  simd512.enable()
  Area { width, height, .. } = area
  for y in 0..height {
    var row = copy ready[y]
    if y == 0 { row = earliest(row, seeds[Int(Edge.north)]) }
    if y == height - 1 { row = earliest(row, seeds[Int(Edge.south)]) }
    row = earliest(row, only([seeds[Int(Edge.west)][y]; lanes], 1))
    reached[y] = earliest(row, only([seeds[Int(Edge.east)][y]; lanes], u64(1) << (width - 1)))
  }

  _ = sweep_near_land(pace, shore, height, 1, true, edit reached)
  while sweep_near_land(pace, shore, height, -1, false, edit reached)
    and sweep_near_land(pace, shore, height, 1, false, edit reached) {}
}

// Goes south, or north if `dy` is -1, and returns whether a cell improved. After the first sweep,
// only a row that improved can improve along itself.
inline fn sweep_near_land(
  pace: Pace,
  shore: Shore,
  height: Int,
  dy: Int,
  is_first: Bool,
  edit reached: Grid,
) -> Bool {
  (to_west, straight, to_east): (Heading, Heading, Heading) = if dy > 0 {
    (:south_west, :south, :south_east)
  } else {
    (:north_west, :north, :north_east)
  }

  var last = far_row, has_improved = false
  for step in 0..height {
    y = if dy > 0 { step } else { height - 1 - step }
    behind = shore.squares_above(if dy > 0 { y } else { y + 1 })
    minutes = side_minutes(pace, straight, shore.rows[y], behind | behind <<% 1)
    var row = earliest(reached[y], sum(last, minutes))
    row = earliest(row, only(after(moved(last, 1), pace.shortcuts[Int(to_east)]), behind <<% 1))
    row = earliest(row, only(after(moved(last, -1), pace.shortcuts[Int(to_west)]), behind))
    if is_first or earlier(row, reached[y]) != 0 {
      has_improved = true
      row = along_near_land(along_near_land(row, pace, shore, y, 1), pace, shore, y, -1)
      reached[y] = row
    }

    last = row
  }

  has_improved
}

// Like `along`, with each stride's minutes in a lane of their own, since land blocks some of them.
inline fn along_near_land(start: Row, pace: Pace, shore: Shore, y: Int, dx: Int) -> Row {
  // These have a bit for each cell that can be entered across a square of water.
  above = shore.squares_above(y) <<% Int(dx > 0)
  below = shore.squares_above(y + 1) <<% Int(dx > 0)
  one = side_minutes(pace, if dx > 0 { :east } else { :west }, shore.rows[y], above | below)
  can_zigzag = (above & moved_bits(above, dx)) | (below & moved_bits(below, dx))
  two = earliest(sum(one, moved(one, dx)), only([pace.straight_on(dx, 2); lanes], can_zigzag))

  var row = copy start
  loop {
    near = earliest(sum(moved(row, dx), one), sum(moved(row, 2 * dx), two))
    if earlier(near, row) == 0 { return row }
    row = earliest(row, near)
    row = earliest(row, sum(moved(row, 2 * dx), two))
    four = sum(two, moved(two, 2 * dx))
    row = earliest(row, sum(moved(row, 4 * dx), four))
    eight = sum(four, moved(four, 4 * dx))
    row = earliest(row, sum(moved(row, 8 * dx), eight))
    sixteen = sum(eight, moved(eight, 8 * dx))
    row = earliest(row, sum(moved(row, 16 * dx), sixteen))
    row = earliest(row, sum(moved(row, 32 * dx), sum(sixteen, moved(sixteen, 16 * dx))))
  }
}

// The minutes to enter each cell across a side. A shortcut needs a square of water to tack in.
inline fn side_minutes(pace: Pace, heading: Heading, water: u64, has_room: u64) -> Row {
  earliest(
    only([pace.direct[Int(heading)]; lanes], water),
    only([pace.shortcuts[Int(heading)]; lanes], has_room),
  )
}

// Moves `ready` on to the window that begins after `window` minutes. A cell that was reached by
// then is ready at once, and others when a short leg that began by then ends. Returns whether any
// such leg is under way.
pub simd fn carry_over(
  reached: Grid,
  window: u8,
  pace: Pace,
  shore: Shore,
  area: Area,
  edit ready: Grid,
) -> Bool {
  [north, north_east, east, south_east, south, south_west, west, north_west] = pace.short_legs
  var above = far_row, here = departures(reached[0], window, shore.rows[0]), under_way = far_row
  for y in 0..area.height {
    below = departures(reached[y + 1], window, shore.rows[y + 1])
    up = shore.squares_above(y)
    down = shore.squares_above(y + 1)
    var ends = earliest(here, earliest(after(above, south), after(below, north)))
    ends = earliest(ends, earliest(after(moved(here, 1), east), after(moved(here, -1), west)))
    ends = earliest(ends, only(after(moved(above, 1), south_east), up <<% 1))
    ends = earliest(ends, only(after(moved(above, -1), south_west), up))
    ends = earliest(ends, only(after(moved(below, 1), north_east), down <<% 1))
    ends = earliest(ends, only(after(moved(below, -1), north_west), down))
    row = only(earliest(sooner(ends, max_short_leg), sooner(ready[y], window)), shore.rows[y])
    ready[y] = row
    under_way = earliest(under_way, only(row, ~earlier(here, far_row)))
    above = here
    here = below
  }

  earlier(under_way, far_row) != 0
}

// The minutes in the window, counted from `max_short_leg` before its end. A leg that begins any
// earlier also ends in the window.
inline fn departures(reached: Row, window: u8, water: u64) -> Row {
  only(sooner(after(reached, far - window), far - max_short_leg), water)
}

// A bit for each lane in which `a` is the earlier.
pub inline fn earlier(a: Row, b: Row) -> u64 { masks.bitmask_x64(x => a[x] < b[x]) }

pub inline fn earliest(a: Row, b: Row) -> Row {
  var row = far_row
  for x in 0..lanes { row[x] = min(a[x], b[x]) }
  row
}

inline fn sum(a: Row, b: Row) -> Row {
  var row = far_row
  for x in 0..lanes { row[x] = a[x].saturating_add(b[x]) }
  row
}

inline fn after(row: Row, minutes: u8) -> Row { sum(row, [minutes; lanes]) }

// Counts from a later start. What's past becomes 0, and what's far stays so.
inline fn sooner(from: Row, minutes: u8) -> Row {
  var row = far_row
  for x in 0..lanes {
    row[x] = if from[x] == far { far } else { from[x].saturating_sub(minutes) }
  }

  row
}

// The lanes whose bits aren't set become far.
pub inline fn only(from: Row, bits: u64) -> Row {
  var row = far_row
  for x in 0..lanes {
    row[x] = if (bits >> x) & 1 != 0 { from[x] } else { far }
  }

  row
}

// Moves each lane `dx` cells to the east.
inline fn moved(from: Row, dx: Int) -> Row {
  var row = far_row
  for x in 0..lanes {
    row[x] = if 0 <= x - dx < lanes { from[x - dx] } else { far }
  }

  row
}

inline fn moved_bits(bits: u64, dx: Int) -> u64 {
  if dx > 0 { bits <<% 1 } else { bits >> 1 }
}
