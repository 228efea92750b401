// Minutes for a whole line of cells at once, as the search works on them, keeps them and mails
// them.
import masks
import ./blocks { lanes }
import ./chart { max_reach }
import ./forecast { Minute, never_minute }
import ./paces { far }
import ./sweeps { Row, far_row }

// A minute for each cell in a row or along an edge.
pub type Line = [Minute; lanes]
pub type Lines = [Line; lanes]

pub const never_line: Line = [never_minute; lanes]

// The minutes on a block's rims, by their depth and their edge.
pub type Rims = [[Line; 4]; max_reach]

pub const never_rims: Rims = [[never_line; 4]; max_reach]

// A ship can wait, so an earlier minute counts as 0. `never_minute` is past the end of any window.
pub inline fn counted_from(line: Line, now: Minute) -> Row {
  claim every k in 0..lanes { result[k] == min(max(line[k] - now, 0), far) }

  var row = far_row
  for k in 0..lanes { row[k] = u8(min(max(line[k], now) - now, far)) }
  row
}

// Lowers these cells of the line to their minutes in the row, which count from `now`.
pub inline fn record(row: Row, cells: u64, now: Minute, edit line: Line) {
  for k in 0..lanes {
    line[k] = if (cells >> k) & 1 != 0 { min(now + row[k], line[k]) } else { line[k] }
  }
}

// The cells whose bits aren't set are never reached.
pub inline fn only(line: Line, cells: u64) -> Line {
  claim every k in 0..lanes {
    result[k] == if has_bit(cells, k) { line[k] } else { never_minute }
  }

  var kept = never_line
  for k in 0..lanes {
    kept[k] = if (cells >> k) & 1 != 0 { line[k] } else { never_minute }
  }

  kept
}

pub inline fn first_from(line: Line, from: Minute) -> Minute {
  claim every minute in line { minute < from or result <= minute }
  claim result == never_minute or (result >= from and line.has(result))

  var first = never_minute
  for k in 0..lanes {
    first = min(first, if line[k] >= from { line[k] } else { never_minute })
  }

  first
}

// A bit for each cell that's reached before this minute.
pub inline fn before(line: Line, end: Minute) -> u64 { masks.bitmask_x64(k => line[k] < end) }
