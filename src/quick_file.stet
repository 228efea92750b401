// Reads a voyage on all cores, a window at a time, without ever holding its text. It gives up on
// any mistake, on a chart whose rows aren't evenly spaced, and on a file that changes meanwhile.
// voyage_file.parse then has the last word.
import cores
import io
import masks
import ./chart { Bits, Chart, HeadingCount, Patch, Side, patch_side }
import ./forecast { Forecast, Winds, max_minutes }
import ./packed_winds { PackedWinds, Piece }
import ./ship { Wind }
import ./voyage { Voyage }
import ./voyage_file { Reader }
import ./wind_kinds { WindKinds }
import ./wind_rows { WindRows, margin }

pub type Source = file(read io.File) | memory([u8])

// A thread takes a part of the file at a time, and reads it in windows that stay in its cache.
pub data Portions { part_bytes: Int = 2 << 20, window_bytes: Int = 64 << 10 }
  where part_bytes >= 1, window_bytes >= 1

// The settings before the chart, and those after it, each have to fit in this many bytes.
const settings_bytes = 16 << 10

type Unusual {}

pub fn read(
  source: Source,
  portions: Portions = Portions {},
  headings: HeadingCount = 8,
) -> Voyage? {
  claim if result is some(voyage) { voyage.ship.headings == headings }

  match source {
    :file(file) => file.fail_if_changed(() => read_or_fail(source, portions, headings))
    :memory(_) => read_or_fail(source, portions, headings)
  } catch _ {
    none
  }
}

fn read_or_fail(source: Source, portions: Portions, headings: HeadingCount) -> Voyage {
  claim if succeeds { result.ship.headings == headings }

  head = source.lines_at(0)
  var reader = Reader(head)
  ship = reader.ship(headings)
  cell_miles = reader.cell_miles()
  (width, height) = reader.chart_size()
  _ = reader.peek()
  (chart, chart_end) = read_chart(source, portions, skip_lines(head, reader), width, height)

  // Beginning at the chart's last line feed keeps a byte order mark from passing for a file's own.
  middle = source.lines_at(chart_end - 1)
  reader = Reader(middle)
  start = reader.water_cell("start", chart)
  goal = reader.water_cell("goal", chart)
  (zone_cells, period_minutes) = reader.forecast_scale()
  columns = width.ceil_div(zone_cells)
  rows = height.ceil_div(zone_cells)

  kinds = WindKinds(ship)
  parts = read_parts(source, portions, chart_end - 1 + skip_lines(middle, reader), columns, kinds)
  periods = count_periods(parts, rows, period_minutes)
  winds = join(parts, kinds)
  forecast = Forecast { zone_cells, columns, rows, period_minutes, periods, winds }
  Voyage { ship, chart, cell_miles, forecast, start, goal }
}

// Returns where the first line that the reader hasn't read begins.
fn skip_lines(text: Str, reader: Reader) -> Size {
  var at: Size = 0
  for _ in 0..reader.lines_read { at += text.bytes[at..].find_or_end('\n') + 1 }
  at
}

// Returns the chart, and where the line after it begins.
fn read_chart(
  source: Source,
  portions: Portions,
  at: Size,
  width: Side,
  height: Side,
) -> (Chart, Size) {
  var after_row = [u8(0); 1]
  source.read_exactly(at + width, edit after_row)
  ending: Str = if after_row[0] == '\r' { "\r\n" } else { "\n" }
  stride = width + ending.size
  if at + height * stride > source.size() { fail Unusual {} }

  part_rows = portions.part_bytes.ceil_div(stride).round_up(patch_side)
  window_rows = portions.window_bytes.ceil_div(stride).round_up(8)
  parts = cores.map(List.filled_by(height.ceil_div(part_rows), i => i * part_rows), first => {
    var window = List.filled(min(window_rows, patch_side) * stride + patch_side, u8(0))
    var band = List<Bits>.filled(width.ceil_div(patch_side), [0; patch_side])
    var found = List<Patch>()
    for top in first..min(first + part_rows, height) by patch_side {
      rows = min(patch_side, height - top)
      for y in 0..rows by window_rows {
        count = min(window_rows, rows - y)
        source.read_exactly(at + (top + y) * stride, edit window[..count * stride])
        if not read_chart_rows(window, width, ending, y, count, edit band) { fail Unusual {} }
      }

      for edit bits in band {
        bits[rows..].fill(0)
        found.push(Patch.of(bits))
      }
    }

    found
  })

  var patches = List<Patch>()
  for part in take parts { patches.append(part) }
  (Chart { width, height, patches }, at + height * stride)
}

// Sets `count` rows of a band of patches, from row `first` on. Returns false for any other text.
simd fn read_chart_rows(
  window: [u8],
  width: Side,
  ending: Str,
  first: Int,
  count: Int,
  edit band: [Bits],
) -> Bool {
  // Only a dot on the chart is read as water, and each one is.
  claim every column, bits in band {
    every y in 0..count {
      is_water_in(window, y * (width + ending.size), width, column, bits.get(first + y) else 0)
    }
  }

  stride = width + ending.size
  var wrong: u64 = 0
  for column, edit bits in band {
    on_chart = u64.max_value() >> max((column + 1) * patch_side - width, 0)
    for y in 0..count {
      cells = window[y * stride + column * patch_side..][..patch_side]
      water = masks.bitmask_x64(k => cells[k] == '.')
      wrong |= ~(water | masks.bitmask_x64(k => cells[k] == '#')) & on_chart
      bits[first + y] = water & on_chart
    }
  }

  wrong == 0 and every y in 0..count { window[y * stride + width..].starts_with(ending) }
}

// Whether `water` has the dots in one column of patches, for the row whose text begins at `row`.
spec fn is_water_in(window: [u8], row: Int, width: Side, column: Int, water: u64) -> Bool {
  every k in 0..patch_side {
    x = column * patch_side + k
    has_bit(water, k) == (x < width and window.get(row + x) == '.')
  }
}

// A `minute` line, or with no minute the `end` line, and how many of its part's rows precede it.
type Mark { minute: u32?, rows_before: u32 }

// The lines that begin in one range of the forecast's bytes.
type Part { marks: List<Mark>, rows: Int, pieces: List<Piece>, listed: List<Wind> }

fn read_parts(
  source: Source,
  portions: Portions,
  at: Size,
  columns: Side,
  kinds: WindKinds,
) -> List<Part> {
  claim if succeeds {
    every part in result { is_packed_by(part.pieces, kinds) }
  }

  size = source.size()
  part_bytes = min(portions.part_bytes, max((size - at) / 8, portions.window_bytes))
  starts = List.filled_by(max(size - at, 0).ceil_div(part_bytes), i => at + i * part_bytes)
  cores.map(starts, start => {
    // A wind takes at least four bytes, and the last row may run on past the part.
    var winds = WindRows(columns, kinds, part_bytes / 4 + columns)
    var marks = List<Mark>()
    var rows: u32 = 0
    each_line(source, portions, start, min(start + part_bytes, size), (window, line_start) => {
      invariant winds.kinds == kinds

      if winds.read(window, line_start) is some(next) {
        rows += 1
        return next
      }

      bytes = window[line_start..].cut('\n').0
      line = (bytes.utf8() else fail Unusual {}).trim()
      if line == "end" {
        marks.push(Mark { minute: none, rows_before: rows })
      } else if line.words().first() == "minute" {
        minute = line["minute".size..].trim().to_int() else fail Unusual {}
        marks.push(Mark { minute: u32.of(minute) else fail Unusual {}, rows_before: rows })
      } else if not voyage_file.is_skipped(line) {
        winds.add(voyage_file.parse_wind_row(line, columns), kinds)
        rows += 1
      }

      line_start + bytes.size + 1
    })

    (pieces, listed) = winds.finish()
    Part { marks, rows, pieces, listed }
  })
}

// Calls `read` for each line that begins from `start` up to `end`, with a window that has all of
// the line, a line feed on each side, and a margin. It returns where the next line begins.
inline fn each_line<E>(
  source: Source,
  portions: Portions,
  start: Size,
  end: Size,
  read: fn([u8], Size) -> Size fails E,
) {
  size = source.size()
  if size < end { fail Unusual {} }  // The file has shrunk.
  var window = List.filled(min(portions.window_bytes, size - start) + 2 * margin + 2, u8(0))

  // Each window begins at a line feed, except that the first may begin inside a line.
  var at = start - 1
  while at + 1 < end {
    var count = min(window.size - 2 * margin - 1, size - at)
    source.read_exactly(at, edit window[margin..margin + count])
    if at + count == size {
      window[margin + count] = '\n'
      count += 1
    }

    text = window[margin..margin + count]
    last = text.find_last('\n') else count
    if last == 0 {
      window.grow_by(window.size, 0)
      continue
    }

    var next = text.find_or_end('\n') + 1
    while next <= last and at + next < end { next = read(window, margin + next) - margin }
    at += last
  }
}

// Checks that each period has its minute and its rows, and that `end` comes last.
fn count_periods(parts: [Part], rows: Side, period_minutes: Int) -> Int {
  var periods = 0, rows_before = 0, has_ended = false
  for part in parts {
    for mark in part.marks {
      if has_ended or rows_before + mark.rows_before != periods * rows { fail Unusual {} }
      match mark.minute {
        some(minute) if minute == periods * period_minutes => periods += 1
        some(_) => fail Unusual {}
        none => has_ended = true
      }
    }

    rows_before += part.rows
  }

  is_whole = has_ended and rows_before == periods * rows
  if not is_whole or not 1 <= periods * period_minutes <= max_minutes { fail Unusual {} }
  periods
}

spec fn is_packed_by(pieces: [Piece], kinds: WindKinds) -> Bool {
  every piece in pieces { piece.kinds == kinds }
}

fn join(take parts: List<Part>, kinds: WindKinds) -> Winds {
  proved require every part in parts { is_packed_by(part.pieces, kinds) }

  var pieces = List<Piece>(), listed = List<Wind>()
  listed.reserve(parts.sum(part => part.listed.size))
  for part in take parts {
    listed.extend(part.listed)
    pieces.append(take part.pieces)
  }

  if wind_rows.can_pack(kinds) { :packed(PackedWinds(kinds, pieces)) } else { :listed(listed) }
}

fn Source.size(self) -> Size {
  match self {
    :file(file) => file.size()
    :memory(bytes) => bytes.size
  }
}

fn Source.read_exactly(self, at: Int, edit into: [u8]) {
  match self {
    :file(file) => if file.read_at(at, edit into) != into.size { fail Unusual {} }
    :memory(bytes) => into.copy_from(bytes.slice(at, at + into.size) else fail Unusual {})
  }
}

// The whole lines among the next few kilobytes.
fn Source.lines_at(self, at: Int) -> Text {
  var bytes = List.filled((@size() - at).clamp(0, settings_bytes), u8(0))
  @read_exactly(at, edit bytes)
  bytes.truncate((bytes.find_last('\n') else fail Unusual {}) + 1)
  bytes.into_text() else fail Unusual {}
}
