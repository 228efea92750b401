// Reads a forecast's rows of winds, 64 bytes at a time.
import masks
import cpu/filters
import ./chart { Side }
import ./packed_winds { Piece, group_size }
import ./ship { Wind }
import ./wind_kinds { WindKinds }

// `read` looks at this many bytes before a line, and after its end.
pub const margin = 64

const lanes = 64
const pack_after = 4096

type Row = [u8; lanes]

// The sums of WindKinds, as tables that are small enough for vector lookups. A direction is split
// into its hundreds and the rest. Sectors repeat every 90 degrees, so each hundred passes a fixed
// number of them, and adds 10 degrees to the rest.
type Lookups { by_knots: [Row; 2], by_rest: [Row; 2], by_hundreds: [u8; 16], forbidden: u8 }

// Collects winds in `piece` if their kinds fit in a byte, and otherwise in `listed`.
pub type WindRows {
  columns: Side,
  lookups: Lookups?,

  // The numbers in the row that is being read.
  hundreds: List<u8>,
  rests: List<u8>,
  knots: List<u8>,

  unpacked: List<u8>,  // only the first `unpacked_count` are kinds
  unpacked_count: Size = 0,
  piece: Piece = Piece(),
  listed: List<Wind> = [],
}

pub fn can_pack(kinds: WindKinds) -> Bool { kinds.examples.size <= 256 }

pub fn WindRows.new(columns: Side, kinds: WindKinds) -> WindRows {
  numbers = List.filled(columns + 2 * lanes, u8(0))
  WindRows {
    columns,
    lookups: if can_pack(kinds) { lookups_for(kinds) } else { none },
    hundreds: numbers,
    rests: numbers,
    knots: numbers,
    unpacked: List.filled(pack_after + columns + lanes, 0),
  }
}

// Adds the row that begins at `at`, and returns where the next line begins. It returns none, and
// adds nothing, unless the line is just the right number of winds below 100 knots, with single
// spaces between them. The byte before the line has to be a line feed.
pub simd fn WindRows.read(edit self, text: [u8], at: Size) -> Size? {
  end = try split(text, at, @columns, edit @hundreds, edit @rests, edit @knots)
  line_feed = if text[end] == '\r' { end + 1 } else { end }
  if text[line_feed] != '\n' or not @has_only_bearings() { return none }

  if @lookups is some(lookups) {
    for first in 0..@columns by lanes {
      kinds = lookups.kinds(row_at(@hundreds, first), row_at(@rests, first), row_at(@knots, first))
      edit target = @unpacked[@unpacked_count + first..][..lanes]
      for k in 0..lanes { target[k] = kinds[k] }
    }

    @count_row(lookups.forbidden)
  } else {
    for i in 0..@columns {
      @listed.push(Wind { from: 100 * u16(@hundreds[i]) + @rests[i], knots: @knots[i] })
    }
  }

  line_feed + 1
}

// Adds a row that was read some other way.
pub fn WindRows.add(edit self, winds: [Wind], kinds: WindKinds) {
  require winds.size == @columns

  if @lookups is none { return @listed.extend(winds) }
  for i, wind in winds { @unpacked[@unpacked_count + i] = u8(kinds.of(wind)) }
  @count_row(u8(kinds.forbidden()))
}

// One of the two is empty.
pub fn WindRows.finish(take self) -> (Piece, List<Wind>) {
  if @lookups is some(lookups) { @piece.add(@unpacked[..@unpacked_count], lookups.forbidden) }
  @piece.shrink_to_fit()
  (take @piece, take @listed)
}

inline fn WindRows.count_row(edit self, forbidden: u8) {
  @unpacked_count += @columns
  if @unpacked_count < pack_after { return }
  packed = @unpacked_count.round_down(group_size)
  @piece.add(@unpacked[..packed], forbidden)
  @unpacked_count -= packed
  @unpacked.copy_items(packed, 0, @unpacked_count)
}

inline fn WindRows.has_only_bearings(self) -> Bool {
  var too_high: u64 = 0
  for first in 0..@columns by lanes {
    hundreds = row_at(@hundreds, first)
    rests = row_at(@rests, first)
    too_high |= masks.bitmask_x64(k => (hundreds[k] > 3) | ((hundreds[k] == 3) & (rests[k] > 60)))
      & (u64.max_value() >> max(first + lanes - @columns, 0))
  }

  too_high == 0
}

const tens: [u8; 16] = [0, 10, 20, 30, 40, 50, 60, 70, 80, 90, 0, 0, 0, 0, 0, 0]

// Stores the numbers of `count` winds, and returns where they end. In each mask, bit k stands for
// the byte at `at + k`. A number is picked up at the slash or the space that follows it.
inline fn split(
  text: [u8],
  start: Size,
  count: Side,
  edit hundreds: [u8],
  edit rests: [u8],
  edit knots: [u8],
) -> Size? {
  var at = start, directions = 0, strengths = 0
  var digits_before: u64 = 0, was_in_knots: u64 = 0, wrong: u64 = 0
  while directions <= count and strengths <= count {
    bytes = text[at - 3..at + lanes]
    digits = masks.bitmask_x64(k => bytes[k + 3] -% '0' <= 9)
    all_slashes = masks.bitmask_x64(k => bytes[k + 3] == '/')
    all_spaces = masks.bitmask_x64(k => bytes[k + 3] == ' ')

    // The first other byte ends the row, and counts as a space.
    others = ~(digits | all_slashes | all_spaces)
    in_row = others ^ (others -% 1)
    slashes = all_slashes & in_row
    spaces = (all_spaces | others) & in_row

    // The subtraction sets the bits from each slash up to the next space, if the two alternate.
    in_knots = spaces -% slashes -% was_in_knots
    wrong |= (in_knots ^ (in_knots <<% 1 | was_in_knots) ^ (slashes | spaces)) & in_row
    wrong |= slashes & ~in_knots

    // A direction has from one to three digits, and the knots have one or two.
    after_one = digits <<% 1 | digits_before >> 63
    after_two = after_one & (digits <<% 2 | digits_before >> 62)
    after_three = after_two & (digits <<% 3 | digits_before >> 61)
    wrong |= ((slashes | spaces) & ~after_one) | (after_three & ~all_slashes & in_row)

    // A separator is below '0', and so adds nothing. Lanes that wrap hold no number's end.
    var last_two: Row = [0; lanes], third: Row = [0; lanes]
    for k in 0..lanes {
      last_two[k] = tens[Int(bytes[k + 1].saturating_sub('0') & 15)] +% (bytes[k + 2] -% '0')
      third[k] = if bytes[k + 1] >= '0' { bytes[k].saturating_sub('0') } else { 0 }
    }

    _ = filters.append_selected_u8(third, slashes, edit hundreds, directions)
    directions = filters.append_selected_u8(last_two, slashes, edit rests, directions)
    strengths = filters.append_selected_u8(last_two, spaces, edit knots, strengths)
    if others != 0 {
      is_whole = wrong == 0 and directions == count and strengths == count
      return if is_whole { at + others.trailing_zeros() } else { none }
    }

    digits_before = digits
    was_in_knots = in_knots >> 63
    at += lanes
  }

  none
}

inline fn row_at(bytes: [u8], at: Size) -> Row {
  part = bytes[at..at + lanes]
  var row: Row = [0; lanes]
  for k in 0..lanes { row[k] = part[k] }
  row
}

// Lanes past the end of a row hold any numbers, and get any kinds.
inline fn Lookups.kinds(self, hundreds: Row, rests: Row, knots: Row) -> Row {
  var degrees: Row = [0; lanes], kinds: Row = [0; lanes]
  for k in 0..lanes {
    degrees[k] = rests[k].saturating_add(tens[Int(hundreds[k] & 15)])
  }

  sectors = look_up(@by_rest, degrees)
  firsts = look_up(@by_knots, knots)
  by_hundreds = @by_hundreds
  for k in 0..lanes {
    sector = sectors[k].saturating_add(by_hundreds[Int(hundreds[k] & 15)])
    kinds[k] = min(firsts[k].saturating_add(sector), @forbidden)
  }

  kinds
}

inline fn look_up(table: [Row; 2], indexes: Row) -> Row {
  low = table[0]
  high = table[1]
  var from_low: Row = [0; lanes], found: Row = [0; lanes]
  for k in 0..lanes { from_low[k] = low[Int(indexes[k] % lanes)] }
  for k in 0..lanes { found[k] = high[Int(indexes[k] % lanes)] }
  for k in 0..lanes {
    found[k] = if indexes[k] < lanes { from_low[k] } else { found[k] }
  }

  found
}

fn lookups_for(kinds: WindKinds) -> Lookups {
  var by_knots = [[u8(0); lanes]; 2], by_rest = [[u8(0); lanes]; 2], by_hundreds = [u8(0); 16]
  for i in 0..2 * lanes {
    by_knots[i / lanes][i % lanes] = u8(kinds.by_knots[i])
    by_rest[i / lanes][i % lanes] = u8(kinds.by_direction[i])
  }

  for i in 0..=3 { by_hundreds[i] = u8(kinds.by_direction[90 * i]) }
  Lookups { by_knots, by_rest, by_hundreds, forbidden: u8(kinds.forbidden()) }
}
