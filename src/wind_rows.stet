// Reads a forecast's rows of winds, 64 bytes at a time.
import masks
import cpu/filters
import cpu/simd
import ./chart { Side }
import ./packed_winds { Piece, piece_size }
import ./ship { Wind }
import ./wind_kinds { WindKinds }

// `read` looks at this many bytes before a line, and after its end.
pub const margin = 64

const lanes = 64

type Row = [u8; lanes]

// The sums of WindKinds, as tables that are small enough for vector lookups. A direction is split
// into its hundreds and the rest. Sectors repeat every 90 degrees, so each hundred passes a fixed
// number of them, and adds 10 degrees to the rest.
type Lookups { by_knots: [Row; 2], by_rest: [Row; 2], by_hundreds: [u8; 16], forbidden: u8 }

spec fn Lookups.are_for(self, kinds: WindKinds) -> Bool {
  @forbidden == kinds.forbidden()
    and (every i in 0..2 * lanes { @by_knots[i / lanes][i % lanes] == kinds.by_knots[i] })
    and (every i in 0..2 * lanes { @by_rest[i / lanes][i % lanes] == kinds.by_direction[i] })
    and every i in 0..4 { @by_hundreds[i] == kinds.by_direction[90 * i] }
}

// Whether these numbers are a wind that the vector code can read.
spec fn is_wind(hundreds: u8, rest: u8, knots: u8) -> Bool {
  rest < 100 and knots < 100 and 100 * hundreds + rest <= 360
}

spec fn wind_of(hundreds: u8, rest: u8, knots: u8) -> Wind {
  Wind { from: u16(min(100 * hundreds + rest, 360)), knots }
}

// Collects winds in `pieces` if their kinds fit in a byte, and otherwise in `listed`.
pub type WindRows {
  columns: Side,
  lookups: Lookups?,

  // For each number in the row that is being read, its last two digits, and its *tag*. That's the
  // byte after it, plus 64 times its hundreds.
  rests: List<u8>,
  tags: List<u8>,

  unpacked: List<u8>,  // only the first `unpacked_count` are kinds
  unpacked_count: Size = 0,
  pieces: List<Piece> = [],
  listed: List<Wind> = [],

  pub readonly kinds: ProofOnly<WindKinds>,
  waiting: ProofOnly<List<Wind>> = proof_only([]),  // the winds whose kinds are in `unpacked`
}
  claim if @lookups is some(lookups) { lookups.are_for(@kinds) }
  claim @waiting.size == @unpacked_count and are_kinds_of(@unpacked, @waiting, @kinds)
  claim every piece in @pieces { piece.kinds == @kinds }

spec fn are_kinds_of(unpacked: [u8], winds: [Wind], kinds: WindKinds) -> Bool {
  winds.size <= unpacked.size and every i, wind in winds { unpacked[i] == kinds.of(wind) }
}

pub fn can_pack(kinds: WindKinds) -> Bool { kinds.examples.size <= 256 }

// At most `most_winds` will be added.
pub fn WindRows.new(columns: Side, kinds: WindKinds, most_winds: Size) -> WindRows {
  claim result.kinds == kinds

  numbers = List.filled(2 * columns + 2 * lanes, u8(0))
  WindRows {
    columns,
    lookups: if can_pack(kinds) { lookups_for(kinds) } else { none },
    rests: numbers,
    tags: numbers,
    unpacked: List.filled(min(most_winds, piece_size) + columns + 2 * lanes, 0),
    kinds: proof_only(kinds),
  }
}

// Adds the row that begins at `at`, and returns where the next line begins. It returns none, and
// adds nothing, unless the line is just the right number of winds below 100 knots, with single
// spaces between them. The byte before the line has to be a line feed.
pub simd fn WindRows.read(edit self, text: [u8], at: Size) -> Size? {
  claim @kinds == old @kinds

  end = try split(text, at, 2 * @columns, edit @rests, edit @tags)
  line_feed = if text[end] == '\r' { end + 1 } else { end }
  if text[line_feed] != '\n' or @tags[2 * @columns - 1] != text[end] { return none }

  var wrong: u64 = 0
  listed_before = @listed.size
  var found: ProofOnly<List<Wind>> = proof_only([])
  for first in 0..@columns by lanes {
    invariant found.size == min(first, @columns) and are_kinds_of(@unpacked, @waiting, @kinds)
    invariant if wrong == 0 and @lookups is not none {
      are_kinds_of(@unpacked, @waiting + found, @kinds)
    }

    (degrees, knots) = pairs_at(@rests, 2 * first)
    (slashes, spaces) = pairs_at(@tags, 2 * first)
    var hundreds: Row = [0; lanes]
    for k in 0..lanes { hundreds[k] = slashes[k] / 64 }

    count = min(@columns - first, lanes)
    in_row = u64.max_value() >> (lanes - count)
    wrong |= in_row & masks.bitmask_x64(k => {
      (slashes[k] % 64 != '/')
        | (max(degrees[k], knots[k]) > 99)
        | ((hundreds[k] == 3) & (degrees[k] > 60))
    })

    before_last = if first + lanes < @columns { in_row } else { in_row >> 1 }
    wrong |= before_last & masks.bitmask_x64(k => spaces[k] != ' ')

    prove if wrong == 0 {
      every k in 0..count { is_wind(hundreds[k], degrees[k], knots[k]) }
    }

    found =
      proof_only(found + range_list(0, count).map(k => wind_of(hundreds[k], degrees[k], knots[k])))
    if @lookups is some(lookups) {
      kinds = lookups.kinds(hundreds, degrees, knots, @kinds)
      edit target = @unpacked[@unpacked_count + first..][..lanes]
      for k in 0..lanes { target[k] = kinds[k] }
    } else if wrong == 0 {
      list_winds(hundreds, degrees, knots, count, edit @listed)
    }
  }

  if wrong != 0 {
    @listed.truncate(listed_before)
    return none
  }

  if @lookups is some(lookups) { @count_row(lookups.forbidden, found) }
  line_feed + 1
}

fn list_winds(hundreds: Row, degrees: Row, knots: Row, count: Int, edit listed: List<Wind>) {
  for k in 0..count {
    listed.push(Wind { from: 100 * u16(hundreds[k]) + degrees[k], knots: knots[k] })
  }
}

// Adds a row that was read some other way.
pub fn WindRows.add(edit self, winds: [Wind], kinds: WindKinds) {
  require winds.size == @columns
  proved require kinds == @kinds
  claim @kinds == old @kinds

  if @lookups is none { return @listed.extend(winds) }
  for i, wind in winds { @unpacked[@unpacked_count + i] = u8(kinds.of(wind)) }
  @count_row(u8(kinds.forbidden()), proof_only(winds))
}

// One of the two is empty.
pub fn WindRows.finish(take self) -> (List<Piece>, List<Wind>) {
  claim every piece in result.0 { piece.kinds == old @kinds }

  if @lookups is some(lookups) { @pack(lookups.forbidden) }
  (take @pieces, take @listed)
}

inline fn WindRows.count_row(edit self, forbidden: u8, row: ProofOnly<List<Wind>>) {
  proved require forbidden == @kinds.forbidden()
  proved require row.size == @columns and are_kinds_of(@unpacked, @waiting + row, @kinds)
  claim @kinds == old @kinds

  @waiting = proof_only(@waiting + row)
  @unpacked_count += @columns
  if @unpacked_count + @columns > piece_size { @pack(forbidden) }
}

fn WindRows.pack(edit self, forbidden: u8) {
  proved require forbidden == @kinds.forbidden()
  claim @kinds == old @kinds

  @pieces.push(Piece.pack(edit @unpacked, @unpacked_count, forbidden, @waiting, @kinds))
  @waiting = proof_only([])
  @unpacked_count = 0
}

const tens: [u8; 16] = [0, 10, 20, 30, 40, 50, 60, 70, 80, 90, 0, 0, 0, 0, 0, 0]

// A shuffle looks up each 16 lanes in a table of their own, and gives 0 for an index of 128 or
// more. More than three hundreds make a tag that no separator has.
const tens_by_digit = shuffle_table(10)
const tags_by_digit = shuffle_table(64)

fn shuffle_table(unit: Int) -> Row {
  var table: Row = [0; lanes]
  for k in 0..lanes { table[k] = u8(min(k % 16 * unit, 255)) }
  table
}

// Stores a number for each separator, up to the first byte that can't be in a row. Returns where
// that is, if there were `count` numbers of up to three digits. An empty one gets a rest above 99.
inline fn split(text: [u8], start: Size, count: Size, edit rests: [u8], edit tags: [u8]) -> Size? {
  require start >= 3, count + lanes <= rests.size, count + lanes <= tags.size

  var at = start, found: Size = 0
  while found < count {
    bytes = text[at - 3..at + lanes]

    // Each lane reads the digits before its own byte. A separator wraps to 128 or more.
    var second: Row = [0; lanes], third: Row = [0; lanes]
    for k in 0..lanes {
      second[k] = bytes[k + 1] -% '0'
      third[k] = (bytes[k] -% '0') | (second[k] & 128)
    }

    var rest = simd.shuffle_u8x64(tens_by_digit, second)
    var tag = simd.shuffle_u8x64(tags_by_digit, third)
    for k in 0..lanes {
      rest[k] = rest[k].saturating_add(bytes[k + 2] -% '0')
      tag[k] = tag[k].saturating_add(bytes[k + 3])
    }

    separators = masks.bitmask_x64(k => bytes[k + 3] < '0')
    others = masks.bitmask_x64(k => {
      is_fourth_digit = third[k] | (bytes[k + 2] -% '0') | (bytes[k + 3] -% '0') < 128
      is_fourth_digit | (bytes[k + 3] -% ' ' > '9' - ' ')
    })

    _ = filters.append_selected_u8(rest, separators, edit rests, found)
    next = filters.append_selected_u8(tag, separators, edit tags, found)
    if others != 0 {
      found += (separators & (others ^ (others - 1))).count_ones()
      return if found == count { at + others.trailing_zeros() } else { none }
    }

    found = next
    at += lanes
  }

  none
}

// Deals 128 bytes into two rows, in turn.
inline fn pairs_at(bytes: [u8], at: Size) -> (Row, Row) {
  part = bytes[at..at + 2 * lanes]
  var firsts: Row = [0; lanes], seconds: Row = [0; lanes]
  for k in 0..lanes { firsts[k] = part[2 * k] }
  for k in 0..lanes { seconds[k] = part[2 * k + 1] }
  (firsts, seconds)
}

// Lanes past the end of a row hold any numbers, and get any kinds.
inline fn Lookups.kinds(
  self,
  hundreds: Row,
  rests: Row,
  knots: Row,
  plain: ProofOnly<WindKinds>,
) -> Row {
  proved require @are_for(plain)
  claim every k in 0..lanes {
    if is_wind(hundreds[k], rests[k], knots[k]) {
      result[k] == plain.of(wind_of(hundreds[k], rests[k], knots[k]))
    }
  }

  var degrees: Row = [0; lanes], kinds: Row = [0; lanes]
  for k in 0..lanes {
    degrees[k] = rests[k].saturating_add(tens[Int(hundreds[k] & 15)])
  }

  sectors = look_up(@by_rest, degrees)
  firsts = look_up(@by_knots, knots)
  by_hundreds = @by_hundreds
  for k in 0..lanes {
    sector = sectors[k].saturating_add(by_hundreds[Int(hundreds[k] & 15)])
    kinds[k] = min(firsts[k].saturating_add(sector), @forbidden)
  }

  kinds
}

inline fn look_up(table: [Row; 2], indexes: Row) -> Row {
  claim every k in 0..lanes {
    if indexes[k] < 2 * lanes { result[k] == table[indexes[k] / lanes][indexes[k] % lanes] }
  }

  low = table[0]
  high = table[1]
  var from_low: Row = [0; lanes], found: Row = [0; lanes]
  for k in 0..lanes { from_low[k] = low[Int(indexes[k] % lanes)] }
  for k in 0..lanes { found[k] = high[Int(indexes[k] % lanes)] }
  for k in 0..lanes {
    found[k] = if indexes[k] < lanes { from_low[k] } else { found[k] }
  }

  found
}

fn lookups_for(kinds: WindKinds) -> Lookups {
  claim result.are_for(kinds)

  var by_knots = [[u8(0); lanes]; 2], by_rest = [[u8(0); lanes]; 2], by_hundreds = [u8(0); 16]
  for i in 0..2 * lanes {
    by_knots[i / lanes][i % lanes] = u8(kinds.by_knots[i])
    by_rest[i / lanes][i % lanes] = u8(kinds.by_direction[i])
  }

  for i in 0..=3 { by_hundreds[i] = u8(kinds.by_direction[90 * i]) }
  Lookups { by_knots, by_rest, by_hundreds, forbidden: u8(kinds.forbidden()) }
}
