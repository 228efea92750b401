// Reads a forecast's rows of winds, 64 bytes at a time.
part proofs/wind_rows

import masks
import cpu/simd
import ./chart { Side }
import ./packed_winds { Piece, append_selected, piece_size }
import ./ship { Wind }
import ./wind_kinds { WindKinds }

// `read` looks at this many bytes before a line, and after its end.
pub const margin = 64

const lanes = 64

type Row = [u8; lanes]

// The sums of WindKinds, as tables that are small enough for vector lookups. A direction is split
// into its hundreds and the rest. Sectors repeat every 90 degrees, so each hundred passes a fixed
// number of them, and adds 10 degrees to the rest.
type Lookups { by_knots: [Row; 2], by_rest: [Row; 2], by_hundreds: [u8; 16], forbidden: u8 }

spec fn Lookups.are_for(self, kinds: WindKinds) -> Bool {
  @forbidden == kinds.forbidden()
    and (every i in 0..2 * lanes { @by_knots[i / lanes][i % lanes] == kinds.by_knots[i] })
    and (every i in 0..2 * lanes { @by_rest[i / lanes][i % lanes] == kinds.by_direction[i] })
    and every i in 0..4 { @by_hundreds[i] == kinds.by_direction[90 * i] }
}

// Collects winds in `pieces` if their kinds fit in a byte, and otherwise in `listed`.
pub type WindRows {
  columns: Side,
  lookups: Lookups?,

  // For each number in the row that is being read, its last two digits, and its *tag*. That's the
  // byte after it, plus 64 times its hundreds.
  rests: List<u8>,
  tags: List<u8>,

  unpacked: List<u8>,  // only the first `unpacked_count` are kinds
  unpacked_count: Size = 0,
  pieces: List<Piece> = [],
  listed: List<Wind> = [],

  pub readonly kinds: ProofOnly<WindKinds>,
  waiting: ProofOnly<List<Wind>> = proof_only([]),  // the winds whose kinds are in `unpacked`
}
  claim match @lookups {
    some(lookups) => lookups.are_for(@kinds) and @listed.is_empty()
    none => @pieces.is_empty()
  }

  claim @waiting.size == @unpacked_count and are_kinds_of(@unpacked, @waiting, @kinds)
  claim every piece in @pieces { piece.kinds == @kinds }

// The winds that have been added so far.
pub spec fn WindRows.given(self) -> [Wind] {
  if @lookups is none { @listed } else { @pieces.flat_map(piece => piece.given) + @waiting }
}

spec fn are_kinds_of(unpacked: [u8], winds: [Wind], kinds: WindKinds) -> Bool {
  winds.size <= unpacked.size and every i, wind in winds { unpacked[i] == kinds.of(wind) }
}

pub fn can_pack(kinds: WindKinds) -> Bool { kinds.examples.size <= 256 }

// At most `most_winds` will be added.
pub fn WindRows.new(columns: Side, kinds: WindKinds, most_winds: Size) -> WindRows {
  claim result.kinds == kinds and result.given().is_empty()

  numbers = List.filled(2 * columns + 2 * lanes, u8(0))
  WindRows {
    columns,
    lookups: if can_pack(kinds) { lookups_for(kinds) } else { none },
    rests: numbers,
    tags: numbers,
    unpacked: List.filled(min(most_winds, piece_size) + columns + 2 * lanes, 0),
    kinds: proof_only(kinds),
  }
}

// Adds the row that begins at `at`, and returns where the next line begins. It returns none, and
// adds nothing, unless the line is just the right number of winds below 100 knots, with single
// spaces between them. The byte before the line has to be a line feed.
pub simd fn WindRows.read(edit self, text: [u8], at: Size) -> Size? {
  require text[at - 1] == '\n'
  claim @kinds == old @kinds

  // The winds that it adds are those that the line spells.
  spec before = (old self).given()
  claim match result {
    some(next) => @given().size == before.size + @columns
      and before.is_prefix_of(@given())
      and is_line_of(text, at, next, @given()[before.size..])
    none => @given() == before
  }

  end = try split(text, at, 2 * @columns, edit @rests, edit @tags)
  line_feed = if text[end] == '\r' { end + 1 } else { end }
  if text[line_feed] != '\n' or @tags[2 * @columns - 1] != text[end] { return none }

  var wrong: u64 = 0
  listed_before = @listed.size
  var found: ProofOnly<List<Wind>> = proof_only([])
  for first in 0..@columns by lanes {
    invariant found.size == min(first, @columns) and are_kinds_of(@unpacked, @waiting, @kinds)
    invariant if wrong == 0 and @lookups is not none {
      are_kinds_of(@unpacked, @waiting + found, @kinds)
    }

    invariant if @lookups is none {
      wrong != 0 or @listed == old @listed + found
    } else {
      @listed.is_empty()
    }

    invariant wrong != 0 or every i, wind in found { is_pair(@rests, @tags, @columns, i, wind) }

    count = min(@columns - first, lanes)
    (hundreds, degrees, knots, mistakes) = winds_at(@rests, @tags, @columns, first)
    wrong |= mistakes
    found =
      proof_only(found + range_list(0, count).map(k => wind_of(hundreds[k], degrees[k], knots[k])))
    if @lookups is some(lookups) {
      kinds = lookups.kinds(hundreds, degrees, knots, @kinds)
      edit target = @unpacked[@unpacked_count + first..][..lanes]
      for k in 0..lanes { target[k] = kinds[k] }
    } else if wrong == 0 {
      list_winds(hundreds, degrees, knots, count, edit @listed)
    }
  }

  if wrong != 0 {
    @listed.truncate(listed_before)
    return none
  }

  prove found.size == @columns
  prove every i, wind in found { is_pair(@rests, @tags, found.size, i, wind) }
  proof pairs_make_row(text, at, end, @rests, @tags, found)
  prove @given() == if @lookups is none { before + found } else { before }
  if @lookups is some(lookups) { @count_row(lookups.forbidden, found) }
  line_feed + 1
}

// Whether the text from `start` up to `next` is a line with just these winds.
spec fn is_line_of(text: [u8], start: Int, next: Int, winds: [Wind]) -> Bool {
  text.get(next - 1) == '\n'
    and (is_row_of(text, start, next - 1, winds)
      or (text.get(next - 2) == '\r' and is_row_of(text, start, next - 2, winds)))
}

// Each separator ends a number. In turn, those are a direction before a slash, and its knots before
// a space or the row's end.
spec fn is_row_of(text: [u8], start: Int, end: Int, winds: [Wind]) -> Bool {
  is_plain(text, start, end)
    and end < text.size
    and separators_in(text, start, end + 1) == 2 * winds.size
    and every at in start..end + 1 {
      text[at] >= '0' or ends_number(text, at, end, separators_in(text, start, at), winds)
    }
}

spec fn ends_number(text: [u8], at: Int, end: Int, index: Int, winds: [Wind]) -> Bool {
  is_digit_at(text, at - 1)
    and winds.get(index / 2) is some(wind)
    and if index % 2 == 0 {
      text.get(at) == '/' and number_before(text, at) == wind.from
    } else {
      (text.get(at) == ' ' or at == end) and number_before(text, at) == wind.knots
    }
}

// Up to here, there are only separators and numbers of up to three digits.
spec fn is_plain(text: [u8], start: Int, end: Int) -> Bool {
  0 < start <= end <= text.size and text[start - 1] == '\n' and every at in start..end {
    text[at] <= '9'
      and not (is_digit_at(text, at)
        and is_digit_at(text, at - 1)
        and is_digit_at(text, at - 2)
        and is_digit_at(text, at - 3))
  }
}

// How many separators there are from `start` up to `end`.
spec fn separators_in(text: [u8], start: Int, end: Int) -> Int {
  decreases end - start
  claim 0 <= result <= max(end - start, 0)

  if end <= start { return 0 }
  separators_in(text, start, end - 1) + Int(text.get(end - 1) is some(byte) and byte < '0')
}

// The value of the digits that end just before this position.
spec fn number_before(text: [u8], at: Int) -> Int {
  decreases at

  if is_digit_at(text, at - 1) { 10 * number_before(text, at - 1) + text[at - 1] - '0' } else { 0 }
}

spec fn is_digit_at(text: [u8], at: Int) -> Bool { 0 <= at < text.size and '0' <= text[at] <= '9' }

// Takes up to 64 winds from a row's numbers, as their hundreds of degrees, other degrees and knots.
// It also returns a bit for each that isn't a wind.
inline fn winds_at(rests: [u8], tags: [u8], columns: Side, first: Size) -> (Row, Row, Row, u64) {
  proved require first < columns
  claim result.3 != 0 or every k in 0..min(columns - first, lanes) {
    is_wind(result.0[k], result.1[k], result.2[k])
      and is_pair(rests, tags, columns, first + k, wind_of(result.0[k], result.1[k], result.2[k]))
  }

  (degrees, knots) = pairs_at(rests, 2 * first)
  (slashes, spaces) = pairs_at(tags, 2 * first)
  var hundreds: Row = [0; lanes]
  for k in 0..lanes { hundreds[k] = slashes[k] / 64 }

  in_row = u64.max_value() >> (lanes - min(columns - first, lanes))
  bad_numbers = masks.bitmask_x64(k => {
    (slashes[k] % 64 != '/')
      | (max(degrees[k], knots[k]) > 99)
      | ((hundreds[k] == 3) & (degrees[k] > 60))
  })

  before_last = if first + lanes < columns { in_row } else { in_row >> 1 }
  bad_gaps = masks.bitmask_x64(k => spaces[k] != ' ')
  mistakes = (in_row & bad_numbers) | (before_last & bad_gaps)

  (hundreds, degrees, knots, mistakes)
}

fn list_winds(hundreds: Row, degrees: Row, knots: Row, count: Int, edit listed: List<Wind>) {
  proved require 0 <= count <= lanes
    and every k in 0..count { is_wind(hundreds[k], degrees[k], knots[k]) }
  claim listed
    == old listed + range_list(0, count).map(k => wind_of(hundreds[k], degrees[k], knots[k]))

  for k in 0..count {
    listed.push(Wind { from: 100 * u16(hundreds[k]) + degrees[k], knots: knots[k] })
  }
}

// Adds a row that was read some other way.
pub fn WindRows.add(edit self, winds: [Wind], kinds: WindKinds) {
  require winds.size == @columns
  proved require kinds == @kinds
  claim @kinds == old @kinds and @given() == (old self).given() + winds

  if @lookups is none { return @listed.extend(winds) }
  for i, wind in winds { @unpacked[@unpacked_count + i] = u8(kinds.of(wind)) }
  @count_row(u8(kinds.forbidden()), proof_only(winds))
}

// One of the two is empty.
pub fn WindRows.finish(take self) -> (List<Piece>, List<Wind>) {
  claim result.0.flat_map(piece => piece.given) + result.1 == (old self).given()
  claim every piece in result.0 { piece.kinds == old @kinds }

  if @lookups is some(lookups) { @pack(lookups.forbidden) }
  (take @pieces, take @listed)
}

inline fn WindRows.count_row(edit self, forbidden: u8, row: ProofOnly<List<Wind>>) {
  proved require forbidden == @kinds.forbidden()
  proved require row.size == @columns and are_kinds_of(@unpacked, @waiting + row, @kinds)
  proved require @lookups is not none
  claim @kinds == old @kinds and @columns == old @columns and @given() == (old self).given() + row

  @waiting = proof_only(@waiting + row)
  @unpacked_count += @columns
  if @unpacked_count + @columns > piece_size { @pack(forbidden) }
}

fn WindRows.pack(edit self, forbidden: u8) {
  proved require forbidden == @kinds.forbidden() and @lookups is not none
  claim @kinds == old @kinds and @given() == (old self).given() and @waiting.is_empty()

  @pieces.push(Piece.pack(edit @unpacked, @unpacked_count, forbidden, @waiting, @kinds))
  @waiting = proof_only([])
  @unpacked_count = 0
}

const tens: [u8; 16] = [0, 10, 20, 30, 40, 50, 60, 70, 80, 90, 0, 0, 0, 0, 0, 0]

// A shuffle looks up each 16 lanes in a table of their own, and gives 0 for an index of 128 or
// more. More than three hundreds make a tag that no separator has.
const tens_by_digit = shuffle_table(10)
const tags_by_digit = shuffle_table(64)

fn shuffle_table(unit: Int) -> Row {
  var table: Row = [0; lanes]
  for k in 0..lanes { table[k] = u8(min(k % 16 * unit, 255)) }
  table
}

// Stores a number for each separator, up to the first byte that can't be in a row. Returns where
// that is, if there were `count` numbers of up to three digits. An empty one gets a rest above 99.
inline fn split(text: [u8], start: Size, count: Size, edit rests: [u8], edit tags: [u8]) -> Size? {
  require start >= 3, count + lanes <= rests.size, count + lanes <= tags.size
  proved require start <= text.size and text[start - 1] == '\n'
  claim if result is some(end) {
    is_plain(text, start, end)
      and separators_in(text, start, end + 1) == count
      and are_split(text, start, end + 1, rests, tags)
  }

  var at = start, found: Size = 0
  while found < count {
    invariant is_plain(text, start, at) and found == separators_in(text, start, at)
    invariant are_split(text, start, at, rests, tags)

    (rest, tag, separators, others) = scan(text, at)
    _ = append_selected(rest, separators, edit rests, found)
    next = append_selected(tag, separators, edit tags, found)
    prove every k in 0..65 {
      separators_in(text, start, at + k) == found + count_ones(separators, k)
    }

    prove every earlier in start..at {
      if text[earlier] < '0' { separators_in(text, start, earlier) < found }
    } by {
      separators_add_up(text, start, earlier + 1, at)
    }

    spec plain = masks.first_set_bit(others)
    prove every k in 0..min(plain + 1, 64) {
      if text[at + k] < '0' { is_number_at(text, at + k, rest[k], tag[k]) }
    } by {
      if text[at + k] < '0' { digits_make_number(text, start, at + k, rest[k], tag[k]) }
    }

    prove are_split(text, start, at + min(plain + 1, 64), rests, tags)
    if others != 0 {
      proof ones_through_first(separators, others, plain)
      found += (separators & (others ^ (others - 1))).count_ones()
      return if found == count { at + others.trailing_zeros() } else { none }
    }

    found = next
    at += lanes
  }

  none
}

// For each of the 64 bytes from `at` on, the rest and the tag of the digits before it. Then a bit
// for each separator, and one for each byte that can't be in a row.
inline fn scan(text: [u8], at: Size) -> (Row, Row, u64, u64) {
  require at >= 3
  claim at + lanes <= text.size
  claim every k in 0..lanes { result.0[k] == rest_at(text, at + k) }
  claim every k in 0..lanes { result.1[k] == tag_at(text, at + k) }
  claim every k in 0..lanes { has_bit(result.2, k) == (text[at + k] < '0') }
  claim every k in 0..lanes {
    has_bit(result.3, k)
      or (text[at + k] <= '9'
        and not (is_digit_at(text, at + k)
          and is_digit_at(text, at + k - 1)
          and is_digit_at(text, at + k - 2)
          and is_digit_at(text, at + k - 3)))
  }

  bytes = text[at - 3..at + lanes]

  // Each lane reads the digits before its own byte. A separator wraps to 128 or more.
  var second: Row = [0; lanes], third: Row = [0; lanes]
  for k in 0..lanes {
    second[k] = bytes[k + 1] -% '0'
    third[k] = (bytes[k] -% '0') | (second[k] & 128)
  }

  var rest = simd.shuffle_u8x64(tens_by_digit, second)
  var tag = simd.shuffle_u8x64(tags_by_digit, third)
  prove every k in 0..lanes {
    rest[k] == if second[k] < 128 { second[k] % 16 * 10 } else { 0 }
  }

  prove every k in 0..lanes {
    tag[k] == if third[k] < 128 { min(third[k] % 16 * 64, 255) } else { 0 }
  }

  for k in 0..lanes {
    rest[k] = rest[k].saturating_add(bytes[k + 2] -% '0')
    tag[k] = tag[k].saturating_add(bytes[k + 3])
  }

  separators = masks.bitmask_x64(k => bytes[k + 3] < '0')
  others = masks.bitmask_x64(k => {
    is_fourth_digit = third[k] | (bytes[k + 2] -% '0') | (bytes[k + 3] -% '0') < 128
    is_fourth_digit | (bytes[k + 3] -% ' ' > '9' - ' ')
  })

  (rest, tag, separators, others)
}

// Deals 128 bytes into two rows, in turn.
inline fn pairs_at(bytes: [u8], at: Size) -> (Row, Row) {
  claim at + 2 * lanes <= bytes.size
  claim every k in 0..lanes {
    result.0[k] == bytes[at + 2 * k] and result.1[k] == bytes[at + 2 * k + 1]
  }

  part = bytes[at..at + 2 * lanes]
  var firsts: Row = [0; lanes], seconds: Row = [0; lanes]
  for k in 0..lanes { firsts[k] = part[2 * k] }
  for k in 0..lanes { seconds[k] = part[2 * k + 1] }
  (firsts, seconds)
}

// Lanes past the end of a row hold any numbers, and get any kinds.
inline fn Lookups.kinds(
  self,
  hundreds: Row,
  rests: Row,
  knots: Row,
  plain: ProofOnly<WindKinds>,
) -> Row {
  proved require @are_for(plain)
  claim every k in 0..lanes {
    if is_wind(hundreds[k], rests[k], knots[k]) {
      result[k] == plain.of(wind_of(hundreds[k], rests[k], knots[k]))
    }
  }

  var degrees: Row = [0; lanes], kinds: Row = [0; lanes]
  for k in 0..lanes {
    degrees[k] = rests[k].saturating_add(tens[Int(hundreds[k] & 15)])
  }

  sectors = look_up(@by_rest, degrees)
  firsts = look_up(@by_knots, knots)
  by_hundreds = @by_hundreds
  for k in 0..lanes {
    sector = sectors[k].saturating_add(by_hundreds[Int(hundreds[k] & 15)])
    kinds[k] = min(firsts[k].saturating_add(sector), @forbidden)
  }

  kinds
}

inline fn look_up(table: [Row; 2], indexes: Row) -> Row {
  claim every k in 0..lanes {
    if indexes[k] < 2 * lanes { result[k] == table[indexes[k] / lanes][indexes[k] % lanes] }
  }

  low = table[0]
  high = table[1]
  var from_low: Row = [0; lanes], found: Row = [0; lanes]
  for k in 0..lanes { from_low[k] = low[Int(indexes[k] % lanes)] }
  for k in 0..lanes { found[k] = high[Int(indexes[k] % lanes)] }
  for k in 0..lanes {
    found[k] = if indexes[k] < lanes { from_low[k] } else { found[k] }
  }

  found
}

fn lookups_for(kinds: WindKinds) -> Lookups {
  claim result.are_for(kinds)

  var by_knots = [[u8(0); lanes]; 2], by_rest = [[u8(0); lanes]; 2], by_hundreds = [u8(0); 16]
  for i in 0..2 * lanes {
    by_knots[i / lanes][i % lanes] = u8(kinds.by_knots[i])
    by_rest[i / lanes][i % lanes] = u8(kinds.by_direction[i])
  }

  for i in 0..=3 { by_hundreds[i] = u8(kinds.by_direction[90 * i]) }
  Lookups { by_knots, by_rest, by_hundreds, forbidden: u8(kinds.forbidden()) }
}
