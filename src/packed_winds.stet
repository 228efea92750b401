// A long list of winds in little memory. Each is reduced to its kind, which has to fit in a byte,
// and neighbors of the same kind are stored once. Smooth weather takes about 3 bits for each wind.
import masks
import cpu/filters
import cpu/simd
import ./ship { Wind }
import ./wind_kinds { WindKinds }

const group_size = 64
const piece_groups = 1024
pub const piece_size = piece_groups * group_size

// The first eight bytes have a bit for each of a group's winds that begins a run. The last two say
// where the runs' kinds are.
type Group = [u8; 10]

// A part of the list. Its `runs` end with a spare group, so that any group's can be read whole.
// Only proofs have the winds that it was `given`, and the `kinds` that they were sorted into.
pub type Piece {
  size: Size,
  groups: List<Group>,
  runs: List<u8>,
  has_forbidden: [u64; piece_groups / 64],  // a bit for each group
  highest_allowed: u8,
  pub readonly given: ProofOnly<List<Wind>>,
  pub readonly kinds: ProofOnly<WindKinds>,
}
  claim @given.size == @size and @size <= @groups.size * group_size

  // Each wind's kind reads back.
  claim every index in 0..@size {
    @runs.get(run_in(@groups[index / group_size], index % group_size)) is some(kind)
      and kind == @kinds.of(@given[index])
  }

  claim every wind in @given {
    @kinds.of(wind) == @kinds.forbidden() or @kinds.of(wind) <= @highest_allowed
  }

// Packs the first `size` kinds, which are those of the `given` winds, and leaves `unpacked` in any
// state.
pub simd fn Piece.pack(
  edit unpacked: [u8],
  size: Size,
  forbidden_kind: u8,
  take given: ProofOnly<List<Wind>>,
  take kinds: ProofOnly<WindKinds>,
) -> Piece {
  require size <= piece_size, size.round_up(group_size) + group_size <= unpacked.size
  proved require given.size == size and forbidden_kind == kinds.forbidden()
  proved require every index in 0..size { unpacked[index] == kinds.of(given[index]) }
  claim result.given == old given and result.kinds == old kinds

  // Kind 0 is a calm, which is never forbidden.
  unpacked[size..size.round_up(group_size)].fill(0)
  spec all = unpacked
  var groups = List<Group>.filled(size.ceil_div(group_size), [0; 10]), end = 0
  var has_forbidden = [u64(0); piece_groups / 64], highest = [u8(0); group_size]
  for number in 0..groups.size {
    invariant 0 <= end <= number * group_size and groups.size == size.ceil_div(group_size)
    invariant every index in number * group_size..unpacked.size { unpacked[index] == all[index] }
    invariant every index in 0..number * group_size {
      0 <= run_in(groups[index / group_size], index % group_size) < end
        and unpacked[run_in(groups[index / group_size], index % group_size)] == all[index]
    }

    invariant every index in 0..number * group_size {
      all[index] == forbidden_kind or all[index] <= highest[index % group_size]
    }

    var row = [u8(0); group_size]
    for k in 0..group_size { row[k] = unpacked[number * group_size + k] }

    // The runs never get ahead of the groups that have been read.
    end = add_runs(row, edit groups[number], edit unpacked, end)
    forbidden = masks.bitmask_x64(k => row[k] == forbidden_kind)
    has_forbidden[number / 64] |= u64(Int(forbidden != 0)) << (number % 64)
    for k in 0..group_size {
      highest[k] = if row[k] == forbidden_kind { highest[k] } else { max(highest[k], row[k]) }
    }
  }

  Piece {
    size,
    groups,
    runs: copy unpacked[..end + group_size],
    has_forbidden,
    highest_allowed: highest.max() else 0,
    given,
    kinds,
  }
}

// Writes the row's runs from `at` on, and returns where they end.
inline fn add_runs(row: [u8; group_size], edit group: Group, edit runs: [u8], at: Size) -> Size {
  claim at < result <= at + group_size
  claim every i in 0..runs.size { at <= i < at + group_size or runs[i] == (old runs)[i] }
  claim every k in 0..group_size {
    at <= run_in(group, k) < result and runs[run_in(group, k)] == row[k]
  }

  var before = [u8(0); group_size]
  for k in 0..group_size {
    before[k] = if k > 0 { row[k - 1] } else { 0 }
  }

  begins = masks.bitmask_x64(k => row[k] != before[k]) | 1
  group.store_le64(0, begins)
  group.store_le16(8, u16(at))
  end = append_selected(row, begins, edit runs, at)
  prove every k in 0..64 { 1 <= count_ones(begins, k + 1) <= count_ones(begins, 64) } by {
    ones_add_up(begins, k + 1, 64)
  }

  end
}

// Writes the lanes whose bits are set, from `at` on, and returns where they end.
pub inline fn append_selected(row: [u8; group_size], bits: u64, edit out: [u8], at: Size) -> Size {
  claim result == at + count_ones(bits, 64) and at + group_size <= out.size
  claim every i in 0..out.size { at <= i < at + group_size or out[i] == (old out)[i] }
  claim every k in 0..64 {
    if has_bit(bits, k) { out[at + count_ones(bits, k)] == row[k] }
  }

  filters.append_selected_u8(row, bits, edit out, at)
}

proof fn ones_add_up(word: u64, fewer: Int, more: Int) {
  require 0 <= fewer <= more <= 64
  claim count_ones(word, fewer) <= count_ones(word, more)
}

proof fn ones_up_to(word: u64, k: Int) {
  require 0 <= k < 64
  claim (word <<% (63 - k)).count_ones() == count_ones(word, k + 1) by bits
}

// Where in a piece's `runs` a group's wind is.
spec fn run_in(group: Group, k: Int) -> Int {
  require 0 <= k < group_size

  group.load_le16(8) + count_ones(group.load_le64(0), k + 1) - 1
}

inline fn Piece.run_of(self, index: Size) -> Int {
  claim result == run_in(@groups[index / group_size], index % group_size)

  group = @groups[index / group_size]
  proof ones_up_to(group.load_le64(0), index % group_size)
  runs = (group.load_le64(0) <<% (group_size - 1 - index % group_size)).count_ones()
  Int(group.load_le16(8)) + runs - 1
}

// A bit for each of a group's winds that is of this kind.
inline fn Piece.winds_of(self, number: Size, kind: u8) -> u64 {
  begins = @groups[number].load_le64(0)
  kinds = @runs[@groups[number].load_le16(8)..][..group_size]
  runs = masks.bitmask_x64(k => kinds[k] == kind)

  // Subtracting the bit at which a run begins from the next run's sets the bits in between.
  simd.deposit_bits(runs <<% 1, begins) -% simd.deposit_bits(runs, begins)
}

const signpost_gap = 4096

// `starts` has the index of each piece's first wind, and then the size. `signposts` has the piece
// that holds every 4096th wind.
pub type PackedWinds {
  pub readonly kinds: WindKinds,
  pub readonly size: Size,
  pieces: List<Piece>,
  starts: List<Size>,
  signposts: List<u32>,
  pub readonly given: ProofOnly<List<Wind>>,
}
  claim @given.size == @size and @starts.size == @pieces.size + 1
  claim @starts[0] == 0 and @starts[@pieces.size] == @size
  claim every piece in @pieces { piece.kinds == @kinds }
  claim every number, piece in @pieces {
    holds_at(piece, @given, @starts[number], @starts[number + 1])
  }
  claim every post, number in @signposts {
    number < @pieces.size and @starts[number] <= post * signpost_gap
  }

PackedWinds is Equal {
  fn equals(self, other: PackedWinds) -> Bool {
    @kinds == other.kinds
      and @size == other.size
      and every index in 0..@size { @kind_at(index) == other.kind_at(index) }
  }
}

spec fn holds_at(piece: Piece, given: [Wind], start: Int, end: Int) -> Bool {
  0 <= start
    and end == start + piece.size
    and end <= given.size
    and every index in start..end { given[index] == piece.given[index - start] }
}

pub fn PackedWinds.new(take kinds: WindKinds, take pieces: List<Piece>) -> PackedWinds {
  proved require every piece in pieces { piece.kinds == kinds }
  claim result.kinds == old kinds and result.given == (old pieces).flat_map(piece => piece.given)

  var starts: List<Size> = [0], signposts = List<u32>(), size: Size = 0
  var given: ProofOnly<List<Wind>> = proof_only([])
  for number, piece in pieces {
    invariant given == pieces[..number].flat_map(piece => piece.given) and given.size == size
    invariant starts.size == number + 1 and starts[0] == 0 and starts[number] == size

    invariant signposts.size == size.ceil_div(signpost_gap)
    invariant every post, earlier in signposts {
      earlier < number and starts[earlier] <= post * signpost_gap
    }

    given = proof_only(given + piece.given)
    size += piece.size
    starts.push(size)
    signposts.grow_to(size.ceil_div(signpost_gap), u32(number))
  }

  PackedWinds { kinds, size, pieces, starts, signposts, given }
}

pub inline fn PackedWinds.kind_at(self, index: Size) -> u8 {
  claim index < @size and result == @kinds.of(@given[index])

  number = @piece_with(index)
  piece = @pieces[number]
  piece.runs[piece.run_of(index - @starts[number])]
}

pub const winds_at_once = 8  // the most that `kinds_at` looks up in one call

// The kinds of `count` winds, `stride` apart. All of their groups are read before any of their
// runs, so that the waits for memory overlap.
pub inline fn PackedWinds.kinds_at(
  self,
  first: Size,
  stride: Size,
  count: Int,
) -> [u8; winds_at_once] {
  require 1 <= count <= winds_at_once
  claim every i in 0..count {
    first + i * stride < @size and result[i] == @kinds.of(@given[first + i * stride])
  }

  var numbers = [0; winds_at_once], places = [0; winds_at_once], kinds = [u8(0); winds_at_once]
  for i in 0..count {
    numbers[i] = @piece_with(first + i * stride)
    places[i] = first + i * stride - @starts[numbers[i]]
    @pieces[numbers[i]].groups.prefetch(places[i] / group_size)
  }

  for i in 0..count {
    places[i] = @pieces[numbers[i]].run_of(places[i])
    @pieces[numbers[i]].runs.prefetch(places[i])
  }

  for i in 0..count { kinds[i] = @pieces[numbers[i]].runs[places[i]] }
  kinds
}

pub fn PackedWinds.highest_allowed(self) -> u8 {
  // No allowed wind in the list has a higher kind.
  claim every wind in @given {
    @kinds.of(wind) == @kinds.forbidden() or @kinds.of(wind) <= result
  }

  highest = @pieces.map(piece => piece.highest_allowed).max() else 0

  // Each wind is in some piece, which is no higher than the highest.
  prove every piece in @pieces { piece.highest_allowed <= highest }
  prove every number in 0..@pieces.size + 1 {
    every index in 0..@starts[number] {
      index < @size
        and (@kinds.of(@given[index]) == @kinds.forbidden() or @kinds.of(@given[index]) <= highest)
    }
  }

  highest
}

// The index of the first allowed wind, from `from` on, of this kind or a higher one. If there is
// none, the list's size.
pub fn PackedWinds.first_reaching(self, kind: Int, from: Size) -> Size {
  claim every index, wind in @given {
    if from <= index < result { not kind <= @kinds.of(wind) < @kinds.forbidden() }
  }

  for number, piece in @pieces {
    if piece.highest_allowed < kind { continue }
    for index in max(from, @starts[number])..@starts[number + 1] {
      if kind <= @kind_at(index) < @kinds.forbidden() { return index }
    }
  }

  @size
}

// Calls `visit` with an index, and a bit for each forbidden wind among the 64 from there on. The
// calls cover the winds from `from` up to `to`, and may cover others.
pub inline fn PackedWinds.each_forbidden(self, from: Size, to: Size, visit: fn(Int, u64)) {
  for number in @piece_with(from)..@pieces.size {
    start = @starts[number]
    if start >= to { return }
    piece = @pieces[number]
    first = max(from - start, 0) / group_size
    end = min(to - start, piece.size).ceil_div(group_size)
    for word in first / 64..end.ceil_div(64) {
      var left = piece.has_forbidden[word] & (u64.max_value() <<% max(first - 64 * word, 0))
      while left != 0 and 64 * word + masks.first_set_bit(left) < end {
        group = 64 * word + masks.first_set_bit(left)
        visit(start + group * group_size, piece.winds_of(group, u8(@kinds.forbidden())))
        left = masks.clear_first_set_bit(left)
      }
    }
  }
}

inline fn PackedWinds.piece_with(self, index: Size) -> Int {
  claim 0 <= result < @pieces.size and @starts[result] <= index < @starts[result + 1]

  var number = Int(@signposts[index / signpost_gap])
  while index >= @starts[number + 1] { number += 1 }
  number
}
