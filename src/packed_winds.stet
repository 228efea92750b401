// A long list of winds in little memory. Each is reduced to its kind, which has to fit in a byte,
// and neighbors of the same kind are stored once. Smooth weather takes about 3 bits for each wind.
import masks
import cpu/filters
import cpu/simd
import ./ship { Wind }

const group_size = 64
const piece_groups = 1024
pub const piece_size = piece_groups * group_size

// The first eight bytes have a bit for each of a group's winds that begins a run. The last two say
// where the runs' kinds are.
type Group = [u8; 10]

// A part of the list. Its `kinds` end with a spare group, so that any group's can be read whole.
pub type Piece {
  size: Size,
  groups: List<Group>,
  kinds: List<u8>,
  has_forbidden: [u64; piece_groups / 64],  // a bit for each group
  highest_allowed: u8,
}

// Packs the first `size` kinds, and leaves `kinds` in any state.
pub simd fn Piece.pack(edit kinds: [u8], size: Size, forbidden_kind: u8) -> Piece {
  require size <= piece_size, size.round_up(group_size) + group_size <= kinds.size

  // Kind 0 is a calm, which is never forbidden.
  kinds[size..size.round_up(group_size)].fill(0)
  var groups = List<Group>.filled(size.ceil_div(group_size), [0; 10]), end = 0
  var has_forbidden = [u64(0); piece_groups / 64], highest = [u8(0); group_size]
  for number, edit group in groups {
    var row = [u8(0); group_size], before = [u8(0); group_size]
    for k in 0..group_size { row[k] = kinds[number * group_size + k] }
    for k in 0..group_size {
      before[k] = if k > 0 { row[k - 1] } else { 0 }
    }

    begins = masks.bitmask_x64(k => row[k] != before[k]) | 1
    group.store_le64(0, begins)
    group.store_le16(8, u16(end))

    // The runs never get ahead of the groups that have been read.
    end = filters.append_selected_u8(row, begins, edit kinds, end)
    forbidden = masks.bitmask_x64(k => row[k] == forbidden_kind)
    has_forbidden[number / 64] |= u64(Int(forbidden != 0)) << (number % 64)
    for k in 0..group_size {
      highest[k] = if row[k] == forbidden_kind { highest[k] } else { max(highest[k], row[k]) }
    }
  }

  Piece {
    size,
    groups,
    kinds: copy kinds[..end + group_size],
    has_forbidden,
    highest_allowed: highest.max() else 0,
  }
}

// Where in `kinds` this wind is.
inline fn Piece.run_of(self, index: Size) -> Int {
  group = @groups[index / group_size]
  runs = (group.load_le64(0) <<% (group_size - 1 - index % group_size)).count_ones()
  Int(group.load_le16(8)) + runs - 1
}

// A bit for each of a group's winds that is of this kind.
inline fn Piece.winds_of(self, number: Size, kind: u8) -> u64 {
  begins = @groups[number].load_le64(0)
  kinds = @kinds[@groups[number].load_le16(8)..][..group_size]
  runs = masks.bitmask_x64(k => kinds[k] == kind)

  // Subtracting the bit at which a run begins from the next run's sets the bits in between.
  simd.deposit_bits(runs <<% 1, begins) -% simd.deposit_bits(runs, begins)
}

const signpost_gap = 4096

// `starts` has the index of each piece's first wind, and then the size. `signposts` has the piece
// that holds every 4096th wind.
pub type PackedWinds {
  pub readonly examples: List<Wind>,
  pub readonly size: Size,
  pieces: List<Piece>,
  starts: List<Size>,
  signposts: List<u32>,
}

// `examples` has a wind of each kind, and the forbidden kind is the last.
pub fn PackedWinds.new(take examples: List<Wind>, take pieces: List<Piece>) -> PackedWinds {
  var starts: List<Size> = [0], signposts = List<u32>(), size: Size = 0
  for number, piece in pieces {
    size += piece.size
    starts.push(size)
    signposts.grow_to(size.ceil_div(signpost_gap), u32(number))
  }

  PackedWinds { examples, size, pieces, starts, signposts }
}

pub inline fn PackedWinds.kind_at(self, index: Size) -> u8 {
  number = @piece_with(index)
  piece = @pieces[number]
  piece.kinds[piece.run_of(index - @starts[number])]
}

pub const batch_size = 8

// The kinds of `count` winds, `stride` apart. All of their groups are read before any of their
// runs, so that the waits for memory overlap.
pub inline fn PackedWinds.kinds_at(
  self,
  first: Size,
  stride: Size,
  count: Int,
) -> [u8; batch_size] {
  require 1 <= count <= batch_size

  var numbers = [0; batch_size], places = [0; batch_size], kinds = [u8(0); batch_size]
  for i in 0..count {
    numbers[i] = @piece_with(first + i * stride)
    places[i] = first + i * stride - @starts[numbers[i]]
    @pieces[numbers[i]].groups.prefetch(places[i] / group_size)
  }

  for i in 0..count {
    places[i] = @pieces[numbers[i]].run_of(places[i])
    @pieces[numbers[i]].kinds.prefetch(places[i])
  }

  for i in 0..count { kinds[i] = @pieces[numbers[i]].kinds[places[i]] }
  kinds
}

// No allowed wind in the list has a higher kind.
pub fn PackedWinds.highest_allowed(self) -> u8 {
  @pieces.map(piece => piece.highest_allowed).max() else 0
}

// Calls `visit` with an index, and a bit for each forbidden wind among the 64 from there on. The
// calls cover the winds from `from` up to `to`, and may cover others.
pub inline fn PackedWinds.each_forbidden(self, from: Size, to: Size, visit: fn(Int, u64)) {
  for number in @piece_with(from)..@pieces.size {
    start = @starts[number]
    if start >= to { return }
    piece = @pieces[number]
    first = max(from - start, 0) / group_size
    end = min(to - start, piece.size).ceil_div(group_size)
    for word in first / 64..end.ceil_div(64) {
      var left = piece.has_forbidden[word] & (u64.max_value() <<% max(first - 64 * word, 0))
      while left != 0 and 64 * word + masks.first_set_bit(left) < end {
        group = 64 * word + masks.first_set_bit(left)
        visit(start + group * group_size, piece.winds_of(group, u8(@examples.size - 1)))
        left = masks.clear_first_set_bit(left)
      }
    }
  }
}

inline fn PackedWinds.piece_with(self, index: Size) -> Int {
  var number = Int(@signposts[index / signpost_gap])
  while index >= @starts[number + 1] { number += 1 }
  number
}
