// A long list of winds in little memory. Each is reduced to its kind, which has to fit in a byte,
// and neighbors of the same kind are stored once. Smooth weather takes about 3 bits for each wind.
import masks
import cpu/filters
import ./ship { Wind }

pub const group_size = 64

// A bit is set for each of a group's winds that begins a run. The runs' kinds are at `start`.
// The bits are in two halves, since a u64 would add four bytes of padding.
type Group { low_bits: u32, high_bits: u32, start: u32 }

// A bit for each forbidden wind in the group that begins at `index`.
type Forbidden { index: Size, bits: u64 }

const signpost_gap = 1024

// A part of the list, which one thread can build by itself.
pub type Piece {
  pub readonly size: Size = 0,
  groups: List<Group> = [],
  kinds: List<u8> = [],
  forbidden: List<Forbidden> = [],
  forbidden_before: List<u32> = [],  // how many of those precede every 1024th wind
  highest_allowed: u8 = 0,
}

pub fn Piece.new() -> Piece { Piece {} }

// Only the last call may add a part of a group.
pub simd fn Piece.add(edit self, kinds: [u8], forbidden_kind: u8) {
  require @size % group_size == 0

  var end = @kinds.size, highest = [u8(0); group_size]
  @kinds.grow_by(kinds.size + group_size, 0)
  for at in 0..kinds.size by group_size {
    var row = [u8(0); group_size]
    if at + group_size <= kinds.size {
      for k in 0..group_size { row[k] = kinds[at + k] }
    } else {
      row = padded(kinds[at..])
    }

    var before = [u8(0); group_size]
    for k in 0..group_size {
      before[k] = if k > 0 { row[k - 1] } else { 0 }
    }

    begins = masks.bitmask_x64(k => row[k] != before[k]) | 1
    @groups.push(Group {
      low_bits: u32(begins & 0xffff_ffff),
      high_bits: u32(begins >> 32),
      start: u32(end),
    })

    end = filters.append_selected_u8(row, begins, edit @kinds, end)
    if (@size + at) % signpost_gap == 0 { @forbidden_before.push(u32(@forbidden.size)) }
    bits = masks.bitmask_x64(k => row[k] == forbidden_kind)
    if bits != 0 { @forbidden.push(Forbidden { index: @size + at, bits }) }
    for k in 0..group_size {
      highest[k] = if row[k] == forbidden_kind { highest[k] } else { max(highest[k], row[k]) }
    }
  }

  @kinds.truncate(end)
  @size += kinds.size
  for kind in highest { @highest_allowed = max(@highest_allowed, kind) }
}

// Kind 0 is a calm, which is never forbidden.
fn padded(kinds: [u8]) -> [u8; group_size] {
  var row = [u8(0); group_size]
  row[..kinds.size].copy_from(kinds)
  row
}

pub fn Piece.shrink_to_fit(edit self) {
  @groups.shrink_to_fit()
  @kinds.shrink_to_fit()
  @forbidden.shrink_to_fit()
}

// Where in `kinds` this wind is.
inline fn Piece.run_of(self, index: Size) -> Int {
  group = @groups[index / group_size]
  begins = u64(group.high_bits) << 32 | group.low_bits
  runs = (begins <<% (group_size - 1 - index % group_size)).count_ones()
  Int(group.start) + runs - 1
}

// `starts` has the index of each piece's first wind, and then the size. `signposts` has the piece
// that holds every 1024th wind.
pub type PackedWinds {
  pub readonly examples: List<Wind>,
  pub readonly size: Size,
  pieces: List<Piece>,
  starts: List<Size>,
  signposts: List<u32>,
}

// `examples` has a wind of each kind.
pub fn PackedWinds.new(take examples: List<Wind>, take pieces: List<Piece>) -> PackedWinds {
  var starts: List<Size> = [0], signposts = List<u32>(), size: Size = 0
  for number, piece in pieces {
    size += piece.size
    starts.push(size)
    signposts.grow_to(size.ceil_div(signpost_gap), u32(number))
  }

  PackedWinds { examples, size, pieces, starts, signposts }
}

pub inline fn PackedWinds.kind_at(self, index: Size) -> u8 {
  number = @piece_with(index)
  piece = @pieces[number]
  piece.kinds[piece.run_of(index - @starts[number])]
}

pub const batch_size = 8

// The kinds of `count` winds, `stride` apart. All of their groups are read before any of their
// runs, so that the waits for memory overlap.
pub inline fn PackedWinds.kinds_at(
  self,
  first: Size,
  stride: Size,
  count: Int,
) -> [u8; batch_size] {
  require 1 <= count <= batch_size

  var numbers = [0; batch_size], places = [0; batch_size], kinds = [u8(0); batch_size]
  for i in 0..count {
    numbers[i] = @piece_with(first + i * stride)
    places[i] = first + i * stride - @starts[numbers[i]]
    @pieces[numbers[i]].groups.prefetch(places[i] / group_size)
  }

  for i in 0..count {
    places[i] = @pieces[numbers[i]].run_of(places[i])
    @pieces[numbers[i]].kinds.prefetch(places[i])
  }

  for i in 0..count { kinds[i] = @pieces[numbers[i]].kinds[places[i]] }
  kinds
}

// No allowed wind in the list has a higher kind.
pub fn PackedWinds.highest_allowed(self) -> u8 {
  @pieces.map(piece => piece.highest_allowed).max() else 0
}

// Calls `visit` with an index, and a bit for each forbidden wind among the 64 from there on. The
// calls cover the winds from `from` up to `to`, and may cover others.
pub inline fn PackedWinds.each_forbidden(self, from: Size, to: Size, visit: fn(Int, u64)) {
  for number in @piece_with(from)..@pieces.size {
    start = @starts[number]
    if start >= to { return }
    piece = @pieces[number]
    skipped = piece.forbidden_before.get(max(from - start, 0) / signpost_gap) else 0
    for group in piece.forbidden[skipped..] {
      if start + group.index >= to { return }
      if start + group.index + group_size > from { visit(start + group.index, group.bits) }
    }
  }
}

inline fn PackedWinds.piece_with(self, index: Size) -> Int {
  var number = Int(@signposts[index / signpost_gap])
  while index >= @starts[number + 1] { number += 1 }
  number
}
