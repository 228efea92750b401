import random
import ./ship { Ship, SpeedRow }

const forbidden_kind: u8 = 9

// To this ship, a wind's kind is its knots, up to the forbidden kind.
const by_knots = WindKinds(Ship {
  wind_limit: forbidden_kind - 1,
  winds: List.filled_by(forbidden_kind, knots => u8(knots)),
  rows: [SpeedRow { angle: 0, speeds: List.filled(forbidden_kind, 1) }],
})

// Runs of random lengths, cut into pieces that may be empty.
fn random_parts(seed: Int) -> List<List<u8>> {
  var rng = random.new(seed), kind: u8 = 0
  List.filled_by(5, _ => {
    List.filled_by(rng.choice([0, 1, 64, 100, 300, 4100]) else 0, _ => {
      if rng.below(4) == 0 { kind = u8(rng.below(10)) }
      kind
    })
  })
}

fn piece_of(part: [u8]) -> Piece {
  var kinds = part + List.filled(2 * group_size, forbidden_kind)
  winds = part.map(knots => Wind { from: 0, knots })
  Piece.pack(edit kinds, part.size, forbidden_kind, proof_only(winds), proof_only(by_knots))
}

fn pack(parts: [List<u8>]) -> PackedWinds {
  PackedWinds(by_knots, parts.map(part => piece_of(part)))
}

test "a full piece has room for as many runs as winds" {
  packed = pack([List.filled_by(piece_size, index => u8(index % 10))])
  for index in piece_size - 200..piece_size { expect packed.kind_at(index) == index % 10 }
}

test "every kind reads back" (seed: u8) {
  parts = random_parts(seed)
  kinds = parts.flatten()
  packed = pack(parts)
  expect List.filled_by(packed.size, index => packed.kind_at(index)) == kinds
  if kinds.size > 70 {
    stride = (kinds.size - 2) / 7
    expect packed.kinds_at(1, stride, 8)[..] == List.filled_by(8, i => kinds[1 + i * stride])
  }

  expect packed.highest_allowed() == (kinds.filter(kind => kind != forbidden_kind).max() else 0)
}

test "it finds the forbidden winds in any range" (seed: u8, skipped: u16, size: u8) {
  parts = random_parts(seed) + [[forbidden_kind]]
  kinds = parts.flatten()
  from = Int(skipped) % kinds.size
  to = min(from + size, kinds.size)
  var found = List<Int>()
  pack(parts).each_forbidden(from, to, (index, bits) => {
    for k in 0..64 {
      if (bits >> k) & 1 == 1 and from <= index + k < to { found.push(index + k) }
    }
  })

  expect found == List.filled_by(to - from, i => from + i).filter(i => kinds[i] == forbidden_kind)
}

test "two lists are equal if they have the same kinds, however they are cut into pieces" {
  expect pack([[1, 2], [2]]) == pack([[1], [], [2, 2]])
  expect pack([[1, 2]]) != pack([each([1, 3], [1], [1, 2, 2])])
}
