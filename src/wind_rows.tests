import random
import ./invent
import ./packed_winds { PackedWinds }
import ./samples { fine_ship }
import ./ship { Ship }

// Reads one line, and returns its winds. The packed ones are examples of their kinds.
fn read_line(kinds: WindKinds, columns: Side, line: [u8]) -> List<Wind>? {
  text = concat(["1".repeat(margin), "\n", line, "\n", "1/".repeat(margin)])
  var rows = WindRows(columns, kinds, columns)
  next = try rows.read(text, margin + 1)
  expect next == margin + line.size + 2
  (pieces, listed) = rows.finish()
  packed = PackedWinds(kinds, pieces)
  listed + List.filled_by(packed.size, index => kinds.examples[packed.kind_at(index)])
}

fn line_of(winds: [Wind]) -> Text { winds.map(wind => "{wind.from}/{wind.knots}").join(" ") }

test "every direction and strength reads as itself, or as its kind" {
  winds = List.filled_by(4400, i => Wind { from: u16(i % 361), knots: u8(i % 100) })
  expect read_line(WindKinds(fine_ship()), winds.size, line_of(winds)) == winds
  kinds = WindKinds(Ship { ..invent.sloop(), wind_limit: each(34, 80, 255) })
  expect read_line(kinds, winds.size, line_of(winds))
    == winds.map(wind => kinds.examples[kinds.of(wind)])
}

fn two_winds(line: Str) -> Text {
  line_of(read_line(WindKinds(fine_ship()), 2, line) else return "refused")
}

test two_winds {
  "0/0 360/99"   => "0/0 360/99"
  "007/08 1/2\r" => "7/8 1/2"
  "1/2"          => "refused"
  "1/2 3/4 5/6"  => "refused"
  "361/2 3/4"    => "refused"
  "1/2 400/4"    => "refused"
  "1001/2 3/4"   => "refused"
  "1/100 3/4"    => "refused"
  "1/2/3 4"      => "refused"
  "1 2/3/4"      => "refused"
  "1/2 3/"       => "refused"
  "/2 3/4"       => "refused"
  "1/2 3/4x"     => "refused"
  "1/2 3/4\r5"   => "refused"
  ""             => "refused"
}

test "a damaged row is refused, or else reads as it does word by word" (seed: u32) {
  var rng = random.new(seed)
  kinds = WindKinds(fine_ship())
  for _ in 0..20 {
    winds = List.filled_by(rng.between(1, 30), _ => Wind {
      from: u16(rng.below(361) >> rng.below(8)),
      knots: u8(rng.below(100) >> rng.below(4)),
    })

    var line = line_of(winds).into_bytes()
    for _ in 0..rng.between(1, 2) {
      line[rng.below(line.size)] = rng.choice("0139 / /:.".bytes) else ' '
    }

    found = read_line(kinds, winds.size, line) else continue
    expect found.map(wind => (Int(wind.from), Int(wind.knots))) == line.split(' ').map(word => {
      (from, knots) = word.cut('/')
      (from.to_int() else -1, knots?.to_int() else -1)
    })
  }
}
