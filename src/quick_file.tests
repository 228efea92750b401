import random
import ./invent
import ./samples { drawn, fine_ship, random_voyage, steered, veered }
import ./ship { Ship, SpeedRow }

const headland: [u8] = embed "../examples/headland.txt"

// Tiny portions put the edges of parts and windows everywhere in a line.
fn tiny(seed: Int) -> Portions {
  Portions { part_bytes: 1 + seed % 200, window_bytes: 1 + seed % 37 }
}

// The voyage with a listed example of each wind's kind, which is how the two readers should agree.
fn by_kinds(voyage: Voyage) -> Voyage {
  kinds = WindKinds(voyage.ship)
  winds = voyage.forecast.winds.list().map(wind => kinds.examples[kinds.of(wind)])
  Voyage { ..voyage, forecast: Forecast { ..voyage.forecast, winds: :listed(winds) } }
}

fn quickly(text: [u8], portions: Portions) -> Voyage? {
  by_kinds(try read(:memory(text), portions))
}

fn plainly(text: [u8]) -> Voyage? {
  by_kinds(voyage_file.parse(try text.utf8()) catch _ { return none })
}

test "it reads the example, with either line ending, or none at the end" {
  text = each(copy headland, headland.replace("\n", "\r\n"), copy headland.trim())
  voyage = quickly(text, each(Portions {}, tiny(0), tiny(100)))
  expect voyage is not none and voyage == plainly(text)
}

test "it reads what is written, whether or not the winds can be packed" (seed: u32) {
  packable = random_voyage(seed, 9)
  for voyage in [packable, Voyage { ..packable, ship: fine_ship() }] {
    expect quickly(voyage_file.format(voyage), tiny(seed)) == by_kinds(voyage)
  }
}

test "it keeps winds apart that differ on any of the ship's headings" (seed: u32) {
  headings: HeadingCount = each(16, 32)
  listed = steered(veered(random_voyage(seed, 9), seed), headings)

  // With one column in the table, the winds can still be packed.
  rows = listed.ship.rows[..3].map(row => SpeedRow { ..row, speeds: [row.speeds[0]] })
  simple = Voyage { ..listed, ship: Ship { ..listed.ship, winds: [0], rows } }
  for voyage in [listed, simple] {
    found = read(:memory(voyage_file.format(voyage)), tiny(seed), headings) else panic("it's sound")
    expect by_kinds(found) == by_kinds(voyage)
    expect voyage == listed or found.forecast.winds is :packed(_)
  }
}

test "it reads a chart of several patches each way" {
  sea = invent.voyage(3, 1, 1)
  chart = Chart.of_cells(130, 129, List.filled_by(130 * 129, i => i % 130 < 64 or i % 7 > 0))
  forecast = Forecast { ..sea.forecast, zone_cells: 130, columns: 1, periods: 360 }
  voyage = Voyage { ..sea, chart, forecast }
  expect quickly(voyage_file.format(voyage), each(Portions {}, tiny(199))) == by_kinds(voyage)
}

test "it reads a forecast with comments, odd spacing, signs and hurricanes" {
  text = headland.replace("\nminute ", "\n\n// é\n\tminute  +").replace("/41", "/141 ")
  voyage = quickly(text, tiny(each(0..5)))
  expect text.contains("/141 ") and voyage is not none and voyage == plainly(text)
}

test "it keeps the winds in order when they can't be packed, and some rows are oddly spaced" {
  voyage = Voyage { ..random_voyage(3, 9), ship: fine_ship() }
  text = voyage_file.format(voyage).replace("\n9", "\n +9")
  expect text.contains("\n +9") and read(:memory(text), tiny(each(0, 199))) == voyage
}

test "it keeps the winds in order when one part of the file fills several pieces" {
  var rng = random.new(1)
  small = drawn([".".repeat(250)], ["w".repeat(250)])
  periods = packed_winds.piece_size / 250 + 2
  winds =
    List.filled_by(periods * 250, _ => Wind { from: u16(rng.below(361)), knots: u8(rng.below(40)) })
  voyage = Voyage {
    ..small,
    forecast: Forecast { ..small.forecast, periods, winds: :listed(winds) },
  }

  expect quickly(voyage_file.format(voyage), Portions { window_bytes: 1 << 20 }) == by_kinds(voyage)
}

test "it refuses a file that's cut short anywhere, or has more after its end" {
  whole = headland.trim()
  for size in 0..whole.size { expect quickly(whole[..size], Portions {}) is none }
  expect quickly(concat([headland, each("end", "minute 600", "0/0 0/0 0/0 0/0")]), tiny(9)) is none
}

test "it refuses a forecast that's longer than the limit" {
  text = "wind-limit 9\nwinds 0\nangle 0 1\ncell-miles 1\nchart 1 1\n.\nstart 0,0\ngoal 0,0\n"
    + "zone-cells 1\nperiod-minutes 1000000\nminute 0\n0/0\n"
  expect quickly(text + "end", Portions {}) is not none
  expect quickly(text + "minute 1000000\n0/0\nend", Portions {}) is none
}

test "whatever damaged file it accepts, the plain reader reads the same" (seed: u32) {
  var rng = random.new(seed)
  for _ in 0..20 {
    var text = copy headland
    at = rng.below(text.size)
    byte = rng.choice(concat(["059 /\n\r\t.#-", [255]])) else ' '
    match rng.below(3) {
      0 => text[at] = byte
      1 => text.insert(at, byte)
      else => text.remove_range(at, min(at + rng.between(1, 40), text.size))
    }

    if quickly(text, tiny(seed)) is some(voyage) { expect plainly(text) == voyage }
  }
}
