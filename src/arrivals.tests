import random
import ./blocks { Edge }

test "each rim of each place keeps its own earliest minutes" (seed: u32) {
  var rng = random.new(seed)
  end = rng.choice([u32(100), 65_535, 65_536, never_minute]) else 1
  reach = rng.between(1, 3)
  var arrivals = Arrivals(end)
  areas = List.filled_by(3, _ => Area {
    left: 0,
    top: 0,
    width: rng.between(1, 62),
    height: rng.between(1, 62),
  })

  // The places in between take these into other chunks.
  offsets = areas.map(area => {
    for _ in 0..rng.below(100) { _ = arrivals.add_place(area, reach) }
    arrivals.add_place(area, reach)
  })

  var expected = List.filled(3, [[never_line; 4]; 3])
  for _ in 0..20 {
    i = rng.below(3)
    edge = Edge.all[rng.below(4)]
    depth = u8(rng.below(reach))
    var line = never_line
    for k in 0..areas[i].length(edge) {
      line[k] = rng.choice([u32(rng.below(end)), end - 1, never_minute]) else 0
      expected[i][depth][Int(edge)][k] = min(expected[i][depth][Int(edge)][k], line[k])
    }

    arrivals.lower(offsets[i], areas[i], Rim { edge, depth }, line)
  }

  for i, area in areas {
    for edge in Edge.all {
      last = area.length(edge) - 1
      for depth in 0..u8(reach) {
        expect arrivals.line(offsets[i], area, Rim { edge, depth }) == expected[i][depth][Int(edge)]
        expect arrivals.minute(offsets[i], area, Rim { edge, depth }, last)
          == expected[i][depth][Int(edge)][last]
      }
    }
  }
}
