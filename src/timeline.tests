import ./samples { drawn }

const voyage = drawn([".."], ["we", "we", "ee", "ee", "We", "we"])

test "periods with the same pace make one run, in whatever order they're asked for" {
  sea = Sea(voyage, 9)
  var timeline = Timeline()
  timeline.turn_to(sea, 0, 70)
  for (minute, until) in [(70, 120), (359, 360), (120, 240), (240, 300), (119, 120)] {
    expect timeline.run_at(sea, u32(minute)).until == until
  }

  timeline.turn_to(sea, 1, 70)
  expect timeline.run_at(sea, 70).until == 360
}

test "it finds the next chance to sail a heading" {
  sea = Sea(voyage, 9)
  var timeline = Timeline()
  timeline.turn_to(sea, 0, 0)
  for (from, chance) in [(130, 240), (200, 240), (100, 100), (250, 250), (120, 240)] {
    expect timeline.next_chance(sea, :east, u32(from), 360) == chance
  }

  timeline.turn_to(sea, 1, 0)
  expect timeline.next_chance(sea, :east, 130, 360) == 360
}

test "it can go back to before where it began" {
  sea = Sea(voyage, 9)
  var timeline = Timeline()
  for (minute, until) in [(300, 360), (250, 300), (0, 120), (130, 240)] {
    timeline.turn_to(sea, 0, u32(minute))
    expect timeline.run_at(sea, u32(minute)).until == until
  }
}

test "it doesn't read a steady wind much further than it's asked" {
  steady = drawn(["."], List<Str>.filled(1000, "w"))
  sea = Sea(steady, 9)
  var timeline = Timeline()
  timeline.turn_to(sea, 0, 600)
  for (period, until) in [(10, 74), (74, 138), (300, 522), (999, 1000)] {
    expect timeline.run_at(sea, u32(60 * period)).until == 60 * until
  }
}
