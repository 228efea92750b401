import ./blocks { Block }
import ./forecast { Forecast }
import ./lines { never_rims }
import ./plain
import ./samples { cell, drawn, one_block, steered }
import ./ship { Wind }
import ./voyage { Voyage }

test "a flood from the start reaches each cell when the plain search does" (seed: u32) {
  set_time_limit(120s)
  voyage = steered(one_block(seed), if seed % 3 == 0 { 16 } else { 32 })
  sea = Sea(voyage, 4)
  block = Block { column: 0, row: 0 }
  task = Task { block, from: 0, until: voyage.forecast.end(), has_start: true, keeps_all: true }
  var flood = LeapFlood(), timeline = Timeline(), rims = never_rims
  _ = flood.run(sea, task, edit timeline, edit rims)

  positions = plain.positions(voyage)
  area = sea.blocks.area(block)
  for y in 0..area.height {
    for x in 0..area.width {
      first = positions.find_where(cells => cells.has((x, y))) else never_minute
      expect flood.minute_at(cell(x, y)) == first
    }
  }

  each_rim(area, voyage.ship.reach(), rim => {
    for number in 0..area.length(rim.edge) {
      (x, y) = area.offset(rim.edge, rim.depth, number)
      expect rims[rim.depth][Int(rim.edge)][number] == flood.minute_at(cell(x, y))
    }
  })

  // A flood that may stop once its rims are settled gives them the same minutes.
  var quick = never_rims
  _ = flood.run(sea, Task { ..task, keeps_all: false }, edit timeline, edit quick)
  expect quick == rims
}

test "a flood that isn't cut short would find no more with more time" (seed: u32) {
  voyage = steered(one_block(seed), if seed % 3 == 0 { 16 } else { 32 })
  sea = Sea(voyage, 4)
  end = voyage.forecast.end()
  task = Task {
    block: Block { column: 0, row: 0 },
    from: 0,
    until: end,
    has_start: true,
    keeps_all: false,
  }

  var flood = LeapFlood(), timeline = Timeline(), whole = never_rims
  _ = flood.run(sea, task, edit timeline, edit whole)
  for until in 1..Int(end) by end / 20 {
    var rims = never_rims
    short = Task { ..task, until: u32(until) }
    untried = flood.run(sea, short, edit timeline, edit rims).untried
    expect untried == short.rest() or rims == whole
  }
}

// A job that was put off may run while a new candidate is still queued. If it copied that to the
// next edge, then the candidate's own flood would find that edge no better, and never leave by it.
test "a flood only lowers the rims to minutes that are in its task" {
  listed = steered(drawn(["....", "....", "....", "...."], ["w".repeat(16)]), 32)
  forecast = Forecast {
    ..listed.forecast,
    zone_cells: 4,
    columns: 1,
    rows: 1,
    winds: :listed([Wind { from: 0, knots: 10 }]),
  }

  voyage = Voyage { ..listed, forecast }
  sea = Sea(voyage, 4)
  (from, until): (Minute, Minute) = each((0, 0), (0, 10), (10, 11), (11, 60))
  task = Task {
    block: Block { column: 0, row: 0 },
    from,
    until,
    has_start: false,
    keeps_all: false,
  }

  var flood = LeapFlood(), timeline = Timeline(), rims = never_rims
  rims[0][Int(Edge.north)][0] = 10
  improved = flood.run(sea, task, edit timeline, edit rims).improved
  expect improved[Int(Edge.west)] == (from <= 10 < until)
  expect rims[0][Int(Edge.west)][0] == if from <= 10 < until { 10 } else { never_minute }
}
