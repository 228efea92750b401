import ./plain
import ./samples { one_block }

test "a flood from the start reaches each cell when the plain search does" (seed: u32) {
  set_time_limit(120s)
  voyage = one_block(seed)
  sea = Sea(voyage, 4)
  block = Block { column: 0, row: 0 }
  task = Task { block, from: 0, until: voyage.forecast.end(), has_start: true, keeps_all: true }
  var flood = Flood(), timeline = Timeline(), edges = [never_line; 4]
  _ = flood.run(sea, task, edit timeline, edit edges)

  positions = plain.positions(voyage)
  Area { width, height, .. } = sea.blocks.area(block)
  for y in 0..height {
    for x in 0..width {
      first = positions.find_where(cells => cells.has((x, y))) else never_minute
      expect flood.minutes[y][x] == first
    }

    expect edges[Int(Edge.west)][y] == flood.minutes[y][0]
    expect edges[Int(Edge.east)][y] == flood.minutes[y][width - 1]
  }

  expect edges[Int(Edge.north)] == flood.minutes[0]
  expect edges[Int(Edge.south)] == flood.minutes[height - 1]

  // A flood that may stop once its edges are settled gives them the same minutes.
  var quick = [never_line; 4]
  _ = flood.run(sea, Task { ..task, keeps_all: false }, edit timeline, edit quick)
  expect quick == edges
}

test "a flood that isn't cut short would find no more with more time" (seed: u32) {
  voyage = one_block(seed)
  sea = Sea(voyage, 4)
  end = voyage.forecast.end()
  task = Task {
    block: Block { column: 0, row: 0 },
    from: 0,
    until: end,
    has_start: true,
    keeps_all: false,
  }

  var flood = Flood(), timeline = Timeline(), whole = [never_line; 4]
  _ = flood.run(sea, task, edit timeline, edit whole)
  for until in 1..Int(end) by end / 20 {
    var edges = [never_line; 4]
    short = Task { ..task, until: u32(until) }
    untried = flood.run(sea, short, edit timeline, edit edges).untried
    expect untried == short.rest() or edges == whole
  }
}
