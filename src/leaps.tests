import ./blocks { Block }
import ./plain
import ./samples { cell, one_block, steered }

test "a flood from the start reaches each cell when the plain search does" (seed: u32) {
  set_time_limit(120s)
  voyage = steered(one_block(seed), if seed % 3 == 0 { 16 } else { 32 })
  sea = Sea(voyage, 4)
  block = Block { column: 0, row: 0 }
  task = Task { block, from: 0, until: voyage.forecast.end(), has_start: true, keeps_all: true }
  var flood = LeapFlood(), timeline = Timeline(), rims = never_rims
  _ = flood.run(sea, task, edit timeline, edit rims)

  positions = plain.positions(voyage)
  area = sea.blocks.area(block)
  for y in 0..area.height {
    for x in 0..area.width {
      first = positions.find_where(cells => cells.has((x, y))) else never_minute
      expect flood.minute_at(cell(x, y)) == first
    }
  }

  each_rim(area, voyage.ship.reach(), rim => {
    for number in 0..area.length(rim.edge) {
      (x, y) = area.offset(rim.edge, rim.depth, number)
      expect rims[rim.depth][Int(rim.edge)][number] == flood.minute_at(cell(x, y))
    }
  })

  // A flood that may stop once its rims are settled gives them the same minutes.
  var quick = never_rims
  _ = flood.run(sea, Task { ..task, keeps_all: false }, edit timeline, edit quick)
  expect quick == rims
}

test "a flood that isn't cut short would find no more with more time" (seed: u32) {
  voyage = steered(one_block(seed), if seed % 3 == 0 { 16 } else { 32 })
  sea = Sea(voyage, 4)
  end = voyage.forecast.end()
  task = Task {
    block: Block { column: 0, row: 0 },
    from: 0,
    until: end,
    has_start: true,
    keeps_all: false,
  }

  var flood = LeapFlood(), timeline = Timeline(), whole = never_rims
  _ = flood.run(sea, task, edit timeline, edit whole)
  for until in 1..Int(end) by end / 20 {
    var rims = never_rims
    _ = flood.run(sea, Task { ..task, until: u32(until) }, edit timeline, edit rims)
    expect flood.is_cut_short or rims == whole
  }
}
