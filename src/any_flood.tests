// Tests both floods, through what they have in common.
import ./blocks { Block, Edge, each_rim }
import ./chart { Chart, HeadingCount, max_side }
import ./forecast { Forecast, never_minute }
import ./lines { never_rims }
import ./plain
import ./samples { cell, drawn, one_block, steered }
import ./ship { Wind }
import ./voyage { Voyage }

const only_block = Block { column: 0, row: 0 }

// A chart that's one block, with the flood for its ship.
type Scene { sea: Sea, flood: AnyFlood, timeline: Timeline = Timeline() }

fn Scene.new(voyage: Voyage) -> Scene {
  Scene { sea: Sea(voyage, max_side), flood: AnyFlood(voyage.ship) }
}

// The task of flooding from the start, for all of the forecast.
fn Scene.whole_task(self) -> Task {
  until = @sea.voyage.forecast.end()
  Task { block: only_block, from: 0, until, has_start: true, keeps_all: false }
}

fn Scene.run(edit self, task: Task, known: Rims = never_rims) -> (Rims, Flooded) {
  var rims = known
  flooded = @flood.run(@sea, task, edit @timeline, edit rims)
  (rims, flooded)
}

// One block for the sweeps, and the same for the flood with leaps.
fn for_each_flood(seed: Int) -> List<Voyage> {
  voyage = one_block(seed)
  [voyage, steered(voyage, if seed % 3 == 0 { 16 } else { 32 })]
}

// A square of water with land of this width around it, in a light northerly that lasts for three
// hours. The ship starts in the middle.
fn pond(side: Int, land: Int, headings: HeadingCount) -> Voyage {
  small = steered(drawn(["."], ["w", "w", "w"]), headings)
  water = List.filled_by(side * side, i => [i % side, i / side].all(at => land <= at < side - land))
  winds = List.filled(3, Wind { from: 0, knots: 10 })
  Voyage {
    ..small,
    chart: Chart.of_cells(side, side, water),
    forecast: Forecast { ..small.forecast, zone_cells: side, winds: :listed(winds) },
    start: cell(side / 2, side / 2),
    goal: cell(side / 2, side / 2),
  }
}

fn expect_plain_minutes(voyage: Voyage) {
  var scene = Scene(voyage)
  task = scene.whole_task()
  (rims, _) = scene.run(Task { ..task, keeps_all: true })

  positions = plain.positions(voyage)
  area = scene.sea.blocks.area(only_block)
  for y in 0..area.height {
    for x in 0..area.width {
      first = positions.find_where(cells => cells.has((x, y))) else never_minute
      expect scene.flood.minute_at(cell(x, y)) == first
    }
  }

  var expected = never_rims
  each_rim(area, voyage.ship.reach(), rim => {
    for number in 0..area.length(rim.edge) {
      (x, y) = area.offset(rim.edge, rim.depth, number)
      expected[rim.depth][Int(rim.edge)][number] = scene.flood.minute_at(cell(x, y))
    }
  })

  expect rims == expected

  // A flood that may stop once its rims are settled gives them the same minutes.
  expect scene.run(task).0 == expected
}

test "a flood from the start reaches each cell when the plain search does" (seed: u32) {
  set_time_limit(120s)
  for voyage in for_each_flood(seed) { expect_plain_minutes(voyage) }
}

test "a flood goes on to its innermost rims, though all of the outer ones are land" {
  (land, headings): (Int, HeadingCount) = each((1, 16), (1, 32), (2, 32))
  expect_plain_minutes(pond(9, land, headings))
}

test "a flood that leaves nothing untried would find no more with more time" (seed: u32) {
  for voyage in for_each_flood(seed) {
    var scene = Scene(voyage)
    whole = scene.whole_task()
    (all_rims, _) = scene.run(whole)
    for until in 1..Int(whole.until) by whole.until / 20 {
      task = Task { ..whole, until: u32(until) }
      (rims, flooded) = scene.run(task)
      expect flooded.untried == task.rest() or rims == all_rims
    }
  }
}

// A job that was put off may run while a new candidate is still queued. If it copied that to the
// next edge, then the candidate's own flood would find that edge no better, and never leave by it.
test "with leaps, a flood only lowers the rims to minutes that are in its task" {
  voyage = pond(4, 0, 32)
  (from, until): (Minute, Minute) = each((0, 0), (0, 10), (10, 11), (11, 60))
  var scene = Scene(voyage), known = never_rims
  known[0][Int(Edge.north)][0] = 10
  (rims, flooded) = scene.run(Task { ..scene.whole_task(), from, until, has_start: false }, known)
  expect flooded.improved[Int(Edge.west)] == (from <= 10 < until)
  expect rims[0][Int(Edge.west)][0] == if from <= 10 < until { 10 } else { never_minute }
}
