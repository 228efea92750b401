// How a thread expands a place for a ship of 16 or 32 headings. A leap can end a few cells into the
// next block, or pass right over a narrow one.
part of searcher

simd fn Searcher.expand_with_leaps(
  edit self,
  sea: Sea,
  job: Job,
  edit flood: LeapFlood,
  edit timeline: Timeline,
) {
  simd512.enable()
  area = sea.blocks.area(job.place.block)
  reach = sea.voyage.ship.reach()
  var rims = @rims_at(sea, job.offset, area)
  var outlook = Outlook(sea, job, area, @queue.deadline, @lookahead)
  task = @task_for(sea, job, area, outlook)
  improved = if job.untried.needs_flood {
    outlook.take_note(job, flood.run(sea, task, edit timeline, edit rims))
  } else {
    // Only its legs out of the block are left, and those need to know the rims and the land.
    flood.load(sea, task, edit timeline, rims)
    [false; 4]
  }

  @count_expanded(flood.water_cells())
  if sea.has_berth(job.place) { @reach_goal(flood.minute_at(sea.voyage.goal)) }
  each_rim(area, reach, rim => {
    i = Int(rim.edge)
    if improved[i] { @arrivals.lower(job.offset, area, rim, rims[rim.depth][i]) }
  })

  // Moves from the minutes before the job's earliest have been tried before.
  first = job.candidates.earliest
  for edge in Edge.all {
    if not (improved[Int(edge)] or job.candidates.edges[Int(edge)]) { continue }
    for gap in 0..reach {
      @leap_across(sea, flood, edge, gap, first, edit outlook, edit timeline)
    }

    if edge.outward.dx != 0 { continue }
    for heading in sea.voyage.ship.all_headings() {
      if heading.dy.sign() == edge.outward.dy {
        @leap_past_corner(sea, flood, heading, first, edit outlook, edit timeline)
      }
    }
  }

  if outlook.rest_of(sea, job, improved) is some(rest) { @queue.put_off(rest) }
}

// Tries the legs that end in the line of cells that faces an edge, with `gap` lines in between.
simd fn Searcher.leap_across(
  edit self,
  sea: Sea,
  flood: LeapFlood,
  edge: Edge,
  gap: Int,
  first: Minute,
  edit outlook: Outlook,
  edit timeline: Timeline,
) {
  simd512.enable()
  crossing = flood.crossing(sea.voyage.ship, edge, gap, first) else return

  // All of those legs pass the same zones as one that goes straight out from the edge's first cell.
  from = flood.area.cell_at(edge, 0, 0)
  to = flood.area.cell_at(edge, -1 - gap, 0)
  passage = Passage.between(sea, from, to)
  (rim, _) = sea.blocks.area(passage.block).rim_with(to, from)
  @leave_by_edge(sea, passage, rim, crossing, first, edit outlook, edit timeline)
}

// Tries the legs on this heading that end outside of both the block's columns and its rows.
simd fn Searcher.leap_past_corner(
  edit self,
  sea: Sea,
  flood: LeapFlood,
  heading: Heading,
  first: Minute,
  edit outlook: Outlook,
  edit timeline: Timeline,
) {
  simd512.enable()
  area = flood.area
  edge: Edge = if heading.dy < 0 { :north } else { :south }
  for depth in 0..min(heading.dy.abs(), area.height) {
    for inset in 0..min(heading.dx.abs(), area.width) {
      from = area.cell_at(edge, depth, if heading.dx < 0 { inset } else { area.width - 1 - inset })
      minute = flood.minute_at(from)
      if not (first <= minute < outlook.until and flood.is_clear(from, heading)) { continue }
      to = from.after(heading)
      passage = Passage.between(sea, from, to)
      (rim, lane) = sea.blocks.area(passage.block).rim_with(to, from)
      @leave_by_corner(sea, passage, rim, lane, heading, minute, edit outlook, edit timeline)
    }
  }
}
