// How a thread tries the legs out of a block that it has flooded.
part of searcher

// On 8 headings, tries the legs from an edge, whose cells have the minutes in `line`.
inline fn Searcher.step_out(
  edit self,
  sea: Sea,
  flood: Flood,
  edge: Edge,
  line: Line,
  edit outlook: Outlook,
  edit timeline: Timeline,
) {
  Flood { block, area, shore, .. } = flood
  if crossings.across(edge, line, outlook.earliest, shore) is some(crossing) {
    passage = Passage.toward(sea, block, edge, edge.outward)
    @leave(sea, passage, crossing, edit outlook, edit timeline)
  }

  // The corners go with the north edge and the south.
  if edge.outward.dx != 0 { return }
  for (heading, minute) in [(edge.lower, line[0]), (edge.higher, line[area.width - 1])] {
    if outlook.covers(minute) and shore.can_leave_corner(heading, area) {
      passage = Passage.toward(sea, block, edge, heading)
      lane = if heading.dx > 0 { 0 } else { sea.blocks.area(passage.block).width - 1 }
      @leave(sea, passage, Corner { ready: minute, heading, lane }, edit outlook, edit timeline)
    }
  }
}

// The same on 16 or 32. A leap can end a few cells into the next block, or pass over a narrow one.
inline fn Searcher.leap_out(
  edit self,
  sea: Sea,
  flood: LeapFlood,
  edge: Edge,
  edit outlook: Outlook,
  edit timeline: Timeline,
) {
  for gap in 0..sea.voyage.ship.reach() {
    @leap_across(sea, flood, edge, gap, edit outlook, edit timeline)
  }

  if edge.outward.dx != 0 { return }
  for heading in sea.voyage.ship.all_headings() {
    if heading.dy.sign() == edge.outward.dy {
      @leap_past_corner(sea, flood, heading, edit outlook, edit timeline)
    }
  }
}

// Tries the legs that end in the line of cells that faces an edge, with `gap` lines in between.
simd fn Searcher.leap_across(
  edit self,
  sea: Sea,
  flood: LeapFlood,
  edge: Edge,
  gap: Int,
  edit outlook: Outlook,
  edit timeline: Timeline,
) {
  simd512.enable()
  crossing = flood.crossing(sea.voyage.ship, edge, gap, outlook.earliest) else return

  // All of those legs pass the same zones as one that goes straight out from the edge's first cell.
  from = flood.area.cell_at(edge, 0, 0)
  to = flood.area.cell_at(edge, -1 - gap, 0)
  @leave(sea, Passage.between(sea, from, to), crossing, edit outlook, edit timeline)
}

// Tries the legs on this heading that end outside of both the block's columns and its rows.
simd fn Searcher.leap_past_corner(
  edit self,
  sea: Sea,
  flood: LeapFlood,
  heading: Heading,
  edit outlook: Outlook,
  edit timeline: Timeline,
) {
  simd512.enable()
  area = flood.area
  edge: Edge = if heading.dy < 0 { :north } else { :south }
  for depth in 0..min(heading.dy.abs(), area.height) {
    for inset in 0..min(heading.dx.abs(), area.width) {
      from = area.cell_at(edge, depth, if heading.dx < 0 { inset } else { area.width - 1 - inset })
      minute = flood.minute_at(from)
      if not (outlook.covers(minute) and flood.is_clear(from, heading)) { continue }
      to = from.after(heading)
      passage = Passage.between(sea, from, to)
      lane = to.x - sea.blocks.area(passage.block).left
      @leave(sea, passage, Corner { ready: minute, heading, lane }, edit outlook, edit timeline)
    }
  }
}

// Sails an exit's legs in each of the passage's openings. It keeps the candidates that they make,
// or mails them to the thread that owns the next block.
inline fn Searcher.leave(
  edit self,
  sea: Sea,
  passage: Passage,
  exit: any Exit,
  edit outlook: Outlook,
  edit timeline: Timeline,
) {
  Passage { block, rim, .. } = passage
  area = sea.blocks.area(block)
  owner = @owners.of_block(sea.blocks, block)
  rest = each_opening(sea, passage, exit.first(), outlook, opening => {
    place = Place { block, closes: opening.closes }
    number = if owner == @me { @numbers.get(place) } else { none }
    Sailed { line, cells, untried } =
      exit.sail(sea, opening, edit timeline, @known(number, area, rim))
    if cells == 0 { return untried }
    if owner == @me {
      @traffic.kept += cells.count_ones()
      @keep(sea, place, number, rim, only(line, cells), cells)
    } else {
      @traffic.sent += cells.count_ones()
      @outbox.write(owner, place, rim, only(line, cells), cells)
    }

    untried
  })

  outlook.untried.add(rest)
}
