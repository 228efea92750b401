import ./arrivals { Arrivals }
import ./samples { drawn }

fn outlook_to(horizon: Minute, until: Minute) -> Outlook {
  Outlook { due: 0, spare_openings: 8, horizon, until }
}

// Lists the moves from the first cell, which is a block of its own. Each has its heading, when its
// spell closes, and its minute.
fn moves_from_start(
  rows: [Str],
  periods: [Str],
  minute: Minute,
  horizon: Minute = never_minute,
) -> Text {
  voyage = drawn(rows, periods)
  sea = Sea(voyage, 1)
  block = Block { column: 0, row: 0 }
  outlook = outlook_to(horizon, sea.spells.at_or_after(0, minute).closes)
  var shore = Shore(), timeline = Timeline(), found = List<Text>(), line = never_line
  shore.survey(voyage.chart, sea.blocks.area(block))
  timeline.turn_to(sea, 0, minute)
  line[0] = minute
  for edge in Edge.all {
    crossing = across(edge, line, minute, shore) else continue
    found.append(moves_by(crossing, sea, edge, edge.outward, outlook, edit timeline))
  }

  if shore.can_leave_corner(:south_east, sea.blocks.area(block)) {
    corner = Corner { ready: minute, heading: :south_east, lane: 0 }
    found.append(moves_by(corner, sea, :south, :south_east, outlook, edit timeline))
  }

  found.join("; ")
}

fn moves_by(
  exit: any Exit,
  sea: Sea,
  edge: Edge,
  heading: Heading,
  outlook: Outlook,
  edit timeline: Timeline,
) -> List<Text> {
  passage = Passage.toward(sea, Block { column: 0, row: 0 }, edge, heading)
  arrivals = Arrivals(0)
  nothing = Known { arrivals, offset: none, area: sea.blocks.area(passage.block), rim: passage.rim }
  var found = List<Text>()
  rest = each_opening(sea, passage, exit.first(), outlook, opening => {
    Sailed { line, cells, untried } = exit.sail(sea, opening, edit timeline, nothing)
    if cells != 0 {
      found.push("{heading.letters} to {opening.closes} at {line[0]}")
    }

    untried
  })

  if rest != nothing_untried { found.push("{heading.letters} from {rest.from} on") }
  found
}

test "moves stay on the chart, and clear of land and its corners" {
  expect moves_from_start(["..", ".."], ["ww ww"], 0)
    == "E to 60 at 20; S to 60 at 20; SE to 60 at 29"
  expect moves_from_start([".#", ".."], ["ww ww"], 0) == "S to 60 at 20"
}

test "the ship waits for a better wind only if that's quicker" {
  expect moves_from_start([".."], ["ww", "WW"], 49) == "E to 120 at 69"
  expect moves_from_start([".."], ["ww", "WW"], 55) == "E to 120 at 70"
  expect moves_from_start([".."], ["ee", "ee", "ww"], 0) == "E to 180 at 140"
}

test "each spell of the next cell gets its own move" {
  expect moves_from_start([".."], ["w!", "ww", "w!", "w!", "ww"], 0)
    == "E to 120 at 80; E to 300 at 260"
}

test "the ship can't wait through a gale" {
  expect moves_from_start([".."], ["ew", "!w", "ww"], 0) == ""
}

test "a leg has to end before its cells close" {
  expect moves_from_start([".."], ["ww", "w!"], 39) == "E to 60 at 59"
  expect moves_from_start([".."], ["ww", "!w"], 39) == "E to 120 at 59"
  expect moves_from_start([".."], ["ww", each("w!", "!w")], 40) == ""
}

test "a diagonal waits for a gale beside it to pass" {
  expect moves_from_start(["..", ".."], ["w! ww", "ww ww"], 0)
    == "E to 120 at 80; S to 120 at 20; SE to 120 at 89"
}

test "a leap's openings depend on the zones that it touches, and on no others" {
  (periods, opens): (List<Text>, List<Minute>) = each(
    (["ww! !ww", "ww! !ww", "ww! !ww"], [0]),
    (["w!w www", "www www", "www www"], [60]),
    (["www www", "www w!w", "www www"], [0, 120]),
    (["w!w www", "www w!w", "www ww!"], []),
  )

  voyage = drawn(["...", "..."], periods.map(period => period[..]))
  sea = Sea(voyage, 1)
  passage = Passage.between(sea, voyage.start, voyage.goal)
  var found = List<Minute>()
  _ = each_opening(sea, passage, 0, outlook_to(180, 180), opening => {
    found.push(opening.from)
    nothing_untried
  })

  expect passage.block == Block { column: 2, row: 1 } and found == opens
}

test "legs from the horizon on are put off, if they could be of any use" {
  expect moves_from_start(["..", ".."], ["ww ww", "WW WW"], 0, horizon: 60)
    == "E to 120 at 20; S to 120 at 20; SE to 120 at 29"
  expect moves_from_start([".."], ["ww", "WW"], 55, horizon: 60) == "E to 120 at 75; E from 60 on"
  expect moves_from_start([".."], ["ee", "ee", "ww"], 0, horizon: 60) == "E from 60 on"
  expect moves_from_start([".."], ["ww", "w!", "ww"], 0, horizon: 60)
    == "E to 60 at 20; E from 60 on"
  expect moves_from_start(["..", ".."], ["ww w!", "ww ww"], 0, horizon: 60)
    == "E to 120 at 20; S to 120 at 20; SE from 60 on"
}

test "past the openings that are due, it only tries a few" {
  voyage =
    drawn([".."], List<Str>.filled_by(100, period => if period % 2 == 0 { "ww" } else { "w!" }))
  sea = Sea(voyage, 1)
  passage = Passage.between(sea, voyage.start, voyage.goal)
  (due, tried): (Minute, Int) = each((0, 1 + 8), (1200, 11 + 8))
  var count = 0
  untried = each_opening(sea, passage, 0, Outlook { ..outlook_to(6000, 6000), due }, _ => {
    count += 1
    nothing_untried
  })

  expect count == tried and untried == Untried { from: u32(120 * tried - 60) }
}

test "a job that comes back only tries the legs that were put off" {
  voyage = drawn([".."], ["ww", "w!", "ww", "w!", "ww"])
  sea = Sea(voyage, 1)
  passage = Passage.between(sea, voyage.start, voyage.goal)
  var found = List<Minute>()
  _ = each_opening(sea, passage, 0, Outlook { ..outlook_to(300, 300), resumes: 150 }, opening => {
    found.push(opening.from)
    nothing_untried
  })

  expect found == [150, 240]
}
