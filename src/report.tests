import random
import ./chart { Heading }

test "the traffic table has a row for each thread, and their sum" {
  traffic = [
    Traffic { expanded: 10, kept: 60, sent: 4, received: 6, full: 1, waits: 2 },
    Traffic { expanded: 5, kept: 10, sent: 6, received: 4, full: 0, waits: 3 },
  ]
  expect text(:no_route, traffic, 8, has_traffic: true) == """
    no route reaches the goal before the forecast ends

    thread  expanded  kept  sent  received  full  waits
         0        10    60     4         6     1      2
         1         5    10     6         4     0      3
       all        15    70    10        10     1      5

    mail: 10 of 80 candidates (12.5%)

    """
}

test "a search that made no candidates mailed none" {
  expect traffic_text([Traffic {}]).ends_with("\nmail: 0 of 0 candidates (0.0%)\n")
}

fn plain_route_text(legs: [Leg], goal: Cell, berth: Minute, headings: HeadingCount) -> Text {
  var rows: List<List<Text>> = [["minute", "until", "move", "from", "to"]], now: u32 = 0
  for leg in legs {
    if leg.departure > now {
      rows.push(["{now}", "{leg.departure}", "wait", "{leg.from}"])
    }

    degrees = (leg.heading.course.units + 50) / 100
    move: Text = if headings == 8 { leg.heading.letters } else { degrees.zero_pad(3) }
    rows.push(["{leg.departure}", "{leg.arrival}", move, "{leg.from}", "{leg.to}"])
    now = leg.arrival
  }

  if berth > now { rows.push(["{now}", "{berth}", "wait", "{goal}"]) }
  arrival = Int(max(now, berth))
  unicode.format_table(rows, [:right, :right])
    + "\narrival: minute {arrival} ({arrival / 60} h {(arrival % 60).zero_pad(2)} min)\n"
}

test "a route's columns line up as a table's would" (seed: u32) {
  headings: HeadingCount = each(8, 16, 32)
  var rng = random.new(seed), now: Minute = 0
  legs = List.filled_by(rng.below(5), _ => {
    departure = now + u32(rng.below(2) * rng.below(100))
    now = departure + u32(1 + (rng.below(200_000) >> rng.below(18)))
    ends = List.filled_by(4, _ => u16(rng.below(65_535) >> rng.below(17)))
    Leg {
      from: Cell { x: ends[0], y: ends[1] },
      to: Cell { x: ends[2], y: ends[3] },
      heading: Heading.all[rng.below(headings)],
      departure,
      arrival: now,
    }
  })

  goal = legs.last()?.to else Cell { x: u16(rng.below(1000)), y: u16(rng.below(100)) }
  for berth in [0, u32(rng.below(1_000_000) >> rng.below(20))] {
    expect route_text(legs, goal, max(now, berth), headings)
      == plain_route_text(legs, goal, berth, headings)
  }
}

test "the widest minutes and cells fit their columns" {
  near = Cell { x: 9, y: 0 }
  far = Cell { x: 65_534, y: 65_534 }
  legs = [
    Leg { from: near, to: far, heading: :south_east, departure: 0, arrival: 1 },
    Leg { from: far, to: near, heading: :north, departure: 999_998, arrival: 999_999 },
  ]

  expect route_text(legs, near, 999_999, 8) == """
    minute   until  move  from         to
         0       1  SE    9,0          65534,65534
         1  999998  wait  65534,65534
    999998  999999  N     65534,65534  9,0

    arrival: minute 999999 (16666 h 39 min)

    """
}
