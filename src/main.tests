// These tests run the real main on a simulated machine. They're grouped by subject, after the
// voyages and the helpers that several of them use.
import sim
import server/scenarios { CommandResult, run_command, start_command, wait, write_file }
import ./plain
import ./samples { random_voyage, steered, with_random_berth }
import ./voyage_texts { no_closer_than, voyage_text }

const headland: [u8] = embed "../examples/headland.txt"

const headland_route = """
  minute  until  move  from  to
       0     26  S     1,1   1,2
      26     52  S     1,2   1,3
      52     78  S     1,3   1,4
      78    115  SE    1,4   2,5
     115    152  SE    2,5   3,6
     152    240  wait  3,6
     240    266  E     3,6   4,6
     266    288  E     4,6   5,6
     288    310  E     5,6   6,6
     310    332  E     6,6   7,6
     332    356  N     7,6   7,5
     356    360  wait  7,5
     360    382  E     7,5   8,5
     382    414  NE    8,5   9,4
     414    446  NE    9,4   10,3
     446    476  N     10,3  10,2
     476    506  N     10,2  10,1

  arrival: minute 506 (8 h 26 min)

  """

// This ship's limit is too low for it to get round the headland.
const too_stormy = headland.replace("wind-limit 34", "wind-limit 20")

// The ship is at its goal at minute 30, and the forecast ends at 120.
const three_legs = voyage_text()

const to_windward = voyage_text(
  speeds: no_closer_than(40),
  cell_miles: 10,
  chart: ["......", "......", "......"],
  start: "0,2",
  period_minutes: 3000,
  winds: ["70/15"],
)

// Two leaps cross it, and each just misses the land.
const narrows =
  voyage_text(chart: ["...#..#", "#....##", "##.....", "####..."], period_minutes: 600)

// Of three periods, the second has a gale at the goal, and nowhere else.
fn gale_at_goal(period_minutes: Int) -> Text {
  voyage_text(zone_cells: 3, period_minutes: period_minutes, winds: [
    "0/10 0/10", "0/10 0/40", "0/10 0/10",
  ])
}

// With these options, most moves are mailed and most mailboxes are full.
const all_by_mail = "--threads 3 --tile 1 --mailbox 1"

fn with_tool(scene: fn()) {
  scenarios.run(main, autostart: false, files: [("headland.txt", headland)], scene)
}

// Routes a voyage from standard input, without the traffic.
fn routed(input: [u8], options: Str = "") -> CommandResult {
  var result = CommandResult {}
  with_tool(() => { result = run_command("route --no-traffic {options}", input) })
  result
}

fn printed(lines: Str) -> CommandResult { CommandResult { stdout: "{lines}\n" } }

const no_route = CommandResult {
  exit_code: 1,
  stdout: "no route reaches the goal before the forecast ends\n",
}

fn no_berth(berth: Int, reached: Int) -> CommandResult {
  stdout = "no route takes the berth from minute {berth} on, though one reaches the goal at minute {reached}\n"
  CommandResult { exit_code: 1, stdout }
}

fn refusal(message: Str) -> CommandResult {
  CommandResult { exit_code: 2, stderr: "voyage: {message}\n" }
}

// ---- What it prints ----

test "it prints the route and the traffic, for a file or for standard input" with scenarios {
  stdout = headland_route + """

    thread  expanded  kept  sent  received  full  waits
         0        82   104     0         0     0      0
       all        82   104     0         0     0      0

    mail: 0 of 104 candidates (0.0%)

    """
  with_tool(() => {
    expect run_command("route headland.txt --threads 1") == CommandResult { stdout }
    expect run_command("route --threads 1", input: headland) == CommandResult { stdout }
  })
}

test "with --no-traffic, the output ends with the arrival or the lack of one" with scenarios {
  with_tool(() => {
    expect run_command("route headland.txt --no-traffic")
      == CommandResult { stdout: headland_route }
    expect run_command("route --no-traffic", input: too_stormy) == no_route
  })
}

test "a ship that starts at its goal gets a route with no legs" with scenarios {
  expect routed(voyage_text(chart: [".."], start: "1,0", period_minutes: 60)) == printed("""
    minute  until  move  from  to

    arrival: minute 0 (0 h 00 min)
    """)
}

test "of two routes that tie it prints the usual one, however the file is laid out" with scenarios {
  tidy = voyage_text(chart: ["...", "..."], zone_cells: 3, period_minutes: 60)
  commented = "// Two routes tie.\n\n" + tidy.replace("...\n", "  ...\n// a row\n")
  with_tool(() => {
    write_file("seas/tie.txt", commented.replace("\n", "\r\n"))
    expect run_command("route seas/tie.txt --no-traffic") == printed("""
      minute  until  move  from  to
           0     15  SE    0,0   1,1
          15     25  E     1,1   2,1

      arrival: minute 25 (0 h 25 min)
      """)
  })
}

test "the columns widen to fit the wait for the berth" with scenarios {
  input =
    voyage_text(chart: List<Str>.filled(11, "..........."), start: "8,8", period_minutes: 200_000)
  expect routed(input, "--berth 100000") == printed("""
    minute   until  move  from   to
         0      15  SE    8,8    9,9
        15      30  SE    9,9    10,10
        30  100000  wait  10,10

    arrival: minute 100000 (1666 h 40 min)
    """)
}

test "a reader that goes away ends the tool with 141" with scenarios {
  with_tool(() => {
    process = start_command("route headland.txt")
    process.close_output()
    expect process.wait_for_exit(1m) == 141
  })
}

test "an invented voyage can be routed" with scenarios {
  with_tool(() => {
    invented = run_command("invent --width 12 --height 8")
    expect invented.stdout.contains("\nchart 12 8\n")
    expect run_command("route", input: invented.stdout).stdout.contains("\narrival: minute ")
  })
}

// ---- Options that never change the route ----

test "the options change the traffic, and not the route" with scenarios {
  options = each("", "--threads 3 --tile 2", "--threads 8 --tile 1 --mailbox 1", "--verify")
  with_tool(() => {
    result = run_command("route headland.txt {options}")
    expect result.exit_code == 0 and result.stdout.starts_with(headland_route)
  })
}

test "with more headings too, the options and the reader don't change the route" with scenarios {
  route = "route --no-traffic --headings {each(16, 32)}"
  options = each("--threads 3 --tile 2", "--threads 8 --tile 1 --mailbox 1", "--verify")
  with_tool(() => {
    expected = run_command("{route} headland.txt --threads 1")
    expect expected.exit_code == 0 and expected.stdout != headland_route
    expect run_command("{route} {options}", input: headland.replace("\n.", "\n .")) == expected
  })
}

// ---- Bad input ----

test "it exits with 2 for input that it can't use" with scenarios {
  with_tool(() => {
    expect run_command("route x") == refusal("\"x\": no such file or folder")
    expect run_command("route", input: [255]) == refusal("the input isn't UTF-8")
    expect run_command("route")
      == refusal("line 1: the input ends where `wind-limit` should follow")
    expect run_command("route", input: headland.replace("goal 10,1", "goal 6,1"))
      == refusal("line 22: the goal is on land")
  })
}

test "a goal on land is bad input" with scenarios {
  expect routed(voyage_text(chart: [".#"], period_minutes: 60))
    == refusal("line 8: the goal is on land")
}

test "it refuses options that are out of range" with scenarios {
  options = each("--threads 0", "--threads 257", "--tile 0", "--mailbox 0")
  with_tool(() => {
    result = run_command("route headland.txt {options}")
    expect result.exit_code == 2 and result.stdout == ""
  })
}

test "any other number of headings is bad input" with scenarios {
  result = routed(to_windward, "--headings {each("12", "0", "-8", "24", "64", "many")}")
  expect result.exit_code == 2 and result.stdout == "" and result.stderr.contains("headings")
}

test "a berth that isn't a whole number from 0 to a million is bad input" with scenarios {
  berth = each("1000001", "-1", "4294967296", "4.5", "1e3", "noon", "")
  result = routed(three_legs, "--berth {berth}")
  expect result.exit_code == 2 and result.stdout == "" and result.stderr.contains("berth")
}

// ---- A file that changes while it's read ----

// Routes a file that another program rewrites just before one of the tool's file operations.
// Returns none if the tool made fewer than that.
fn route_while_rewritten(before: [u8], after: [u8], operation: Int) -> CommandResult? {
  write_file("sea", before)
  wait(1s)  // A change only shows if the disk's clock has moved on.
  (result, rewrite) = sim.pause_at_file_operation(
    operation,
    1m,
    () => run_command("route sea --threads 1"),
    _ => write_file("sea", after),
  )

  if rewrite is none { none } else { result }
}

const most_operations = 30

test "a file that's emptied while it's read is bad input" with scenarios {
  operation = each(1..=most_operations)
  with_tool(() => {
    result = route_while_rewritten(headland, [], operation) else return
    expect operation < most_operations
    expect result.stdout.starts_with(headland_route)
      or result == refusal("line 1: the input ends where `wind-limit` should follow")
  })
}

// Neither has a route, but the first one's ship would find one in the second one's winds.
test "a file that's rewritten while it's read isn't mixed with the new one" with scenarios {
  before = headland.replace("270/14 270/16", "270/44 270/16")
  after = headland.replace("wind-limit 34", "wind-limit 10")
  operation = each(1..=most_operations)
  with_tool(() => {
    result = route_while_rewritten(before, after, operation) else return
    expect operation < most_operations and result.exit_code == 1
  })
}

// An indented chart is for the plain reader, and a cut file is one that's still being written.
type Version = whole | indented | cut

fn version_of(seed: Int, version: Version) -> List<u8> {
  text = voyage_file.format(random_voyage(seed, 3))
  match version {
    :whole => copy text.bytes
    :indented => text.replace("\n.", "\n .").into_bytes()
    :cut => copy text.bytes[..seed % text.size]
  }
}

test "however a file changes during a run, the answer is for one of its versions" (
  seed: u32,
  first: Version,
  second: Version,
) with scenarios {
  before = version_of(seed, first)
  after = version_of(Int(seed) + 1, second)
  with_tool(() => {
    answers = [before, after].map(input => run_command("route --threads 1", input))
    var operation = 1
    while route_while_rewritten(before, after, operation) is some(result) {
      expect answers.has(result)
      operation += 1
    }
  })
}

// ---- Headings and leaps ----

test "on 8 headings, it keeps its tacks and its letters" with scenarios {
  expect routed(to_windward, "--headings 8") == printed("""
    minute  until  move  from  to
         0    100  N     0,2   0,1
       100    242  SE    0,1   1,2
       242    342  N     1,2   1,1
       342    484  SE    1,1   2,2
       484    584  N     2,2   2,1
       584    726  SE    2,1   3,2
       726    826  N     3,2   3,1
       826    968  SE    3,1   4,2
       968   1068  N     4,2   4,1
      1068   1210  SE    4,1   5,2

    arrival: minute 1210 (20 h 10 min)
    """)
}

test "on 16 headings, the ship makes better tacks" with scenarios {
  expect routed(to_windward, "--headings 16") == printed("""
    minute  until  move  from  to
         0    224  027   0,2   1,0
       224    448  117   1,0   3,1
       448    672  117   3,1   5,2

    arrival: minute 672 (11 h 12 min)
    """)
}

test "on 32 headings, leaps pass between land that they don't touch" with scenarios {
  expect routed(narrows, "--headings 32 --verify") == printed("""
    minute  until  move  from  to
         0     37  124   0,0   3,2
        37     69  108   3,2   6,3

    arrival: minute 69 (1 h 09 min)
    """)
}

test "a leap is rounded up only once" with scenarios {
  input = voyage_text(chart: ["...#", "#..."], period_minutes: 33)
  expect routed(input, "--headings 32") == printed("""
    minute  until  move  from  to
         0     32  108   0,0   3,1

    arrival: minute 32 (0 h 32 min)
    """)
}

test "a leap can't touch land, even at a corner" with scenarios {
  input = voyage_text(chart: ["..##", "#..."], period_minutes: 33)
  expect routed(input, "--headings 32") == no_route
}

// The zones cut the chart after its fourth column. The ship only sails downwind, and each wind
// opens one leg.
test "a leap can leave a block from a cell that's reached after all of those on its edges"
    with scenarios {
  input = voyage_text(
    speeds: no_closer_than(175),
    chart: ["#####", "##..#", "##...", "#####"],
    start: "3,1",
    goal: "4,2",
    zone_cells: 4,
    period_minutes: 30,
    winds: ["0/10 0/10", "45/10 45/10", "180/10 180/10", "297/10 297/10"],
  )

  expect routed(input, "--headings 16") == printed("""
    minute  until  move  from  to
         0     30  wait  3,1
        30     45  225   3,1   2,2
        45     60  wait  2,2
        60     70  000   2,2   2,1
        70     90  wait  2,1
        90    113  117   2,1   4,2

    arrival: minute 113 (1 h 53 min)
    """)
}

test "the angle to the wind isn't rounded" with scenarios {
  input = voyage_text(
    speeds: no_closer_than(45),
    chart: ["#.", "..", ".#"],
    start: "0,2",
    goal: "1,0",
    period_minutes: 30,
    winds: ["342/15", "341/15", "341/15"],
  )

  expect routed(input, "--headings 16") == printed("""
    minute  until  move  from  to
         0     30  wait  0,2
        30     53  027   0,2   1,0

    arrival: minute 53 (0 h 53 min)
    """)
}

// ---- Waiting for the weather ----

test "the ship waits for a stronger wind, which may be right at its limit" with scenarios {
  input = voyage_text(
    speeds: "winds 0 20\nangle 0 3 6",
    chart: ["..."],
    period_minutes: 25,
    winds: ["0/19", "0/34"],
  )
  expect routed(input, "--verify") == printed("""
    minute  until  move  from  to
         0     20  E     0,0   1,0
        20     25  wait  1,0
        25     35  E     1,0   2,0

    arrival: minute 35 (0 h 35 min)
    """)
}

test "it waits out a headwind that lasts longer than a thread looks ahead" with scenarios {
  winds = List<Str>.filled(1100, "90/10") + List<Str>.filled(11, "0/10")
  input = voyage_text(speeds: no_closer_than(45), chart: [".."], period_minutes: 1, winds: winds)
  expect routed(input, "--threads 2 --tile 1 --mailbox 1") == printed("""
    minute  until  move  from  to
         0   1100  wait  0,0
      1100   1110  E     0,0   1,0

    arrival: minute 1110 (18 h 30 min)
    """)
}

test "a leap waits for a gale in a cell that it touches, and for no other" with scenarios {
  in_the_way = "297/10 297/10 297/40\n297/40 297/40 297/10"
  beside_it = "297/10 297/10 297/40\n297/40 297/10 297/10"
  input = voyage_text(
    speeds: no_closer_than(170),
    chart: ["...", "..."],
    zone_cells: 1,
    period_minutes: 30,
    winds: [in_the_way, beside_it, beside_it],
  )

  expect routed(input, "--headings 16 {all_by_mail}") == printed("""
    minute  until  move  from  to
         0     30  wait  0,0
        30     53  117   0,0   2,1

    arrival: minute 53 (0 h 53 min)
    """)
}

test "the ship waits for one gust, whatever gales come after its arrival" with scenarios {
  var winds = List<Str>.filled(40, "90/11")
  winds[10] = "90/13"
  for minute in 25..40 by 2 { winds[minute] = "90/40" }
  input = voyage_text(
    speeds: "winds 0 12\nangle 0 0 0\nangle 45 6 12",
    chart: ["#.", "..", ".#"],
    start: "0,2",
    goal: "1,0",
    period_minutes: 1,
    winds: winds,
  )

  expect routed(input, "--headings 32 --verify") == printed("""
    minute  until  move  from  to
         0     10  wait  0,2
        10     22  027   0,2   1,0

    arrival: minute 22 (0 h 22 min)
    """)
}

// ---- The berth ----

test "an early ship waits at the goal for its berth" with scenarios {
  expect routed(three_legs, "--berth 45") == printed("""
    minute  until  move  from  to
         0     10  E     0,0   1,0
        10     20  E     1,0   2,0
        20     30  E     2,0   3,0
        30     45  wait  3,0

    arrival: minute 45 (0 h 45 min)
    """)
}

test "a ship that's just in time for its berth doesn't wait" with scenarios {
  expect routed(three_legs, "--berth 30") == printed("""
    minute  until  move  from  to
         0     10  E     0,0   1,0
        10     20  E     1,0   2,0
        20     30  E     2,0   3,0

    arrival: minute 30 (0 h 30 min)
    """)
}

test "a ship that's late for its berth sees no change" with scenarios {
  input =
    voyage_text(speeds: no_closer_than(45), period_minutes: 40, winds: ["90/15", "0/15", "0/15"])
  expect routed(input, "--berth 50 --verify") == printed("""
    minute  until  move  from  to
         0     40  wait  0,0
        40     50  E     0,0   1,0
        50     60  E     1,0   2,0
        60     70  E     2,0   3,0

    arrival: minute 70 (1 h 10 min)
    """)
}

test "a ship that starts at its goal has only the wait for its berth" with scenarios {
  expect routed(voyage_text(chart: [".."], start: "1,0"), "--berth 90 --verify") == printed("""
    minute  until  move  from  to
         0     90  wait  1,0

    arrival: minute 90 (1 h 30 min)
    """)
}

test "a berth works with more headings, and with the other options" with scenarios {
  expect routed(narrows, "--berth 599 --headings 32 {all_by_mail} --verify") == printed("""
    minute  until  move  from  to
         0     37  124   0,0   3,2
        37     69  108   3,2   6,3
        69    599  wait  6,3

    arrival: minute 599 (9 h 59 min)
    """)
}

test "a ship waits out a gale at the goal elsewhere, and then waits for its berth" with scenarios {
  options = each("", "--verify", all_by_mail)
  expect routed(gale_at_goal(period_minutes: 120), "--berth 300 {options}") == printed("""
    minute  until  move  from  to
         0     10  E     0,0   1,0
        10     20  E     1,0   2,0
        20    240  wait  2,0
       240    250  E     2,0   3,0
       250    300  wait  3,0

    arrival: minute 300 (5 h 00 min)
    """)
}

test "a ship that can escape the gale takes its berth after it" with scenarios {
  expect routed(gale_at_goal(period_minutes: 40), "--berth 45 --verify") == printed("""
    minute  until  move  from  to
         0     10  E     0,0   1,0
        10     20  E     1,0   2,0
        20     80  wait  2,0
        80     90  E     2,0   3,0

    arrival: minute 90 (1 h 30 min)
    """)
}

test "the ship may sail through its goal to shelter, and come back for its berth" with scenarios {
  winds: [Str] = ["0/10 0/10 0/10", "0/35 0/35 0/10", "0/10 0/10 0/10"]
  input = voyage_text(chart: ["..."], goal: "1,0", zone_cells: 1, period_minutes: 40, winds: winds)
  expect routed(input, "--berth 50 --verify") == printed("""
    minute  until  move  from  to
         0     10  E     0,0   1,0
        10     20  E     1,0   2,0
        20     80  wait  2,0
        80     90  W     2,0   1,0

    arrival: minute 90 (1 h 30 min)
    """)
}

// ---- No route, and the reason for it ----

test "it exits with 1 if there is no route" with scenarios {
  options = each("", "--verify")
  stdout = no_route.stdout + """

    thread  expanded  kept  sent  received  full  waits
         0        37    45     0         0     0      0
       all        37    45     0         0     0      0

    mail: 0 of 45 candidates (0.0%)

    """
  with_tool(() => {
    expect run_command("route --threads 1 {options}", input: too_stormy)
      == CommandResult { exit_code: 1, stdout }
  })
}

test "with a berth, land still leaves no route" with scenarios {
  expect routed(voyage_text(chart: [".#."]), "--berth 45 --headings 16") == no_route
}

test "if no route reaches the goal, it says so however late the berth is" with scenarios {
  options = "--berth {each(29, 30, 500, 1_000_000)} {each("", "--verify")}"
  expect routed(voyage_text(period_minutes: 30), options) == no_route
}

test "no route takes a berth that's free only after the forecast" with scenarios {
  berth = each(120, 1_000_000)
  expect routed(three_legs, "--berth {berth} {each("", "--verify")}") == no_berth(berth, 30)
}

test "no route takes a berth after a gale that the ship can't escape" with scenarios {
  input = voyage_text(period_minutes: 40, winds: ["0/10", "0/40", "0/10"])
  expect routed(input, "--berth 90 --verify") == no_berth(90, 30)
}

test "the minute at which the goal is reached is for the same headings" with scenarios {
  expect routed(narrows, "--berth 1000000 --headings 32 {all_by_mail} --verify")
    == no_berth(1_000_000, 69)
}

test "a ship that starts at its goal reaches it at minute 0, unless a gale is there"
    with scenarios {
  (first, second, expected) = each(("0/10", "0/40", no_berth(60, 0)), ("0/40", "0/10", no_route))
  input = voyage_text(chart: [".."], start: "1,0", period_minutes: 60, winds: [first, second])
  expect routed(input, "--berth 60 --verify") == expected
}

test "the traffic of the search for the berth follows the line about it" with scenarios {
  (input, berth, reached) =
    each((three_legs, 120, 30), (voyage_text(chart: [".."], period_minutes: 60), 60, 10))
  stdout = no_berth(berth, reached).stdout + """

    thread  expanded  kept  sent  received  full  waits
         0         0     0     0         0     0      0
       all         0     0     0         0     0      0

    mail: 0 of 0 candidates (0.0%)

    """
  with_tool(() => {
    expect run_command("route --berth {berth} --threads 1", input)
      == CommandResult { exit_code: 1, stdout }
  })
}

test "whatever the berth, the last line says what the plain search finds" (seed: u32)
    with scenarios {
  set_time_limit(120s)
  headings: HeadingCount = if seed % 2 == 0 { 8 } else { 32 }
  usual = steered(random_voyage(seed, 4), headings)
  voyage = with_random_berth(usual, seed)
  options = "--headings {headings} --berth {voyage.berth} --threads 1 {each("", "--verify")}"
  result = routed(voyage_file.format(voyage), options)
  if plain.earliest_arrival(voyage) is some(arrival) {
    expect result.exit_code == 0 and result.stdout.contains("\narrival: minute {arrival} ")
  } else if plain.earliest_arrival(usual) is some(reached) {
    expect result == no_berth(voyage.berth, reached)
  } else {
    expect result == no_route
  }
}
