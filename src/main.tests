// These tests run the real main on a simulated machine.
import sim
import server/scenarios { CommandResult, run_command, start_command, wait, write_file }
import ./plain
import ./samples { random_voyage, steered, with_random_berth }

const headland: [u8] = embed "../examples/headland.txt"

const headland_route = """
  minute  until  move  from  to
       0     26  S     1,1   1,2
      26     52  S     1,2   1,3
      52     78  S     1,3   1,4
      78    115  SE    1,4   2,5
     115    152  SE    2,5   3,6
     152    240  wait  3,6
     240    266  E     3,6   4,6
     266    288  E     4,6   5,6
     288    310  E     5,6   6,6
     310    332  E     6,6   7,6
     332    356  N     7,6   7,5
     356    360  wait  7,5
     360    382  E     7,5   8,5
     382    414  NE    8,5   9,4
     414    446  NE    9,4   10,3
     446    476  N     10,3  10,2
     476    506  N     10,2  10,1

  arrival: minute 506 (8 h 26 min)

  """

const no_route = "no route reaches the goal before the forecast ends\n"

fn with_tool(scene: fn()) {
  scenarios.run(main, autostart: false, files: [("headland.txt", headland)], scene)
}

test "it prints the route and the traffic, for a file or for standard input" with scenarios {
  stdout = headland_route + """

    thread  expanded  kept  sent  received  full  waits
         0        82   104     0         0     0      0
       all        82   104     0         0     0      0

    mail: 0 of 104 candidates (0.0%)

    """
  with_tool(() => {
    expect run_command("route headland.txt --threads 1") == CommandResult { stdout }
    expect run_command("route --threads 1", input: headland) == CommandResult { stdout }
  })
}

test "the options change the traffic, and not the route" with scenarios {
  options = each("", "--threads 3 --tile 2", "--threads 8 --tile 1 --mailbox 1", "--verify")
  with_tool(() => {
    result = run_command("route headland.txt {options}")
    expect result.exit_code == 0 and result.stdout.starts_with(headland_route)
  })
}

test "it refuses options that are out of range" with scenarios {
  options = each("--threads 0", "--threads 257", "--tile 0", "--mailbox 0")
  with_tool(() => {
    result = run_command("route headland.txt {options}")
    expect result.exit_code == 2 and result.stdout == ""
  })
}

test "it exits with 1 if there is no route" with scenarios {
  options = each("", "--verify")
  with_tool(() => {
    expect run_command(
      "route --threads 1 {options}",
      input: headland.replace("wind-limit 34", "wind-limit 20"),
    )
      == CommandResult {
        exit_code: 1,
        stdout: """
          no route reaches the goal before the forecast ends

          thread  expanded  kept  sent  received  full  waits
               0        37    45     0         0     0      0
             all        37    45     0         0     0      0

          mail: 0 of 45 candidates (0.0%)

          """,
      }
  })
}

test "with --no-traffic, the output ends with the arrival or the lack of one" with scenarios {
  stormy = headland.replace("wind-limit 34", "wind-limit 20")
  with_tool(() => {
    expect run_command("route headland.txt --no-traffic")
      == CommandResult { stdout: headland_route }
    expect run_command("route --no-traffic", input: stormy)
      == CommandResult { exit_code: 1, stdout: no_route }
  })
}

fn refusal(message: Str) -> CommandResult {
  CommandResult { exit_code: 2, stderr: "voyage: {message}\n" }
}

test "it exits with 2 for input that it can't use" with scenarios {
  with_tool(() => {
    expect run_command("route x") == refusal("\"x\": no such file or folder")
    expect run_command("route", input: [255]) == refusal("the input isn't UTF-8")
    expect run_command("route")
      == refusal("line 1: the input ends where `wind-limit` should follow")
    expect run_command("route", input: headland.replace("goal 10,1", "goal 6,1"))
      == refusal("line 22: the goal is on land")
  })
}

// Routes a file that another program rewrites just before one of the tool's file operations.
// Returns none if the tool made fewer than that.
fn route_while_rewritten(before: [u8], after: [u8], operation: Int) -> CommandResult? {
  write_file("sea", before)
  wait(1s)  // A change only shows if the disk's clock has moved on.
  (result, rewrite) = sim.pause_at_file_operation(
    operation,
    1m,
    () => run_command("route sea --threads 1"),
    _ => write_file("sea", after),
  )

  if rewrite is none { none } else { result }
}

const most_operations = 30

test "a file that's emptied while it's read is bad input" with scenarios {
  operation = each(1..=most_operations)
  with_tool(() => {
    result = route_while_rewritten(headland, [], operation) else return
    expect operation < most_operations
    expect result.stdout.starts_with(headland_route)
      or result == refusal("line 1: the input ends where `wind-limit` should follow")
  })
}

// Neither has a route, but the first one's ship would find one in the second one's winds.
test "a file that's rewritten while it's read isn't mixed with the new one" with scenarios {
  before = headland.replace("270/14 270/16", "270/44 270/16")
  after = headland.replace("wind-limit 34", "wind-limit 10")
  operation = each(1..=most_operations)
  with_tool(() => {
    result = route_while_rewritten(before, after, operation) else return
    expect operation < most_operations and result.exit_code == 1
  })
}

// An indented chart is for the plain reader, and a cut file is one that's still being written.
type Version = whole | indented | cut

fn version_of(seed: Int, version: Version) -> List<u8> {
  text = voyage_file.format(random_voyage(seed, 3))
  match version {
    :whole => copy text.bytes
    :indented => text.replace("\n.", "\n .").into_bytes()
    :cut => copy text.bytes[..seed % text.size]
  }
}

test "however a file changes during a run, the answer is for one of its versions" (
  seed: u32,
  first: Version,
  second: Version,
) with scenarios {
  before = version_of(seed, first)
  after = version_of(Int(seed) + 1, second)
  with_tool(() => {
    answers = [before, after].map(input => run_command("route --threads 1", input))
    var operation = 1
    while route_while_rewritten(before, after, operation) is some(result) {
      expect answers.has(result)
      operation += 1
    }
  })
}

test "a reader that goes away ends the tool with 141" with scenarios {
  with_tool(() => {
    process = start_command("route headland.txt")
    process.close_output()
    expect process.wait_for_exit(1m) == 141
  })
}

test "an invented voyage can be routed" with scenarios {
  with_tool(() => {
    invented = run_command("invent --width 12 --height 8")
    expect invented.stdout.contains("\nchart 12 8\n")
    expect run_command("route", input: invented.stdout).stdout.contains("\narrival: minute ")
  })
}

const to_windward = """
  wind-limit 34
  winds 0
  angle 0 0
  angle 40 6
  cell-miles 10
  chart 6 3
  ......
  ......
  ......
  start 0,2
  goal 5,2
  zone-cells 6
  period-minutes 3000
  minute 0
  70/15
  end

  """

test "on 16 headings, the ship makes better tacks" with scenarios {
  stdout = """
    minute  until  move  from  to
         0    224  027   0,2   1,0
       224    448  117   1,0   3,1
       448    672  117   3,1   5,2

    arrival: minute 672 (11 h 12 min)

    """
  with_tool(() => {
    expect run_command("route --headings 16 --no-traffic", input: to_windward)
      == CommandResult { stdout }
  })
}

test "on 8 headings, it keeps its tacks and its letters" with scenarios {
  stdout = """
    minute  until  move  from  to
         0    100  N     0,2   0,1
       100    242  SE    0,1   1,2
       242    342  N     1,2   1,1
       342    484  SE    1,1   2,2
       484    584  N     2,2   2,1
       584    726  SE    2,1   3,2
       726    826  N     3,2   3,1
       826    968  SE    3,1   4,2
       968   1068  N     4,2   4,1
      1068   1210  SE    4,1   5,2

    arrival: minute 1210 (20 h 10 min)

    """
  with_tool(() => {
    expect run_command("route --headings 8 --no-traffic", input: to_windward)
      == CommandResult { stdout }
  })
}

test "on 32 headings, leaps pass between land that they don't touch" with scenarios {
  input = """
    wind-limit 34
    winds 0
    angle 0 6
    cell-miles 1
    chart 7 4
    ...#..#
    #....##
    ##.....
    ####...
    start 0,0
    goal 6,3
    zone-cells 7
    period-minutes 600
    minute 0
    0/10
    end

    """
  stdout = """
    minute  until  move  from  to
         0     37  124   0,0   3,2
        37     69  108   3,2   6,3

    arrival: minute 69 (1 h 09 min)

    """
  with_tool(() => {
    expect run_command("route --headings 32 --no-traffic --verify", input)
      == CommandResult { stdout }
  })
}

const past_corners = """
  wind-limit 34
  winds 0
  angle 0 6
  cell-miles 1
  chart 4 2
  ...#
  #...
  start 0,0
  goal 3,1
  zone-cells 4
  period-minutes 33
  minute 0
  0/10
  end

  """

test "a leap is rounded up only once" with scenarios {
  stdout = """
    minute  until  move  from  to
         0     32  108   0,0   3,1

    arrival: minute 32 (0 h 32 min)

    """
  with_tool(() => {
    expect run_command("route --headings 32 --no-traffic", input: past_corners)
      == CommandResult { stdout }
  })
}

test "a leap can't touch land, even at a corner" with scenarios {
  with_tool(() => {
    expect run_command(
      "route --headings 32 --no-traffic",
      input: past_corners.replace("...#", "..##"),
    ) == CommandResult { exit_code: 1, stdout: no_route }
  })
}

test "the angle to the wind isn't rounded" with scenarios {
  input = """
    wind-limit 34
    winds 0
    angle 0 0
    angle 45 6
    cell-miles 1
    chart 2 3
    #.
    ..
    .#
    start 0,2
    goal 1,0
    zone-cells 3
    period-minutes 30
    minute 0
    342/15
    minute 30
    341/15
    minute 60
    341/15
    end

    """
  stdout = """
    minute  until  move  from  to
         0     30  wait  0,2
        30     53  027   0,2   1,0

    arrival: minute 53 (0 h 53 min)

    """
  with_tool(() => {
    expect run_command("route --headings 16 --no-traffic", input) == CommandResult { stdout }
  })
}

test "a leap waits for a gale in a cell that it touches, and for no other" with scenarios {
  input = """
    wind-limit 34
    winds 0
    angle 0 0
    angle 170 6
    cell-miles 1
    chart 3 2
    ...
    ...
    start 0,0
    goal 2,1
    zone-cells 1
    period-minutes 30
    minute 0
    297/10 297/10 297/40
    297/40 297/40 297/10
    minute 30
    297/10 297/10 297/40
    297/40 297/10 297/10
    minute 60
    297/10 297/10 297/40
    297/40 297/10 297/10
    end

    """
  stdout = """
    minute  until  move  from  to
         0     30  wait  0,0
        30     53  117   0,0   2,1

    arrival: minute 53 (0 h 53 min)

    """
  with_tool(() => {
    expect run_command("route --headings 16 --no-traffic --threads 3 --tile 1 --mailbox 1", input)
      == CommandResult { stdout }
  })
}

test "any other number of headings is bad input" with scenarios {
  headings = each("12", "0", "-8", "24", "64", "many")
  with_tool(() => {
    result = run_command("route --headings {headings}", input: to_windward)
    expect result.exit_code == 2 and result.stdout == "" and result.stderr.contains("headings")
  })
}

test "with more headings too, the options and the reader don't change the route" with scenarios {
  route = "route --no-traffic --headings {each(16, 32)}"
  options = each("--threads 3 --tile 2", "--threads 8 --tile 1 --mailbox 1", "--verify")
  with_tool(() => {
    expected = run_command("{route} headland.txt --threads 1")
    expect expected.exit_code == 0 and expected.stdout != headland_route
    expect run_command("{route} {options}", input: headland.replace("\n.", "\n .")) == expected
  })
}

const three_legs = """
  wind-limit 34
  winds 0
  angle 0 6
  cell-miles 1
  chart 4 1
  ....
  start 0,0
  goal 3,0
  zone-cells 20
  period-minutes 120
  minute 0
  0/10
  end

  """

test "an early ship waits at the goal for its berth" with scenarios {
  stdout = """
    minute  until  move  from  to
         0     10  E     0,0   1,0
        10     20  E     1,0   2,0
        20     30  E     2,0   3,0
        30     45  wait  3,0

    arrival: minute 45 (0 h 45 min)

    """
  with_tool(() => {
    expect run_command("route --berth 45 --no-traffic", input: three_legs)
      == CommandResult { stdout }
  })
}

test "a ship that's just in time for its berth doesn't wait" with scenarios {
  stdout = """
    minute  until  move  from  to
         0     10  E     0,0   1,0
        10     20  E     1,0   2,0
        20     30  E     2,0   3,0

    arrival: minute 30 (0 h 30 min)

    """
  with_tool(() => {
    expect run_command("route --berth 30 --no-traffic", input: three_legs)
      == CommandResult { stdout }
  })
}

test "a ship that's late for its berth sees no change" with scenarios {
  input = """
    wind-limit 34
    winds 0
    angle 0 0
    angle 45 6
    cell-miles 1
    chart 4 1
    ....
    start 0,0
    goal 3,0
    zone-cells 20
    period-minutes 40
    minute 0
    90/15
    minute 40
    0/15
    minute 80
    0/15
    end

    """
  stdout = """
    minute  until  move  from  to
         0     40  wait  0,0
        40     50  E     0,0   1,0
        50     60  E     1,0   2,0
        60     70  E     2,0   3,0

    arrival: minute 70 (1 h 10 min)

    """
  with_tool(() => {
    expect run_command("route --berth 50 --no-traffic --verify", input) == CommandResult { stdout }
  })
}

test "a ship that starts at its goal has only the wait for its berth" with scenarios {
  input = """
    wind-limit 34
    winds 0
    angle 0 6
    cell-miles 1
    chart 2 1
    ..
    start 1,0
    goal 1,0
    zone-cells 20
    period-minutes 120
    minute 0
    0/10
    end

    """
  stdout = """
    minute  until  move  from  to
         0     90  wait  1,0

    arrival: minute 90 (1 h 30 min)

    """
  with_tool(() => {
    expect run_command("route --berth 90 --no-traffic --verify", input) == CommandResult { stdout }
  })
}

test "a berth works with more headings, and with the other options" with scenarios {
  input = """
    wind-limit 34
    winds 0
    angle 0 6
    cell-miles 1
    chart 7 4
    ...#..#
    #....##
    ##.....
    ####...
    start 0,0
    goal 6,3
    zone-cells 20
    period-minutes 600
    minute 0
    0/10
    end

    """
  stdout = """
    minute  until  move  from  to
         0     37  124   0,0   3,2
        37     69  108   3,2   6,3
        69    599  wait  6,3

    arrival: minute 599 (9 h 59 min)

    """
  sharing = "--threads 3 --tile 1 --mailbox 1"
  with_tool(() => {
    expect run_command("route --berth 599 --headings 32 --no-traffic {sharing} --verify", input)
      == CommandResult { stdout }
  })
}

test "the columns widen to fit the wait for the berth" with scenarios {
  input = """
    wind-limit 34
    winds 0
    angle 0 6
    cell-miles 1
    chart 11 11
    ...........
    ...........
    ...........
    ...........
    ...........
    ...........
    ...........
    ...........
    ...........
    ...........
    ...........
    start 8,8
    goal 10,10
    zone-cells 20
    period-minutes 200000
    minute 0
    0/10
    end

    """
  stdout = """
    minute   until  move  from   to
         0      15  SE    8,8    9,9
        15      30  SE    9,9    10,10
        30  100000  wait  10,10

    arrival: minute 100000 (1666 h 40 min)

    """
  with_tool(() => {
    expect run_command("route --berth 100000 --no-traffic", input) == CommandResult { stdout }
  })
}

test "with a berth, land still leaves no route" with scenarios {
  input = three_legs.replace("chart 4 1\n....", "chart 3 1\n.#.").replace("goal 3,0", "goal 2,0")
  with_tool(() => {
    expect run_command("route --berth 45 --headings 16 --no-traffic", input)
      == CommandResult { exit_code: 1, stdout: no_route }
  })
}

test "a berth that isn't a whole number from 0 to a million is bad input" with scenarios {
  berth = each("1000001", "-1", "4294967296", "4.5", "1e3", "noon", "")
  with_tool(() => {
    result = run_command("route --berth {berth}", input: three_legs)
    expect result.exit_code == 2 and result.stdout == "" and result.stderr.contains("berth")
  })
}

test "a ship waits out a gale at the goal elsewhere, and then waits for its berth" with scenarios {
  input = three_legs
    .replace("zone-cells 20", "zone-cells 3")
    .replace("0/10\n", "0/10 0/10\nminute 120\n0/10 0/40\nminute 240\n0/10 0/10\n")
  stdout = """
    minute  until  move  from  to
         0     10  E     0,0   1,0
        10     20  E     1,0   2,0
        20    240  wait  2,0
       240    250  E     2,0   3,0
       250    300  wait  3,0

    arrival: minute 300 (5 h 00 min)

    """
  options = each("", "--verify", "--threads 3 --tile 1 --mailbox 1")
  with_tool(() => {
    expect run_command("route --berth 300 --no-traffic {options}", input)
      == CommandResult { stdout }
  })
}

fn no_berth(berth: Int, reached: Int) -> CommandResult {
  stdout = "no route takes the berth from minute {berth} on, though one reaches the goal at minute {reached}\n"
  CommandResult { exit_code: 1, stdout }
}

test "no route takes a berth that's free only after the forecast" with scenarios {
  berth = each(120, 1_000_000)
  options = each("", "--verify")
  with_tool(() => {
    expect run_command("route --no-traffic --berth {berth} {options}", input: three_legs)
      == no_berth(berth, 30)
  })
}

test "no route takes a berth after a gale that the ship can't escape" with scenarios {
  input = three_legs
    .replace("period-minutes 120", "period-minutes 40")
    .replace("0/10\n", "0/10\nminute 40\n0/40\nminute 80\n0/10\n")
  with_tool(() => {
    expect run_command("route --berth 90 --verify --no-traffic", input) == no_berth(90, 30)
  })
}

test "a ship that can escape the gale takes its berth after it" with scenarios {
  input = three_legs
    .replace("zone-cells 20\nperiod-minutes 120", "zone-cells 3\nperiod-minutes 40")
    .replace("0/10\n", "0/10 0/10\nminute 40\n0/10 0/40\nminute 80\n0/10 0/10\n")
  stdout = """
    minute  until  move  from  to
         0     10  E     0,0   1,0
        10     20  E     1,0   2,0
        20     80  wait  2,0
        80     90  E     2,0   3,0

    arrival: minute 90 (1 h 30 min)

    """
  with_tool(() => {
    expect run_command("route --berth 45 --verify --no-traffic", input) == CommandResult { stdout }
  })
}

test "the minute at which the goal is reached is for the same headings" with scenarios {
  input = three_legs
    .replace("chart 4 1\n....", "chart 7 4\n...#..#\n#....##\n##.....\n####...")
    .replace("goal 3,0", "goal 6,3")
    .replace("zone-cells 20\nperiod-minutes 120", "zone-cells 7\nperiod-minutes 600")
  options = "--headings 32 --threads 3 --tile 1 --mailbox 1 --verify --no-traffic"
  with_tool(() => {
    expect run_command("route --berth 1000000 {options}", input) == no_berth(1_000_000, 69)
  })
}

test "a ship that starts at its goal reaches it at minute 0, unless a gale is there"
    with scenarios {
  at_goal = three_legs
    .replace("chart 4 1\n....\nstart 0,0\ngoal 3,0", "chart 2 1\n..\nstart 1,0\ngoal 1,0")
    .replace("period-minutes 120", "period-minutes 60")
  route = "route --berth 60 --verify --no-traffic"
  with_tool(() => {
    expect run_command(route, input: at_goal.replace("0/10\n", "0/10\nminute 60\n0/40\n"))
      == no_berth(60, 0)
    expect run_command(route, input: at_goal.replace("0/10\n", "0/40\nminute 60\n0/10\n"))
      == CommandResult { exit_code: 1, stdout: no_route }
  })
}

test "if no route reaches the goal, it says so however late the berth is" with scenarios {
  input = three_legs.replace("period-minutes 120", "period-minutes 30")
  options = "--berth {each(29, 30, 500, 1_000_000)} {each("", "--verify")}"
  with_tool(() => {
    expect run_command("route --no-traffic {options}", input)
      == CommandResult { exit_code: 1, stdout: no_route }
  })
}

test "the traffic of the search for the berth follows the line about it" with scenarios {
  stdout = no_berth(120, 30).stdout + """

    thread  expanded  kept  sent  received  full  waits
         0         0     0     0         0     0      0
       all         0     0     0         0     0      0

    mail: 0 of 0 candidates (0.0%)

    """
  with_tool(() => {
    expect run_command("route --berth 120 --threads 1", input: three_legs)
      == CommandResult { exit_code: 1, stdout }
  })
}

test "whatever the berth, the last line says what the plain search finds" (seed: u32)
    with scenarios {
  set_time_limit(120s)
  headings: HeadingCount = if seed % 2 == 0 { 8 } else { 32 }
  usual = steered(random_voyage(seed, 4), headings)
  voyage = with_random_berth(usual, seed)
  route = "route --headings {headings} --berth {voyage.berth} --no-traffic --threads 1"
  with_tool(() => {
    result = run_command("{route} {each("", "--verify")}", input: voyage_file.format(voyage))
    if plain.earliest_arrival(voyage) is some(arrival) {
      expect result.exit_code == 0 and result.stdout.contains("\narrival: minute {arrival} ")
    } else if plain.earliest_arrival(usual) is some(reached) {
      expect result == no_berth(voyage.berth, reached)
    } else {
      expect result == CommandResult { exit_code: 1, stdout: no_route }
    }
  })
}

test "the ship waits for one gust, whatever gales come after its arrival" with scenarios {
  var input = """
    wind-limit 34
    winds 0 12
    angle 0 0 0
    angle 45 6 12
    cell-miles 1
    chart 2 3
    #.
    ..
    .#
    start 0,2
    goal 1,0
    zone-cells 3
    period-minutes 1

    """
  for minute in 0..40 {
    knots = if minute == 10 { 13 } else if minute >= 25 and minute % 2 == 1 { 40 } else { 11 }
    input.add("minute {minute}\n90/{knots}\n")
  }

  stdout = """
    minute  until  move  from  to
         0     10  wait  0,2
        10     22  027   0,2   1,0

    arrival: minute 22 (0 h 22 min)

    """
  with_tool(() => {
    expect run_command("route --headings 32 --verify --no-traffic", input: input + "end\n")
      == CommandResult { stdout }
  })
}
