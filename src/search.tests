import random
import ./audit
import ./chart { HeadingCount }
import ./forecast { Forecast }
import ./plain { Step }
import ./samples {
  Few, as_read, berthed, cell, drawn, one_block, random_ocean, random_strait, random_voyage,
  steered, veered, with_random_berth, with_winds,
}
import ./ship { Wind }

const shortsighted = Lookahead { periods: 1, openings: 1 }

const one_thread = Tuning { threads: 1, tile_cells: 100, mailbox_capacity: 1 }

fn with_leaps(voyage: Voyage, seed: u32) -> Voyage {
  steered(veered(voyage, seed), if seed % 3 == 0 { 16 } else { 32 })
}

// The same voyage, with no wind of 10 knots until some period, and none of 20 until a later one.
fn with_lulls(voyage: Voyage, seed: Int) -> Voyage {
  var rng = random.new(seed)
  forecast = voyage.forecast
  first = rng.below(forecast.periods)
  second = rng.between(first, forecast.periods)
  var winds = forecast.winds.list()
  for index, edit wind in winds {
    period = index / forecast.zone_count()
    if period < second and not voyage.ship.forbids(wind) {
      wind.knots %= if period < first { 10 } else { 20 }
    }
  }

  with_winds(voyage, winds)
}

// With the goal next to the start, keys are low and horizons are near, though the way may be long.
fn with_goal_nearby(voyage: Voyage) -> Voyage {
  Voyage { chart, start, .. } = voyage
  for (dx, dy) in [(2, 0), (-2, 0), (0, 2), (0, -2)] {
    if chart.is_water(Int(start.x) + dx, Int(start.y) + dy) {
      return Voyage { ..voyage, goal: cell(Int(start.x) + dx, Int(start.y) + dy) }
    }
  }

  voyage
}

fn steps_of(route: Route?) -> List<Step>? {
  route?.legs.map(leg => Step {
    x: leg.from.x,
    y: leg.from.y,
    departure: leg.departure,
    arrival: leg.arrival,
  })
}

// ---- Drawn voyages ----

fn arrival(rows: [Str], periods: [Str]) -> Int? {
  route = try find_route(drawn(rows, periods), one_thread).route
  route.arrival()
}

test "the route goes around land, and there is none through it" {
  expect arrival([".#.", ".#.", "..."], ["WWW WWW WWW"]) == 40
  expect arrival([".#.", ".#.", ".#."], ["WWW WWW WWW"]) is none
}

test "a ship at its goal has arrived, unless a gale is there too" {
  expect arrival(["."], ["w"]) == 0
  expect arrival(["."], ["!", "w"]) is none
}

test "the ship has to arrive before the forecast ends" {
  expect arrival(["...."], ["wwww"]) is none
  expect arrival(["...."], ["wwww", "wwww"]) == 60
}

test "the ship may leave a cell to dodge a gale, and come back" {
  expect arrival(["..", ".#", ".."], ["ww !w ww", "!w !w ww", "ww Ww Ww"]) is none
  expect arrival(["..", ".#", ".."], ["ww !w ww", "!w !w ww", "We Ww Ww"]) == 170
}

test "a leap can begin or end in the last cells of the widest and the tallest chart" {
  small = steered(drawn([".."], ["WW"]), 32)
  (width, height) = each((max_side, 2), (2, max_side))
  ends = [cell(width - 1, height - 1), cell(max(width - 4, 0), max(height - 4, 0))]
  first = each(0, 1)
  voyage = Voyage {
    ..small,
    chart: Chart.of_cells(width, height, List.filled(width * height, true)),
    forecast: Forecast {
      ..small.forecast,
      zone_cells: max_side,
      columns: 1,
      winds: :listed([Wind { from: 45, knots: 20 }]),
    },
    start: ends[first],
    goal: ends[1 - first],
  }

  expect find_route(voyage, one_thread).route?.arrival() == 32
}

test "the ship waits for a wind or a spell that's far past its first horizon" {
  lookahead = each(shortsighted, Lookahead {})
  tuning = Tuning { ..one_thread, lookahead }
  waiting = each("ee", "w!")
  periods = List<Str>.filled(3000, waiting) + List<Str>.filled(9, "ww")
  expect find_route(steered(drawn([".."], periods), each(8, 32)), tuning).route?.arrival()
    == 3000 * 60 + 20
}

test "the ship may need a neighbor's spell that comes after many others" {
  periods = List<Str>.filled_by(60, period => if period % 2 == 0 { "ww!" } else { "w!!" }) + ["www"]
  expect find_route(steered(drawn(["..."], periods), each(8, 16)), one_thread).route?.arrival()
    == 60 * 60 + 40
}

// The best route leaves the straight line, so a slow candidate can reach the goal before it does.
// A deadlock fails this test too.
test "in whatever order the threads run, they end with the best route" {
  voyage = drawn(["...", "...", "..."], ["wwW WwW WWW", "wwW WwW WWW"])
  tuning = Tuning {
    threads: each(2, 3),
    tile_cells: 1,
    mailbox_capacity: 1,
    batch_weight: each(1, 9),
  }

  Outcome { route, traffic } = simulate(only: [], () => find_route(voyage, tuning))
  expect route?.arrival() == 45
  expect traffic.sum(thread => thread.sent) == traffic.sum(thread => thread.received)
}

// ---- Drawn voyages with a berth ----

// When the last leg ends, and when the voyage does.
fn berthing(rows: [Str], periods: [Str], berth: Int) -> (Int, Int)? {
  route = try find_route(berthed(drawn(rows, periods), berth), one_thread).route
  (Int(route.reached()), Int(route.arrival()))
}

test "an early ship waits for its berth, but only until the forecast's last minute" {
  expect berthing([".."], ["ww"], 59) == (20, 59)
  expect berthing([".."], ["ww"], each(60, 1_000_000)) is none
}

test "nothing is searched for a berth that's free only after the forecast" {
  expect find_route(berthed(drawn([".."], ["ww"]), 60), one_thread).traffic[0].expanded == 0
}

test "if a gale reaches the goal before the berth is free, the ship comes in after it" {
  periods: [Str] = ["ww", "w!", "ww"]
  expect berthing([".."], periods, 59) == (20, 59)
  expect berthing([".."], periods, each(60, 120, 140)) == (140, 140)
  expect berthing([".."], periods, 179) == (140, 179)
  expect berthing([".."], ["ww", "w!"], 60) is none
}

test "a ship that starts at its goal has to leave it for a gale, if it can" {
  expect berthing(["."], ["w", "!", "w"], 59) == (0, 59)
  expect berthing(["."], ["w", "!", "w"], 150) is none

  voyage = berthed(drawn([".", "."], ["w w", "! w", "w w"]), 150)
  expect steps_of(find_route(Voyage { ..voyage, goal: voyage.start }, one_thread).route) == [
    Step { x: 0, y: 0, departure: 0, arrival: 20 },
    Step { x: 0, y: 1, departure: 120, arrival: 140 },
  ]
}

test "the ship may pass through the goal on its way to shelter" {
  voyage = berthed(drawn([".", ".", "."], ["w w w", "! ! w", "w w w"]), 70)
  route = find_route(Voyage { ..voyage, goal: cell(0, 1) }, one_thread).route
  expect route?.legs.map(leg => Int(leg.to.y)) == [1, 2, 1] and route?.arrival() == 140
}

// ---- Small random voyages, against the plain search ----

// The route is the plain search's, leg for leg, and the threads read all of their mail.
fn expect_plain_route(voyage: Voyage, outcome: Outcome) {
  Outcome { route, traffic } = outcome
  expect steps_of(route) == plain.route(voyage)
  if voyage.berth > 0 { expect route?.arrival() == plain.earliest_arrival(voyage) }
  expect traffic.sum(thread => thread.sent) == traffic.sum(thread => thread.received)
}

data Sharing { threads: Few, tile_cells: Few, mailbox_capacity: Few }

fn Sharing.tuning(self) -> Tuning {
  Tuning { threads: @threads, tile_cells: @tile_cells, mailbox_capacity: @mailbox_capacity }
}

// The search gets packed winds, and the plain one those that were given.
fn check_each(voyages: [Voyage], tuning: Tuning) {
  for voyage in voyages {
    expect_plain_route(voyage, find_route(as_read(voyage), tuning))
  }
}

fn check_in_any_order(voyage: Voyage) {
  tuning = Tuning { threads: 3, tile_cells: 1, mailbox_capacity: 1, batch_weight: 2 }
  expect_plain_route(voyage, simulate(only: [], () => find_route(voyage, tuning)))
}

// The voyage as it is, with a berth, and with leaps.
fn three_ways(voyage: Voyage, seed: u32) -> List<Voyage> {
  [voyage, with_random_berth(voyage, seed), with_leaps(voyage, seed)]
}

test "one thread finds the plain search's route" (seed: u32) {
  set_time_limit(120s)
  for variant in 0..25 {
    voyage = random_voyage(Int(seed) * 25 + variant, 8)
    expect_plain_route(voyage, find_route(voyage, one_thread))
  }
}

test "several threads find the same route" (seed: u32, sharing: Sharing, batch_weight: Few) {
  voyage = random_voyage(seed, 10)
  outcome =
    find_route(voyage, Tuning { ..sharing.tuning(), threads: 1 + sharing.threads, batch_weight })
  expect_plain_route(voyage, outcome)
  expect outcome.route == find_route(voyage, one_thread).route
}

// Each kind of voyage has a test to itself, and so its own share of generated inputs.
test "with leaps, the route is the plain search's" (seed: u32, sharing: Sharing) {
  set_time_limit(120s)
  check_each([with_leaps(random_voyage(seed, 9), seed)], sharing.tuning())
}

test "with a berth, the route is the plain search's" (seed: u32, sharing: Sharing) {
  set_time_limit(120s)
  voyage = with_random_berth(random_voyage(seed, 6), seed)
  check_each([voyage, with_leaps(voyage, seed)], sharing.tuning())
}

test "however little the threads look ahead, the route is the same" (seed: u32, sharing: Sharing) {
  set_time_limit(120s)
  check_each(three_ways(random_voyage(seed, 6), seed), Tuning {
    ..sharing.tuning(),
    lookahead: shortsighted,
  })
}

test "a wind that only gets strong later on doesn't hide the route" (seed: u32, sharing: Sharing) {
  set_time_limit(120s)
  check_each(three_ways(with_lulls(random_voyage(seed, 7), seed), seed), sharing.tuning())
}

test "in whatever order the threads run, they agree with the plain search" (seed: u32) {
  check_in_any_order(random_voyage(seed, 5))
}

test "in whatever order the threads run, they agree with it on leaps" (seed: u32) {
  check_in_any_order(with_leaps(random_voyage(seed, 5), seed))
}

test "in whatever order the threads run, they agree with it on a berth" (seed: u32) {
  check_in_any_order(with_random_berth(random_voyage(seed, 4), seed))
}

// ---- Wide blocks, against narrow ones and the audit ----

// The search gets packed winds, and the audit those that were given.
fn is_confirmed(voyage: Voyage, tuning: Tuning) -> Bool {
  audit.confirms(voyage, find_route(as_read(voyage), tuning).route)
}

// With tiles of one cell, each block is one cell, and no leg is left to the sweeps.
test "on a chart of several blocks, the sweeps give the same route as single legs" (seed: u32) {
  voyage = random_voyage(seed, 45)
  expect find_route(voyage, one_thread).route
    == find_route(voyage, Tuning { ..one_thread, tile_cells: 1 }).route
}

test "wide blocks, long legs and packed winds give the same route as single legs" (
  seed: u32,
  mailbox_capacity: Few,
) {
  voyage = random_strait(seed)
  tuning = Tuning { threads: 2, tile_cells: none, mailbox_capacity }
  expect find_route(as_read(voyage), tuning).route
    == find_route(voyage, Tuning { ..one_thread, tile_cells: 1 }).route
}

test "with leaps, wide blocks give the same route as narrow ones, and none is earlier" (
  seed: u32,
  threads: Few,
  tile_cells: Few,
) {
  set_time_limit(120s)
  voyage = with_leaps(random_strait(seed), seed)
  route = find_route(voyage, Tuning { threads, tile_cells: none, mailbox_capacity: 9 }).route
  expect route == find_route(voyage, Tuning { ..one_thread, tile_cells: 1 + tile_cells }).route
  expect audit.confirms(voyage, route)
}

test "along a strait, the audit finds no earlier route" (seed: u32, threads: Few) {
  expect is_confirmed(random_strait(seed), Tuning {
    threads,
    tile_cells: none,
    mailbox_capacity: 9,
  })
}

test "across wide blocks, the audit finds no earlier route" (seed: u32, threads: Few) {
  set_time_limit(120s)
  expect is_confirmed(random_ocean(seed), Tuning {
    threads,
    tile_cells: none,
    mailbox_capacity: 99,
  })
}

test "along a strait with a berth, the audit finds no earlier route" (seed: u32, threads: Few) {
  voyage = with_random_berth(random_strait(seed), seed)
  expect is_confirmed(voyage, Tuning { threads, tile_cells: none, mailbox_capacity: 9 })
}

test "along a strait in a wind that gets strong later on, the audit finds no earlier route" (
  seed: u32,
) {
  expect is_confirmed(with_lulls(random_strait(seed), seed), Tuning {
    ..one_thread,
    lookahead: shortsighted,
  })
}

// ---- What more headings, a berth or the lookahead may change ----

test "more headings never give a later arrival, or lose a route" (seed: u32) {
  voyage = veered(random_voyage(seed, 12), seed)
  counts: [HeadingCount] = [32, 16, 8]
  expect counts
    .map(headings => {
      find_route(steered(voyage, headings), one_thread).route?.arrival() else never_minute
    })
    .is_sorted()
}

test "a berth changes the legs only if the ship couldn't safely wait for it" (seed: u32) {
  strait = random_strait(seed)
  usual = find_route(strait, one_thread).route
  voyage = with_random_berth(strait, seed)
  route = find_route(voyage, one_thread).route
  if usual is some(early) and not voyage.can_await_berth(early.reached()) {
    expect route is none or route is some(later) and later.reached() > early.reached()
  } else {
    expect route?.legs == usual?.legs
  }
}

test "in wide blocks and with long legs too, the lookahead doesn't change the route" (seed: u32) {
  set_time_limit(120s)
  strait = random_strait(seed)
  for voyage in [strait, with_random_berth(with_goal_nearby(strait), seed), one_block(seed)] {
    for each_way in [copy voyage, with_leaps(voyage, seed)] {
      expect find_route(each_way, Tuning { ..one_thread, lookahead: shortsighted }).route
        == find_route(each_way, one_thread).route
    }
  }
}
