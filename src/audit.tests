import ./plain
import ./samples { as_read, berthed, drawn, random_voyage, steered, veered, with_random_berth }

test "it rules out each minute before the plain search's arrival, and no later one" (seed: u32) {
  for variant in 0..4 {
    listed = random_voyage(Int(seed) * 4 + variant, 6)
    voyage = as_read(listed)
    end = voyage.forecast.end()
    arrival = plain.earliest_arrival(listed)
    expect none_arrives_before(voyage, u32(arrival else end))
    expect none_arrives_before(voyage, end) == (arrival is none)
    if arrival is some(minute) { expect not none_arrives_before(voyage, u32(minute + 1)) }
  }
}

test "it does so on 16 and 32 headings too, in winds from any direction" (seed: u32) {
  listed = steered(veered(random_voyage(seed, 6), seed), each(16, 32))
  voyage = as_read(listed)
  end = voyage.forecast.end()
  arrival = plain.earliest_arrival(listed)
  expect none_arrives_before(voyage, u32(arrival else end))
  if arrival is some(minute) { expect not none_arrives_before(voyage, u32(minute + 1)) }
}

test "with a berth, it does so for the end of the plain search's last leg" (seed: u32) {
  listed = steered(with_random_berth(random_voyage(seed, 5), seed), each(8, 32))
  voyage = as_read(listed)
  arrival = plain.route(listed).map(steps => steps.last()?.arrival else 0)
  expect none_arrives_before(voyage, u32(arrival else voyage.forecast.end()))
  if arrival is some(minute) { expect not none_arrives_before(voyage, u32(minute + 1)) }
}

test "it judges a route by the berth that was asked for" {
  stormy = drawn([".."], ["ww", "w!", "ww"])
  legs = [Leg { from: stormy.start, to: stormy.goal, heading: :east, departure: 120, arrival: 140 }]
  berth = each(0, 59, 60, 150, 179, 180)
  voyage = berthed(stormy, berth)
  expect confirms(voyage, Route.checked(voyage, legs)) == (berth >= 60)
  expect confirms(voyage, none) == (berth == 180)
}

test "it judges a route by the ship's own headings" {
  voyage = drawn(["...", "..."], ["www www"])
  corner = Cell { x: 1, y: 0 }
  legs = [
    Leg { from: voyage.start, to: corner, heading: :east, departure: 0, arrival: 20 },
    Leg { from: corner, to: voyage.goal, heading: :south_east, departure: 20, arrival: 49 },
  ]

  expect confirms(voyage, Route.checked(voyage, legs))
  expect not confirms(steered(voyage, 16), Route.checked(steered(voyage, 16), legs))
}

test "it refuses a fair route that's a minute late, and a false report of no route" {
  voyage = drawn([".."], ["ww"])
  leg = Leg { from: voyage.start, to: voyage.goal, heading: :east, departure: 0, arrival: 20 }
  late = Route.checked(voyage, [Leg { ..leg, departure: 1, arrival: 21 }])
  expect confirms(voyage, Route.checked(voyage, [leg]))
  expect late is not none and not confirms(voyage, late)
  expect not confirms(voyage, none)
}

test "it confirms that land, a headwind, a gale at the start or the forecast's end leaves no route" {
  expect confirms(drawn([".#."], ["www"]), none)
  expect confirms(drawn([".."], ["ee"]), none)
  expect confirms(drawn(["."], ["!", "w"]), none)
  expect confirms(drawn(["...."], ["wwww"]), none)
}

test "the check refuses a list of stays from which any one is missing, or that ends one too soon" {
  voyage = drawn(["...", "..."], ["www www"])
  whole = explore(voyage, 49)
  expect whole.all.size == 5 and is_barrier(voyage, 49, whole)

  var damaged = copy whole
  edit stay = damaged.all[each(0..5)]
  match each(0..3) {
    0 => damaged.firsts[stay.cell.y * voyage.chart.width + stay.cell.x] = no_stay
    1 => stay.from += 1
    else => stay.until -= 1
  }

  expect not is_barrier(voyage, 49, damaged)
}
