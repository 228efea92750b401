// A slow and obvious search to compare the real one with. It follows the rules in NOTES.md, reads
// a voyage's fields, and calls none of the program's code but the chart's `is_water`.
import ./ship { Wind }
import ./voyage { Voyage }

// A kind of leg, as the cells that it touches. It ends in the last.
data Turn { dx: Int, dy: Int, course: F64, touched: List<(Int, Int)> }

const shapes: List<List<(Int, Int)>> = [
  [(0, 0), (1, 0)],
  [(0, 0), (1, 0), (0, 1), (1, 1)],
  [(0, 0), (1, 0), (1, 1), (2, 1)],
  [(0, 0), (1, 0), (2, 0), (1, 1), (2, 1), (3, 1)],
  [(0, 0), (1, 0), (1, 1), (2, 1), (2, 2), (3, 2)],
]

const turns = Map.of_pairs([(8, turns_of(2)), (16, turns_of(3)), (32, turns_of(5))])

// The first few shapes, turned and mirrored in all ways, clockwise from north.
fn turns_of(count: Int) -> List<Turn> {
  var found = List<Turn>()
  for shape in shapes[..count] {
    for way in 0..8 {
      (east, south) = (1 - way % 2 * 2, 1 - way / 2 % 2 * 2)
      touched =
        shape.map(((x, y)) => if way < 4 { (east * x, south * y) } else { (east * y, south * x) })
      (dx, dy) = touched[touched.size - 1]
      degrees = F64(dx).atan2(F64(-dy)).to_degrees()
      found.push(Turn {
        dx,
        dy,
        course: if degrees < 0.0 { degrees + 360.0 } else { degrees },
        touched,
      })
    }
  }

  found.sort_by(turn => turn.course)
  found.dedup_by(turn => (turn.dx, turn.dy))
  found
}

pub fn earliest_arrival(voyage: Voyage) -> Int? {
  arrival_in(voyage, positions(voyage, until_goal: true))
}

// The first minute, from the berth's on, at which the ship can be at the goal.
fn arrival_in(voyage: Voyage, reached: [Set<(Int, Int)>]) -> Int? {
  for minute, cells in reached {
    if is_over(voyage, cells, minute) { return minute }
  }

  none
}

fn is_over(voyage: Voyage, cells: Set<(Int, Int)>, minute: Int) -> Bool {
  minute >= voyage.berth and cells.has((Int(voyage.goal.x), Int(voyage.goal.y)))
}

// Lists every cell that the ship can be in at each minute, from the first minute on.
pub fn positions(voyage: Voyage, until_goal: Bool = false) -> List<Set<(Int, Int)>> {
  end = voyage.forecast.periods * voyage.forecast.period_minutes
  var reached = List.filled(end + 1, Set<(Int, Int)>())
  reached[0].add((Int(voyage.start.x), Int(voyage.start.y)))
  for minute in 0..=end {
    reached[minute].retain(((x, y)) => is_open(voyage, x, y, minute))
    if until_goal and is_over(voyage, reached[minute], minute) { break }
    for (x, y) in copy reached[minute] {
      reached[minute + 1].add((x, y))
      for turn in turns[voyage.ship.headings] {
        if not voyage.chart.is_water(x + turn.dx, y + turn.dy) { continue }
        arrival = minute + (leg_minutes(voyage, x, y, minute, turn) else continue)
        if is_safe(voyage, x, y, turn, minute, arrival) {
          reached[arrival].add((x + turn.dx, y + turn.dy))
        }
      }
    }
  }

  reached
}

// A leg's first cell, and the minutes at which it begins and ends.
pub data Step { x: Int, y: Int, departure: Int, arrival: Int }

// Of the best routes, the one that the program prints. Going back from the arrival, it has reached
// each cell as early as it can, by the first heading that fits, on which it left as late as it can.
pub fn route(voyage: Voyage) -> List<Step>? {
  reached = positions(voyage, until_goal: true)
  var x = Int(voyage.goal.x), y = Int(voyage.goal.y), steps = List<Step>()
  var minute = try arrival_in(voyage, reached)
  loop {
    while minute > 0 and reached[minute - 1].has((x, y)) { minute -= 1 }
    if minute == 0 { return steps }
    step = last_step(voyage, reached, x, y, minute)
    steps.insert(0, step)
    (x, y, minute) = (step.x, step.y, step.departure)
  }
}

fn last_step(
  voyage: Voyage,
  reached: [Set<(Int, Int)>],
  to_x: Int,
  to_y: Int,
  arrival: Int,
) -> Step {
  for turn in turns[voyage.ship.headings] {
    x = to_x - turn.dx
    y = to_y - turn.dy
    for departure in reverse 0..arrival {
      if not reached[departure].has((x, y)) { continue }
      if leg_minutes(voyage, x, y, departure, turn) == arrival - departure
          and is_safe(voyage, x, y, turn, departure, arrival) {
        return Step { x, y, departure, arrival }
      }
    }
  }

  panic("some leg ends there")
}

fn is_safe(voyage: Voyage, x: Int, y: Int, turn: Turn, departure: Int, arrival: Int) -> Bool {
  every minute in departure..=arrival {
    turn.touched.all(((dx, dy)) => is_open(voyage, x + dx, y + dy, minute))
  }
}

fn wind_at(voyage: Voyage, x: Int, y: Int, minute: Int) -> Wind {
  forecast = voyage.forecast
  :listed(winds) = forecast.winds else panic("the plain search needs the winds as they were given")
  row = minute / forecast.period_minutes * forecast.rows + y / forecast.zone_cells
  winds[row * forecast.columns + x / forecast.zone_cells]
}

fn is_open(voyage: Voyage, x: Int, y: Int, minute: Int) -> Bool {
  voyage.chart.is_water(x, y)
    and minute < voyage.forecast.periods * voyage.forecast.period_minutes
    and wind_at(voyage, x, y, minute).knots <= voyage.ship.wind_limit
}

fn leg_minutes(voyage: Voyage, x: Int, y: Int, minute: Int, turn: Turn) -> Int? {
  wind = wind_at(voyage, x, y, minute)
  apart = (turn.course - F64(wind.from)).abs()
  angle = if apart > 180.0 { 360.0 - apart } else { apart }
  row = voyage.ship.rows.count(row => F64(row.angle) <= angle) - 1
  column = voyage.ship.winds.count(knots => knots <= wind.knots) - 1
  speed = voyage.ship.rows[row].speeds[column].units
  if speed == 0 { return none }

  squared_distance = (60 * voyage.cell_miles.units).pow(2) * (turn.dx.pow(2) + turn.dy.pow(2))
  var minutes = 1
  while (minutes * speed).pow(2) < squared_distance { minutes += 1 }
  minutes
}
