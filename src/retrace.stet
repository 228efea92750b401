// Recovers the route from a finished search. Candidates don't say where they came from, which keeps
// them small, so this looks for a neighbor that leads to each one.
//
// Only states that can be on a best route match, and every search leaves those with the same
// minutes. So the route doesn't depend on the order of the work.
import ./chart { Cell, Heading }
import ./forecast { Minute }
import ./moves { Candidate, Moves }
import ./route { Leg }
import ./voyage { Voyage }

// `reached` returns the earliest candidate for each of a cell's states.
pub fn legs_to(
  voyage: Voyage,
  moves: Moves,
  last: Candidate,
  reached: fn(Cell) -> List<Candidate>,
) -> List<Leg> {
  var legs = List<Leg>(), to = last
  while to.minute > 0 {
    (from, heading) = step_back(voyage, moves, to, reached)
    departure = latest_departure(voyage, from, heading, to.minute)
    legs.push(Leg { from: from.cell, to: to.cell, heading, departure, arrival: to.minute })
    to = from
  }

  legs.reverse()
  legs
}

fn step_back(
  voyage: Voyage,
  moves: Moves,
  to: Candidate,
  reached: fn(Cell) -> List<Candidate>,
) -> (Candidate, Heading) {
  for heading in Heading.all {
    x = Int(to.cell.x) - heading.dx
    y = Int(to.cell.y) - heading.dy
    if not voyage.chart.is_water(x, y) { continue }
    for from in reached(Cell { x: u16(x), y: u16(y) }) {
      var leads_there = false
      moves.each_next(from, next => {
        if next == to { leads_there = true }
      })

      if leads_there { return (from, heading) }
    }
  }

  panic("every candidate but the first comes from a neighbor")
}

// If several departures give this arrival, the latest is safe whenever any of them is.
fn latest_departure(voyage: Voyage, from: Candidate, heading: Heading, arrival: Minute) -> Minute {
  for departure in reverse Int(from.minute)..Int(arrival) {
    if voyage.leg_minutes(from.cell, heading, departure) == arrival - departure {
      return u32(departure)
    }
  }

  panic("a move has a departure")
}
