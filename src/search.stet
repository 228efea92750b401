// A* over positions and times.
import ./arrivals { Arrivals }
import ./bucket_queue { BucketQueue }
import ./estimate { Estimate }
import ./moves { Candidate, Moves }
import ./retrace
import ./route { Route }
import ./voyage { Voyage }

// Returns none if the ship can't reach the goal before the forecast ends.
pub fn find_route(voyage: Voyage) -> Route? {
  if not voyage.is_open(voyage.start.x, voyage.start.y, 0) { return none }
  moves = Moves(voyage)
  var searcher = Searcher(voyage, moves)
  searcher.offer(Candidate { cell: voyage.start, spell: 0, minute: 0 })
  searcher.expand(moves)

  last = try searcher.arrivals.in_cell(voyage.goal).first()
  legs = retrace.legs_to(voyage, moves, last, cell => searcher.arrivals.in_cell(cell))
  Route.checked(voyage, legs) else panic("the search found a route that breaks the rules")
}

// A candidate's *key* is the earliest that it could reach the goal. `deadline` is the best arrival
// so far, or else the forecast's last minute, and candidates with later keys are dropped.
type Searcher {
  estimate: Estimate,
  deadline: Int,
  queue: BucketQueue<Candidate>,
  arrivals: Arrivals,
}

fn Searcher.new(voyage: Voyage, moves: Moves) -> Searcher {
  Searcher {
    estimate: Estimate(voyage.goal, moves.fastest_leg(false), moves.fastest_leg(true)),
    deadline: Int(voyage.forecast.end()) - 1,
    queue: BucketQueue<Candidate>.new(),
    arrivals: Arrivals(voyage.chart.width, voyage.chart.height),
  }
}

fn Searcher.offer(edit self, candidate: Candidate) {
  key = Int(candidate.minute) + @estimate.minutes_from(candidate.cell)
  if key > @deadline or not @arrivals.improve(candidate) { return }
  if candidate.cell == @estimate.goal { @deadline = key }
  @queue.push(u32(key), candidate)
}

fn Searcher.expand(edit self, moves: Moves) {
  while @queue.pop_up_to(@deadline) is some(candidate) {
    // An earlier candidate for the same state may have come since this one was queued.
    if @arrivals.has(candidate) { moves.each_next(candidate, next => @offer(next)) }
  }
}
