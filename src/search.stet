// Hash-distributed A*: starts the threads, and runs each one's loop of work and mail.
import cores
import ./chart { Cell, Side }
import ./estimate { Estimate }
import ./moves { Candidate, Moves }
import ./owners { Owners, ThreadCount }
import ./post_office { Capacity, PostOffice }
import ./retrace
import ./route { Route }
import ./searcher { Searcher, Traffic }
import ./voyage { Voyage }

// These change how the work is shared out, and never the route.
pub data Tuning {
  threads: ThreadCount,
  tile_cells: Side,
  mailbox_capacity: Capacity,
  batch_size: Int = 256,  // candidates that a thread takes between two visits to the post office
} where batch_size >= 1

// `route` is none if the ship can't reach the goal before the forecast ends.
pub data Outcome { route: Route?, traffic: List<Traffic> }

locked port Post = PostOffice { exchange, is_called }
locked port Finished = Searchers { hand_in, take_all }

pub fn find_route(voyage: Voyage, tuning: Tuning) -> Outcome {
  moves = Moves(voyage)
  owners = Owners(voyage.chart.width, voyage.chart.height, tuning.tile_cells, tuning.threads)
  searchers = run_threads(voyage, moves, owners, tuning)
  route = route_found(voyage, moves, cell => searchers[owners.of_cell(cell)].arrivals.in_cell(cell))
  Outcome { route, traffic: searchers.map(searcher => searcher.traffic) }
}

fn run_threads(voyage: Voyage, moves: Moves, owners: Owners, tuning: Tuning) -> List<Searcher> {
  estimate = Estimate(voyage.goal, moves.fastest_leg(false), moves.fastest_leg(true))
  can_start = voyage.is_open(voyage.start.x, voyage.start.y, 0)
  with Post = PostOffice(tuning.threads, tuning.mailbox_capacity, voyage.forecast.end()),
      Finished = Searchers {} {
    cores.each(tuning.threads, index => {
      var searcher = Searcher(u8(index), voyage, estimate)
      if can_start and owners.of_cell(voyage.start) == index {
        searcher.offer(Candidate { cell: voyage.start, spell: 0, minute: 0 })
      }

      work_until_stopped(edit searcher, moves, owners, tuning.batch_size)
      Finished.hand_in(searcher)
    })

    Finished.take_all()
  }
}

fn work_until_stopped(edit searcher: Searcher, moves: Moves, owners: Owners, batch_size: Int) {
  me = searcher.me
  var inbox = List<Candidate>()
  loop {
    order = Post.exchange(me, searcher.progress(), edit searcher.outbox, edit inbox)
    if not searcher.outbox.is_empty() { searcher.traffic.full += 1 }
    match order {
      :work(deadline) => {
        searcher.lower_deadline(deadline)
        searcher.traffic.received += inbox.size
        for candidate in inbox { searcher.offer(candidate) }
        inbox.clear()

        // A thread makes no more mail until the last batch's has gone, which bounds its outbox.
        if searcher.outbox.is_empty() { searcher.expand(moves, owners, batch_size) }
      }
      :wait => {
        searcher.traffic.waits += 1
        was_called = post_office.bell_of(me).wait_until(() => Post.is_called(me))
        if not was_called { panic("nothing cancels a search") }
      }
      :stop => return
    }
  }
}

fn route_found(voyage: Voyage, moves: Moves, reached: fn(Cell) -> List<Candidate>) -> Route? {
  last = try reached(voyage.goal).first()
  legs = retrace.legs_to(voyage, moves, last, reached)
  Route.checked(voyage, legs) else panic("the search found a route that breaks the rules")
}

// Brings the threads' results back to the main one.
type Searchers { all: List<Searcher> = [] }

fn Searchers.hand_in(edit self, take searcher: Searcher) { @all.push(searcher) }

fn Searchers.take_all(edit self) -> List<Searcher> {
  @all.sort_by(searcher => searcher.me)
  replace(edit @all, [])
}
