// Hash-distributed A*: starts the threads, and runs each one's loop of work and mail.
import cores
import ./chart { Chart, Side, max_side }
import ./forecast { never_minute }
import ./outlook { Lookahead }
import ./owners { Owners, ThreadCount }
import ./post_office { Capacity, MailLimits, Order, PostOffice, Strip }
import ./retrace
import ./route { Route }
import ./sea { Sea }
import ./searcher { Scratch, Searcher, Traffic }
import ./voyage { Voyage }

// These change how the work is shared out, and never the route.
pub data Tuning {
  threads: ThreadCount,
  tile_cells: Side?,           // if none, a tile is whole blocks, of about `usual_tile_cells`
  mailbox_capacity: Capacity,  // in candidates
  lookahead: Lookahead = Lookahead {},

  // How much a thread does between two visits to the post office. Each job counts as its
  // `searcher.weight_of`, which on 8 headings is 1.
  batch_weight: Int = 8,
} where batch_weight >= 1

// Blocks near another thread's tile often come too early, and are expanded again, so tiles are
// large.
fn usual_tile_cells(chart: Chart) -> Side { max(max(chart.width, chart.height) / 20, 64) }

// `route` is none if the ship can't take its berth before the forecast ends.
pub data Outcome { route: Route?, traffic: List<Traffic> }

locked port Post = PostOffice { exchange, is_called }
locked port Finished = Searchers { hand_in, take_all }

pub fn find_route(voyage: Voyage, tuning: Tuning) -> Outcome {
  claim if result.route is some(found) { found.is_fair(voyage) }

  // The owners are the threads that run, and the blocks are cut to fit a tile that the user chose.
  claim before run_threads(sea, owners, _) {
    owners.threads == tuning.threads
      and if tuning.tile_cells is some(side) {
        owners.tile_cells == side and sea.blocks.tile_cells == side
      }
  }

  sea = Sea(voyage, tuning.tile_cells else max_side)
  tile_cells = tuning.tile_cells else usual_tile_cells(voyage.chart)
  owners = Owners(tile_cells, tuning.threads)
  searchers = run_threads(sea, owners, tuning)
  Outcome {
    route: route_found(sea, owners, searchers),
    traffic: searchers.map(searcher => searcher.traffic),
  }
}

fn run_threads(sea: Sea, owners: Owners, tuning: Tuning) -> List<Searcher> {
  voyage = sea.voyage

  // With a berth that's free only after the forecast, the whole sea would be searched in vain.
  can_start =
    voyage.is_open(voyage.start.x, voyage.start.y, 0) and voyage.berth < voyage.forecast.end()
  starter = owners.of_block(sea.blocks, sea.blocks.around(voyage.start))
  limits = MailLimits(tuning.mailbox_capacity, sea.blocks.longest_side())
  with Post = PostOffice(tuning.threads, limits, voyage.forecast.end()), Finished = Searchers {} {
    cores.each(tuning.threads, index => {
      var searcher = Searcher(u8(index), owners, sea, limits, tuning.lookahead)
      if can_start and index == starter { searcher.set_out(sea) }
      work_until_stopped(edit searcher, sea, tuning.batch_weight)
      Finished.hand_in(searcher)
    })

    Finished.take_all()
  }
}

fn work_until_stopped(edit searcher: Searcher, sea: Sea, batch_weight: Int) {
  // A thread only stops when the post office tells it to.
  claim last visit_post_office returned :stop

  me = searcher.me
  var inbox = List<Strip>(), scratch = Scratch(sea.voyage.ship)
  loop {
    order = visit_post_office(edit searcher, edit inbox)
    if not searcher.outbox.is_empty() { searcher.traffic.full += 1 }
    match order {
      :work(deadline) => {
        searcher.lower_deadline(deadline)
        searcher.receive(sea, inbox)
        inbox.clear()

        // A thread makes no more mail until the last batch's has gone, which bounds its outbox.
        if searcher.outbox.is_empty() { searcher.expand(sea, edit scratch, batch_weight) }
      }
      :wait => {
        searcher.traffic.waits += 1
        was_called = post_office.bell_of(me).wait_until(() => Post.is_called(me))
        if not was_called { panic("nothing cancels a search") }
      }
      :stop => return
    }
  }
}

fn visit_post_office(edit searcher: Searcher, edit inbox: List<Strip>) -> Order {
  // A thread reports under its own name, and on its queue as that is now.
  claim before Post.exchange(me, progress, _, _) {
    me == old searcher.me and progress == (old searcher.queue).progress()
  }

  Post.exchange(searcher.me, searcher.queue.progress(), edit searcher.outbox, edit inbox)
}

fn route_found(sea: Sea, owners: Owners, searchers: [Searcher]) -> Route? {
  claim if result is some(found) { found.is_fair(sea.voyage) }

  arrival = try searchers.map(searcher => searcher.arrival).min()
  if arrival == never_minute { return none }
  legs = retrace.legs_to(sea, arrival, place => {
    searchers[owners.of_block(sea.blocks, place.block)].rims_of(sea, place)
  })

  Route.checked(sea.voyage, legs) else panic("the search found a route that breaks the rules")
}

// Brings the threads' results back to the main one.
type Searchers { all: List<Searcher> = [] }

fn Searchers.hand_in(edit self, take searcher: Searcher) { @all.push(searcher) }

fn Searchers.take_all(edit self) -> List<Searcher> {
  @all.sort_by(searcher => searcher.me)
  replace(edit @all, [])
}
