// One thread's part of A*: the states that it owns, and its priority queue of candidates for them.
import ./arrivals { Arrivals }
import ./bucket_queue { BucketQueue }
import ./chart { Heading }
import ./estimate { Estimate }
import ./moves { ByHeading, Candidate, Moves, unreached }
import ./owners { Owners, Thread }
import ./post_office { Letter, Progress }
import ./voyage { Voyage }

pub data Traffic {
  expanded: Int = 0,  // candidates whose moves were tried
  kept: Int = 0,      // new candidates for the thread's own states
  sent: Int = 0,      // new candidates for other threads
  received: Int = 0,
  full: Int = 0,   // times that a full mailbox held some of its mail back
  waits: Int = 0,  // times that it had to wait for another thread
}

// A candidate's *key* is the earliest that it could reach the goal. `deadline` is the best arrival
// so far, or else the forecast's last minute, and candidates with later keys are dropped.
pub type Searcher {
  pub readonly me: Thread,
  estimate: Estimate,
  deadline: Int,
  queue: BucketQueue<Candidate>,
  pub readonly arrivals: Arrivals,
  pub outbox: List<Letter> = [],
  pub traffic: Traffic = Traffic {},
}

pub fn Searcher.new(me: Thread, voyage: Voyage, estimate: Estimate) -> Searcher {
  Searcher {
    me,
    estimate,
    deadline: Int(voyage.forecast.end()) - 1,
    queue: BucketQueue<Candidate>.new(),
    arrivals: Arrivals(voyage.chart.width, voyage.chart.height),
  }
}

pub fn Searcher.progress(self) -> Progress {
  Progress { deadline: @deadline, next_key: @queue.lowest_key().map(key => Int(key)) }
}

pub fn Searcher.lower_deadline(edit self, deadline: Int) { @deadline = min(@deadline, deadline) }

// Takes a candidate for one of this thread's states. A state that was already expanded is queued
// again if this reaches it earlier, which happens when the better candidate was in the mail.
pub inline fn Searcher.offer(edit self, candidate: Candidate) {
  if @arrivals.improve(candidate) { @enqueue(candidate) }
}

inline fn Searcher.enqueue(edit self, candidate: Candidate) {
  key = @key_of(candidate)
  if key > @deadline { return }
  if candidate.cell == @estimate.goal { @deadline = key }
  @queue.push(u32(key), candidate)
}

// Takes up to `count` of the best candidates from the queue, and tries their moves.
pub simd fn Searcher.expand(edit self, moves: Moves, owners: Owners, count: Int) {
  for _ in 0..count {
    candidate = @queue.pop_up_to(@deadline) else return

    // An earlier candidate for the same state may have come since this one was queued.
    if not @arrivals.has(candidate) { continue }
    @traffic.expanded += 1
    is_inside = arrivals.is_inside_block(candidate.cell) and owners.is_inside_tile(candidate.cell)
    if is_inside and moves.next_in_zone(candidate) is some(minutes) {
      @offer_around(candidate, minutes)
    } else {
      @expand_on_edge(moves, owners, candidate)
    }
  }
}

// Most cells have their neighbors in the same zone, tile and block, and so take this path.
inline fn Searcher.offer_around(edit self, from: Candidate, minutes: ByHeading) {
  @traffic.kept += minutes.count(minute => minute != unreached)
  var improved = @arrivals.improve_around(from, minutes)
  while improved != 0 {
    i = improved.trailing_zeros()
    improved &= improved - 1
    @enqueue(Candidate {
      cell: from.cell.neighbor(Heading.all[i]),
      spell: from.spell,
      minute: minutes[i],
    })
  }
}

fn Searcher.expand_on_edge(edit self, moves: Moves, owners: Owners, from: Candidate) {
  moves.each_next(from, next => @deliver(next, owners.of_cell(next.cell)))
}

inline fn Searcher.deliver(edit self, candidate: Candidate, to: Thread) {
  if to == @me {
    @traffic.kept += 1
    @offer(candidate)
  } else if @key_of(candidate) <= @deadline {
    @traffic.sent += 1
    @outbox.push(Letter { to, candidate })
  }
}

inline fn Searcher.key_of(self, candidate: Candidate) -> Int {
  Int(candidate.minute) + @estimate.minutes_from(candidate.cell)
}
