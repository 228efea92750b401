// One thread's part of A*: the states that it owns, and its priority queue of candidates for them.
part leaping

import masks
import cpu/simd512
import ./arrivals { Arrivals, Offset }
import ./blocks { Area, Block, Edge, Rim, lanes }
import ./chart { Heading }
import ./crossings { Crossing, Passage, each_opening }
import ./flood { Flood, Line, Task, first_from, never_line, only, record }
import ./forecast { Minute }
import ./leaps { LeapFlood, Rims, each_rim, never_rims }
import ./outlook { Lookahead, Outlook }
import ./owners { Owners, Thread }
import ./paces { never_minute }
import ./page_numbers { PageNumbers }
import ./post_office { MailLimits, Outbox, Strip }
import ./queue { Job, PageNumber, Queue }
import ./sea { Place, Sea }
import ./sweeps { earlier, far_row }
import ./timeline { Timeline }

pub data Traffic {
  expanded: Int = 0,  // cells of the blocks that were flooded
  kept: Int = 0,      // new candidates for the thread's own states
  sent: Int = 0,      // new candidates for other threads
  received: Int = 0,
  full: Int = 0,   // times that a full mailbox held some of its mail back
  waits: Int = 0,  // times that it had to wait for another thread
}

const timeline_count = 64

pub type Searcher {
  pub readonly me: Thread,
  owners: Owners,
  lookahead: Lookahead,
  pub readonly arrival: Minute = never_minute,
  pub readonly queue: Queue,
  numbers: PageNumbers,
  arrivals: Arrivals,
  pub outbox: Outbox,
  pub traffic: Traffic = Traffic {},
}

// What a thread needs only while it searches. Neighboring zones get different timelines.
pub type Scratch { flood: Box<Flood>, leap_flood: Box<LeapFlood>, timelines: List<Timeline> }

pub fn Scratch.new() -> Scratch {
  Scratch {
    flood: Box.of(Flood()),
    leap_flood: Box.of(LeapFlood()),
    timelines: List.filled(timeline_count, Timeline()),
  }
}

pub fn Searcher.new(
  me: Thread,
  owners: Owners,
  sea: Sea,
  limits: MailLimits,
  lookahead: Lookahead,
) -> Searcher {
  end = sea.voyage.forecast.end()
  Searcher {
    me,
    owners,
    lookahead,
    queue: Queue(end),
    numbers: PageNumbers(sea.blocks),
    arrivals: Arrivals(end),
    outbox: Outbox(limits),
  }
}

// Queues the start, which has to be open at minute 0.
pub fn Searcher.set_out(edit self, sea: Sea) {
  place = sea.start_place()
  number = @add_page(sea, place)
  @queue.offer(number, none, 0, sea.estimate.minutes_from(sea.voyage.start))
}

pub fn Searcher.lower_deadline(edit self, deadline: Int) { @queue.lower_deadline(deadline) }

// The earliest minutes that are known on a place's rims.
pub simd fn Searcher.rims_of(self, sea: Sea, place: Place) -> Rims? {
  @rims_at(sea, @queue.pages[try @numbers.get(place)].offset, sea.blocks.area(place.block))
}

inline fn Searcher.rims_at(self, sea: Sea, offset: Offset, area: Area) -> Rims {
  var rims = never_rims
  each_rim(area, sea.voyage.ship.reach(), rim => {
    rims[rim.depth][Int(rim.edge)] = @arrivals.line(offset, area, rim)
  })

  rims
}

// Takes mail for this thread's states. A place that was already expanded is queued again if this
// reaches it earlier, which happens when the better candidate was in the mail.
pub simd fn Searcher.receive(edit self, sea: Sea, strips: [Strip]) {
  simd512.enable()
  for Strip { place, rim, first, minutes } in strips {
    cells = earlier(minutes, far_row)
    @traffic.received += cells.count_ones()
    number = @numbers.get(place)
    known = @known(sea, number, rim)
    improved = cells & masks.bitmask_x64(k => first + minutes[k] < known[k])
    if improved == 0 { continue }
    var line = never_line
    record(minutes, improved, first, edit line)
    @keep(sea, place, number, rim, line, improved)
  }
}

// Takes up to `count` of the best places from the queue, and tries the moves from their states.
pub fn Searcher.expand(edit self, sea: Sea, edit scratch: Scratch, count: Int) {
  var left = count
  while left > 0 and @queue.pop() is some(job) {
    block = job.place.block
    slot = (8 * Int(sea.blocks.rows[block.row].zone) + sea.blocks.columns[block.column].zone)
      % timeline_count
    if sea.voyage.ship.can_leap() {
      @expand_with_leaps(sea, job, edit scratch.leap_flood.value, edit scratch.timelines[slot])
    } else {
      @expand_with_sweeps(sea, job, edit scratch.flood.value, edit scratch.timelines[slot])
    }

    left -= weight_of(sea, block)
  }
}

// With leaps, a wide block takes so long, and makes so many letters, that it counts as several.
// Otherwise the mailboxes fill up between visits to the post office, and hold the threads back.
inline fn weight_of(sea: Sea, block: Block) -> Int {
  if not sea.voyage.ship.can_leap() { return 1 }
  area = sea.blocks.area(block)
  (area.width * area.height).ceil_div(128)
}

simd fn Searcher.expand_with_sweeps(
  edit self,
  sea: Sea,
  job: Job,
  edit flood: Flood,
  edit timeline: Timeline,
) {
  simd512.enable()
  block = job.place.block
  area = sea.blocks.area(block)
  goal = sea.voyage.goal
  var edges = [never_line; 4]
  for i in 0..4 {
    edges[i] = @arrivals.line(job.offset, area, Rim { edge: Edge.all[i] })
  }

  var outlook = Outlook(sea, job, area, @queue.deadline, @lookahead)
  task = @task_for(sea, job, area, outlook)
  improved = if job.untried.needs_flood {
    outlook.take_note(job, flood.run(sea, task, edit timeline, edit edges))
  } else {
    // Only its legs out of the block are left, and those need to know the shore.
    flood.load(sea, task, edit timeline)
    [false; 4]
  }

  @count_expanded(flood.shore.water_cells(area))
  if sea.has_berth(job.place) {
    @reach_goal(flood.minutes[goal.y - area.top][goal.x - area.left])
  }

  for edge in Edge.all {
    i = Int(edge)
    if not (improved[i] or job.candidates.edges[i]) { continue }
    @arrivals.lower(job.offset, area, Rim { edge }, edges[i])

    facing = Rim { edge: edge.opposite() }

    // Moves from the earlier minutes have been tried before.
    fresh = masks.bitmask_x64(k => edges[i][k] >= job.candidates.earliest)
    if fresh & flood.shore.inside[i] & flood.shore.outside[i] != 0 {
      crossing = crossings.across(edge, edges[i], fresh, flood.shore)
      passage = Passage.toward(sea, block, edge.outward)
      @leave_by_edge(
        sea,
        passage,
        facing,
        crossing,
        job.candidates.earliest,
        edit outlook,
        edit timeline,
      )
    }

    if edge.outward.dx != 0 { continue }
    for (heading, minute) in [(edge.lower, edges[i][0]), (edge.higher, edges[i][area.width - 1])] {
      if job.candidates.earliest <= minute < outlook.until
          and flood.shore.can_leave_corner(heading, area) {
        passage = Passage.toward(sea, block, heading)
        lane = if heading.dx > 0 { 0 } else { sea.blocks.area(passage.block).width - 1 }
        @leave_by_corner(sea, passage, facing, lane, heading, minute, edit outlook, edit timeline)
      }
    }
  }

  if outlook.rest_of(sea, job, improved) is some(rest) { @queue.put_off(rest) }
}

inline fn Searcher.task_for(self, sea: Sea, job: Job, area: Area, outlook: Outlook) -> Task {
  end = min(job.place.closes, outlook.horizon)
  Task {
    block: job.place.block,
    from: job.candidates.earliest,
    until: min(end, sea.too_late_in(area, @queue.deadline)),
    has_start: job.candidates.earliest == 0,
    keeps_all: sea.has_berth(job.place),
  }
}

inline fn Searcher.count_expanded(edit self, cells: Int) {
  @traffic.expanded += cells
  @traffic.kept += cells
}

inline fn Searcher.reach_goal(edit self, minute: Minute) {
  @arrival = min(@arrival, minute)
  @lower_deadline(@arrival)
}

// The legs end on this rim of the passage's block.
inline fn Searcher.leave_by_edge<ways>(
  edit self,
  sea: Sea,
  passage: Passage,
  rim: Rim,
  crossing: Crossing<ways>,
  first: Minute,
  edit outlook: Outlook,
  edit timeline: Timeline,
) {
  block = passage.block
  owner = @owners.of_block(sea.blocks, block)
  rest = each_opening(sea, passage, first, outlook, opening => {
    place = Place { block, closes: opening.closes }
    number = if owner == @me { @numbers.get(place) } else { none }
    var minutes = @known(sea, number, rim)
    (improved, untried) = crossing.sail(sea, opening, edit timeline, edit minutes)
    if improved != 0 {
      @deliver(sea, owner, place, number, rim, only(minutes, improved), improved)
    }

    untried
  })

  outlook.untried.add(rest)
}

inline fn Searcher.leave_by_corner(
  edit self,
  sea: Sea,
  passage: Passage,
  rim: Rim,
  lane: Size,
  heading: Heading,
  minute: Minute,
  edit outlook: Outlook,
  edit timeline: Timeline,
) {
  block = passage.block
  area = sea.blocks.area(block)
  owner = @owners.of_block(sea.blocks, block)
  rest = each_opening(sea, passage, minute, outlook, opening => {
    place = Place { block, closes: opening.closes }
    number = if owner == @me { @numbers.get(place) } else { none }
    known = number.map(found => @arrivals.minute(@queue.pages[found].offset, area, rim, lane))
      else never_minute
    (arrival, untried) = crossings.sail_from_corner(sea, heading, opening, edit timeline, known)
    if arrival < known {
      cells = u64(1) << lane
      @deliver(sea, owner, place, number, rim, only([arrival; lanes], cells), cells)
    }

    untried
  })

  outlook.untried.add(rest)
}

// `line` has a candidate for each of the bits in `cells`.
inline fn Searcher.deliver(
  edit self,
  sea: Sea,
  owner: Thread,
  place: Place,
  number: PageNumber?,
  rim: Rim,
  line: Line,
  cells: u64,
) {
  if owner == @me {
    @traffic.kept += cells.count_ones()
    return @keep(sea, place, number, rim, line, cells)
  }

  @traffic.sent += cells.count_ones()
  @outbox.write(owner, place, rim, line, cells)
}

// Records candidates that are all earlier than what was known.
inline fn Searcher.keep(
  edit self,
  sea: Sea,
  place: Place,
  known_number: PageNumber?,
  rim: Rim,
  line: Line,
  cells: u64,
) {
  area = sea.blocks.area(place.block)
  number = known_number else @add_page(sea, place)
  @arrivals.lower(@queue.pages[number].offset, area, rim, line)
  (earliest, key) = sea.rate(area.within(rim), rim.edge, line, cells)
  @queue.offer(number, rim.edge, earliest, key)
}

inline fn Searcher.known(self, sea: Sea, number: PageNumber?, rim: Rim) -> Line {
  page = @queue.pages[number else return never_line]
  @arrivals.line(page.offset, sea.blocks.area(page.place.block), rim)
}

fn Searcher.add_page(edit self, sea: Sea, place: Place) -> PageNumber {
  // A thread only keeps the states that it owns, so mail that went astray can't pass unnoticed.
  require @owners.of_block(sea.blocks, place.block) == @me

  offset = @arrivals.add_place(sea.blocks.area(place.block), sea.voyage.ship.reach())
  number = @queue.add_page(place, offset)
  @numbers.add(place, number)
  number
}
