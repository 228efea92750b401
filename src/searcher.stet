// One thread's part of A*: the states that it owns, and its priority queue of candidates for them.
part leaving

import masks
import cpu/simd512
import ./any_flood { AnyFlood }
import ./arrivals { Arrivals, Known, Offset }
import ./blocks { Area, Block, Edge, Rim, each_rim }
import ./chart { Heading }
import ./crossings { Corner, Exit, Passage, Sailed, each_opening }
import ./flood { Flood, Flooded, Task }
import ./forecast { Minute, never_minute }
import ./leaps { LeapFlood }
import ./lines { Line, Rims, never_line, never_rims, only, record }
import ./outlook { Lookahead, Outlook }
import ./owners { Owners, Thread }
import ./page_numbers { PageNumbers }
import ./post_office { MailLimits, Outbox, Strip }
import ./queue { Job, PageNumber, Queue }
import ./sea { Place, Sea }
import ./ship { Ship }
import ./sweeps { earlier, far_row }
import ./timeline { Timeline }

pub data Traffic {
  expanded: Int = 0,  // cells of the blocks that were flooded
  kept: Int = 0,      // new candidates for the thread's own states
  sent: Int = 0,      // new candidates for other threads
  received: Int = 0,
  full: Int = 0,   // times that a full mailbox held some of its mail back
  waits: Int = 0,  // times that it had to wait for another thread
}

pub type Searcher {
  pub readonly me: Thread,
  owners: Owners,
  lookahead: Lookahead,
  pub readonly arrival: Minute = never_minute,
  pub readonly queue: Queue,
  numbers: PageNumbers,
  arrivals: Arrivals,
  pub outbox: Outbox,
  pub traffic: Traffic = Traffic {},
}

// The zones in any square of this side get different timelines.
const timeline_side = 8
const timeline_count = timeline_side * timeline_side

// What a thread needs only while it searches. Clearing `rims` for each job would slow down tiny
// blocks.
pub type Scratch { flood: AnyFlood, rims: Box<Rims>, timelines: List<Timeline> }

pub fn Scratch.new(ship: Ship) -> Scratch {
  Scratch {
    flood: AnyFlood(ship),
    rims: Box.of(never_rims),
    timelines: List.filled(timeline_count, Timeline()),
  }
}

inline fn timeline_slot(sea: Sea, block: Block) -> Int {
  row = Int(sea.blocks.rows[block.row].zone)
  (timeline_side * row + sea.blocks.columns[block.column].zone) % timeline_count
}

pub fn Searcher.new(
  me: Thread,
  owners: Owners,
  sea: Sea,
  limits: MailLimits,
  lookahead: Lookahead,
) -> Searcher {
  end = sea.voyage.forecast.end()
  Searcher {
    me,
    owners,
    lookahead,
    queue: Queue(end),
    numbers: PageNumbers(sea.blocks),
    arrivals: Arrivals(end),
    outbox: Outbox(limits),
  }
}

// Queues the start, which has to be open at minute 0.
pub fn Searcher.set_out(edit self, sea: Sea) {
  place = sea.start_place()
  number = @add_page(sea, place)
  @queue.offer(number, none, 0, sea.estimate.minutes_from(sea.voyage.start))
}

pub fn Searcher.lower_deadline(edit self, deadline: Int) { @queue.lower_deadline(deadline) }

// The earliest minutes that are known on a place's rims.
pub simd fn Searcher.rims_of(self, sea: Sea, place: Place) -> Rims? {
  page = @queue.pages[try @numbers.get(place)]
  var rims = never_rims
  @read_rims(sea, page.offset, sea.blocks.area(place.block), edit rims)
  rims
}

// It leaves alone the rims that this block doesn't have.
inline fn Searcher.read_rims(self, sea: Sea, offset: Offset, area: Area, edit rims: Rims) {
  each_rim(area, sea.voyage.ship.reach(), rim => {
    rims[rim.depth][Int(rim.edge)] = @arrivals.line(offset, area, rim)
  })
}

// Takes mail for this thread's states. A place that was already expanded is queued again if this
// reaches it earlier, which happens when the better candidate was in the mail.
pub simd fn Searcher.receive(edit self, sea: Sea, strips: [Strip]) {
  simd512.enable()
  for Strip { place, rim, first, minutes } in strips {
    cells = earlier(minutes, far_row)
    @traffic.received += cells.count_ones()
    number = @numbers.get(place)
    known = @known(number, sea.blocks.area(place.block), rim).line()
    improved = cells & masks.bitmask_x64(k => first + minutes[k] < known[k])
    if improved == 0 { continue }
    var line = never_line
    record(minutes, improved, first, edit line)
    @keep(sea, place, number, rim, line, improved)
  }
}

// Does the best jobs in the queue, until their weights add up to `weight` or there are no more.
pub fn Searcher.expand(edit self, sea: Sea, edit scratch: Scratch, weight: Int) {
  var left = weight
  while left > 0 and @queue.pop() is some(job) {
    @do_job(sea, job, edit scratch)
    left -= weight_of(sea, job.place.block)
  }
}

const cells_per_weight = 128

// With leaps, a wide block takes so long, and makes so many letters, that it counts as several.
// Otherwise the mailboxes fill up between visits to the post office, and hold the threads back.
inline fn weight_of(sea: Sea, block: Block) -> Int {
  if not sea.voyage.ship.can_leap() { return 1 }
  area = sea.blocks.area(block)
  (area.width * area.height).ceil_div(cells_per_weight)
}

// Tries the moves inside a block and then the legs out of it, and puts off those that aren't due.
simd fn Searcher.do_job(edit self, sea: Sea, job: Job, edit scratch: Scratch) {
  simd512.enable()
  edit flood = scratch.flood
  edit rims = scratch.rims.value
  edit timeline = scratch.timelines[timeline_slot(sea, job.place.block)]
  area = sea.blocks.area(job.place.block)
  var outlook = Outlook(sea, job, area, @queue.deadline, @lookahead)
  @read_rims(sea, job.offset, area, edit rims)
  improved = @flood_block(sea, job, edit flood, edit outlook, edit timeline, edit rims)
  @count_expanded(flood.water_cells())
  if sea.has_berth(job.place) { @reach_goal(flood.minute_at(sea.voyage.goal)) }

  var edges = job.candidates.edges
  for edge in Edge.all {
    i = Int(edge)
    edges[i] |= improved[i]
    if not edges[i] { continue }
    match flood {
      :sweeps(swept) => @step_out(sea, swept.value, edge, rims[0][i], edit outlook, edit timeline)
      :leaps(leapt) => @leap_out(sea, leapt.value, edge, edit outlook, edit timeline)
    }
  }

  if outlook.rest_of(sea, job, edges) is some(rest) { @queue.put_off(rest) }
}

// Lowers the job's rims, here and in `arrivals`. Returns for each edge whether any minute fell.
inline fn Searcher.flood_block(
  edit self,
  sea: Sea,
  job: Job,
  edit flood: AnyFlood,
  edit outlook: Outlook,
  edit timeline: Timeline,
  edit rims: Rims,
) -> [Bool; 4] {
  Place { block, closes } = job.place
  area = sea.blocks.area(block)
  task = Task {
    block,
    from: outlook.earliest,
    until: min(min(closes, outlook.horizon), sea.too_late_in(area, @queue.deadline)),
    has_start: outlook.earliest == 0,
    keeps_all: sea.has_berth(job.place),
  }

  // If only the legs out are left, they still need the flood's view of the block and the land.
  if not job.untried.needs_flood {
    flood.load(sea, task, edit timeline, rims)
    return [false; 4]
  }

  Flooded { improved, untried } = flood.run(sea, task, edit timeline, edit rims)
  each_rim(area, sea.voyage.ship.reach(), rim => {
    i = Int(rim.edge)
    if improved[i] { @arrivals.lower(job.offset, area, rim, rims[rim.depth][i]) }
  })

  // A later job can only go on with it if the spell lasts past the horizon.
  if outlook.horizon < closes { outlook.untried.add(untried) }
  improved
}

inline fn Searcher.count_expanded(edit self, cells: Int) {
  @traffic.expanded += cells
  @traffic.kept += cells
}

inline fn Searcher.reach_goal(edit self, minute: Minute) {
  @arrival = min(@arrival, minute)
  @lower_deadline(@arrival)
}

// Records candidates that are all earlier than what was known.
inline fn Searcher.keep(
  edit self,
  sea: Sea,
  place: Place,
  known_number: PageNumber?,
  rim: Rim,
  line: Line,
  cells: u64,
) {
  area = sea.blocks.area(place.block)
  number = known_number else @add_page(sea, place)
  @arrivals.lower(@queue.pages[number].offset, area, rim, line)
  (earliest, key) = sea.rate(area.within(rim), rim.edge, line, cells)
  @queue.offer(number, rim.edge, earliest, key)
}

inline fn Searcher.known(self, number: PageNumber?, area: Area, rim: Rim) -> Known {
  Known { arrivals: @arrivals, offset: number.map(found => @queue.pages[found].offset), area, rim }
}

fn Searcher.add_page(edit self, sea: Sea, place: Place) -> PageNumber {
  // A thread only keeps the states that it owns, so mail that went astray can't pass unnoticed.
  require @owners.of_block(sea.blocks, place.block) == @me

  offset = @arrivals.add_place(sea.blocks.area(place.block), sea.voyage.ship.reach())
  number = @queue.add_page(place, offset)
  @numbers.add(place, number)
  number
}
