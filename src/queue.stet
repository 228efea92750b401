// A thread's priority queue. The candidates for one block in one spell share a *page*, and are
// expanded together. A candidate's *key* is no later than it could reach the goal.
import ./blocks { Edge }
import ./forecast { Minute }
import ./paces { never_minute }
import ./post_office { Progress, has_work }
import ./sea { Place }
import ./untried { Untried, all_untried }

// The fields after `at` are about the candidates that have come since it was last expanded, or else
// about those whose later moves were put off.
pub data Page {
  place: Place,
  at: Size,  // in the thread's `Arrivals`
  earliest: Minute = never_minute,
  key: Minute = never_minute,
  edges: [Bool; 4] = [false; 4],
  untried: Untried = all_untried,
  returns: u8 = 0,  // how often it was put off for having too many openings
}

type Entry { rank: Int, page: u32 }

// `deadline` is the best arrival so far, or else the forecast's last minute. Candidates with later
// keys are dropped. An entry whose page has changed since is stale, and is skipped.
pub type Queue {
  pub readonly deadline: Int,
  pub readonly pages: List<Page> = [],
  entries: Heap<Entry> = Heap(),
}
  claim @deadline < never_minute and is_heap(@entries.items(), is_before)

  // No candidate that could still matter is left out of the heap.
  claim every number, page in @pages {
    page.key > @deadline or is_entered(@entries.items(), number, page)
  }

spec fn is_entered(entries: [Entry], number: Int, page: Page) -> Bool {
  any entry in entries { entry.page == number and entry.rank == rank_of(page) }
}

pub fn Queue.new(forecast_end: Minute) -> Queue {
  claim result.deadline == forecast_end - 1 and result.pages.is_empty()

  Queue { deadline: Int(forecast_end) - 1 }
}

pub fn Queue.progress(self) -> Progress {
  claim result.deadline == @deadline

  // Whenever the post office would take the thread for idle, no candidate has a key that could
  // match the best arrival.
  claim every best: Int {
    if best <= @deadline and not has_work(result, best) {
      every page in @pages { page.key > best }
    }
  }

  Progress {
    deadline: @deadline,
    next_key: @entries.peek().map(entry => entry.rank >> minute_bits),
  }
}

pub fn Queue.lower_deadline(edit self, deadline: Int) {
  claim @deadline == min(old @deadline, deadline) and @pages == old @pages

  @deadline = min(@deadline, deadline)
}

// Returns the new page's number.
pub inline fn Queue.add_page(edit self, place: Place, at: Size) -> u32 {
  claim @deadline == old @deadline and result == old @pages.size
  claim @pages == old @pages + [Page { place, at }]

  @pages.push(Page { place, at })
  u32(@pages.size - 1)
}

// Adds candidates to a page. They are on `edge`, unless they are the start.
pub inline fn Queue.offer(edit self, number: u32, edge: Edge?, earliest: Minute, key: Int) {
  claim @deadline == old @deadline and @pages == (old @pages).with_item_at(number, @pages[number])
  claim @pages[number].key == min(key, (old @pages)[number].key)
  claim @pages[number].earliest == min(earliest, (old @pages)[number].earliest)

  edit page = @pages[number]
  before = if page.key <= @deadline { rank_of(page) } else { -1 }
  if edge is some(side) { page.edges[Int(side)] = true }
  page.earliest = min(page.earliest, earliest)
  page.key = u32(min(key, page.key))
  if page.key <= @deadline and rank_of(page) != before {
    @entries.push(Entry { rank: rank_of(page), page: number }, is_before)
  }
}

// Queues what's left of a page's expansion. It gets a page of its own, so that the place's new
// candidates don't take it along before its time.
pub fn Queue.put_off(edit self, rest: Page) {
  claim @deadline == old @deadline
  claim @pages == if rest.key <= @deadline { old @pages + [rest] } else { old @pages }

  if rest.key > @deadline { return }
  @entries.push(Entry { rank: rank_of(rest), page: u32(@pages.size) }, is_before)
  @pages.push(rest)
}

// Takes the best page's candidates, if any could still matter.
pub inline fn Queue.pop(edit self) -> Page? {
  claim @deadline == old @deadline

  // Candidates only leave the queue by being returned.
  claim match result {
    some(page) => any number in 0..@pages.size {
      page == (old @pages)[number]
        and @pages == (old @pages).with_item_at(number, Page { place: page.place, at: page.at })
    }
    none => @pages == old @pages and every page in @pages { page.key > @deadline }
  }

  while @entries.pop(is_before) is some(entry) {
    page = @pages[entry.page]
    if page.key > @deadline or rank_of(page) != entry.rank { continue }
    @pages[entry.page] = Page { place: page.place, at: page.at }
    return page
  }

  none
}

const minute_bits = 20
const key_bits = 6

// Only a key's highest bits count, and then the earlier minute goes first. In the order of exact
// keys, most blocks would come before a neighbor that leads into them, and be expanded again.
inline fn rank_of(page: Page) -> Int {
  claim never panics

  // The rounding never raises a key.
  claim 0 <= result >> minute_bits <= page.key

  dropped = max(page.key.bit_width() - key_bits, 0)
  (Int(page.key) >> dropped << dropped << minute_bits) + page.earliest
}

fn is_before(a: Entry, b: Entry) -> Bool { a.rank < b.rank }
