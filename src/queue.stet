// A thread's priority queue. The candidates for one place wait on its *page*, and leave together as
// a *job*. A candidate's *key* is no later than it could reach the goal.
import ./arrivals { Offset }
import ./blocks { Edge }
import ./forecast { Minute, never_minute }
import ./post_office { Progress, has_work }
import ./sea { Place }
import ./untried { Untried, all_untried }

// The lowest minute and the lowest key of some candidates, and the edges that they are on.
pub data Candidates {
  earliest: Minute = never_minute,
  key: Minute = never_minute,
  edges: [Bool; 4] = [false; 4],
}

// A place's record, with the candidates that have come since it was last expanded.
pub data Page { place: Place, offset: Offset, candidates: Candidates = Candidates {} }

pub type PageNumber = u32

// One expansion of a place, or what's left of one.
pub data Job {
  place: Place,
  offset: Offset,
  candidates: Candidates,
  untried: Untried = all_untried,
  returns: u8 = 0,  // how often it was put off for having too many openings
}

type Source = page(PageNumber) | later_job(u32)
type Entry { rank: Int, source: Source }

// `deadline` is the best arrival so far, or else the forecast's last minute. Candidates with later
// keys are dropped. An entry whose page has changed since is stale, and is skipped.
pub type Queue {
  pub readonly deadline: Int,
  pub readonly pages: List<Page> = [],
  later_jobs: List<Job?> = [],  // those that were put off, until they're taken
  entries: Heap<Entry> = Heap(),
}
  claim @deadline < never_minute and is_heap(@entries.items(), is_before)

  // No candidate that could still matter is left out of the heap.
  claim every index, page in @pages {
    if page.candidates.key <= @deadline {
      u32.of(index) is some(number) and is_entered(@entries.items(), :page(number), page.candidates)
    }
  }

  claim every index, slot in @later_jobs {
    if slot is some(job) and job.candidates.key <= @deadline {
      u32.of(index) is some(number)
        and is_entered(@entries.items(), :later_job(number), job.candidates)
    }
  }

spec fn is_entered(entries: [Entry], source: Source, candidates: Candidates) -> Bool {
  any entry in entries { entry.source == source and entry.rank == rank_of(candidates) }
}

spec fn Queue.has_only_keys_past(self, minute: Int) -> Bool {
  (every page in @pages { page.candidates.key > minute }) and every slot in @later_jobs {
    if slot is some(job) { job.candidates.key > minute }
  }
}

pub fn Queue.new(forecast_end: Minute) -> Queue {
  claim result.deadline == forecast_end - 1 and result.pages.is_empty()
  claim result.later_jobs.is_empty()

  Queue { deadline: Int(forecast_end) - 1 }
}

pub fn Queue.progress(self) -> Progress {
  claim result.deadline == @deadline

  // Whenever the post office would take the thread for idle, no candidate has a key that could
  // match the best arrival.
  claim every best: Int {
    if best <= @deadline and not has_work(result, best) { @has_only_keys_past(best) }
  }

  Progress {
    deadline: @deadline,
    next_key: @entries.peek().map(entry => entry.rank >> minute_bits),
  }
}

pub fn Queue.lower_deadline(edit self, deadline: Int) {
  claim @deadline == min(old @deadline, deadline)
  claim @pages == old @pages and @later_jobs == old @later_jobs

  @deadline = min(@deadline, deadline)
}

pub inline fn Queue.add_page(edit self, place: Place, offset: Offset) -> PageNumber {
  claim @deadline == old @deadline and @later_jobs == old @later_jobs
  claim @pages == old @pages + [Page { place, offset }] and result == old @pages.size

  @pages.push(Page { place, offset })
  u32(@pages.size - 1)
}

// Adds candidates to a page. They are on `edge`, unless they are the start.
pub inline fn Queue.offer(edit self, number: PageNumber, edge: Edge?, earliest: Minute, key: Int) {
  claim @deadline == old @deadline and @later_jobs == old @later_jobs
  claim @pages == (old @pages).with_item_at(number, @pages[number])
  claim @pages[number].candidates.key == min(key, (old @pages)[number].candidates.key)
  claim @pages[number].candidates.earliest
    == min(earliest, (old @pages)[number].candidates.earliest)

  edit waiting = @pages[number].candidates
  before = if waiting.key <= @deadline { rank_of(waiting) } else { -1 }
  if edge is some(side) { waiting.edges[Int(side)] = true }
  waiting.earliest = min(waiting.earliest, earliest)
  waiting.key = u32(min(key, waiting.key))
  if waiting.key <= @deadline and rank_of(waiting) != before {
    @entries.push(Entry { rank: rank_of(waiting), source: :page(number) }, is_before)
  }
}

// Queues what's left of a job. It's kept apart from the place's page, so that new candidates don't
// take it along before its time.
pub fn Queue.put_off(edit self, rest: Job) {
  claim @deadline == old @deadline and @pages == old @pages
  claim @later_jobs
    == if rest.candidates.key <= @deadline {
      old @later_jobs + [some(rest)]
    } else {
      old @later_jobs
    }

  if rest.candidates.key > @deadline { return }
  source: Source = :later_job(u32(@later_jobs.size))
  @entries.push(Entry { rank: rank_of(rest.candidates), source }, is_before)
  @later_jobs.push(rest)
}

// Takes the best job, if any could still matter.
pub inline fn Queue.pop(edit self) -> Job? {
  claim @deadline == old @deadline

  // Candidates only leave the queue by being returned.
  claim match result {
    some(job) => (@later_jobs == old @later_jobs and is_taken_from(job, old @pages, @pages))
      or (@pages == old @pages and is_taken_back(job, old @later_jobs, @later_jobs))
    none =>
      @pages == old @pages and @later_jobs == old @later_jobs and @has_only_keys_past(@deadline)
  }

  while @entries.pop(is_before) is some(entry) {
    match entry.source {
      :page(number) => {
        Page { place, offset, candidates } = @pages[number]
        if candidates.key > @deadline or rank_of(candidates) != entry.rank { continue }
        @pages[number] = Page { place, offset }
        return Job { place, offset, candidates }
      }
      :later_job(number) => {
        if @later_jobs[number] is some(job) and job.candidates.key <= @deadline {
          return @later_jobs[number].take()
        }
      }
    }
  }

  none
}

// The job has all of one page's candidates, and the other pages are as they were.
spec fn is_taken_from(job: Job, before: [Page], after: [Page]) -> Bool {
  Job { place, offset, candidates, .. } = job
  job == Job { place, offset, candidates } and any number in 0..before.size {
    before[number] == Page { place, offset, candidates }
      and after == before.with_item_at(number, Page { place, offset })
  }
}

// It's one of the jobs that were put off, and the others are as they were.
spec fn is_taken_back(job: Job, before: [Job?], after: [Job?]) -> Bool {
  any number in 0..before.size {
    before[number] == job and after == before.with_item_at(number, none)
  }
}

const minute_bits = 20
const key_bits = 6

// Only a key's highest bits count, and then the earlier minute goes first. In the order of exact
// keys, most blocks would come before a neighbor that leads into them, and be expanded again.
inline fn rank_of(candidates: Candidates) -> Int {
  claim never panics

  // The rounding never raises a key.
  claim 0 <= result >> minute_bits <= candidates.key

  dropped = max(candidates.key.bit_width() - key_bits, 0)
  (Int(candidates.key) >> dropped << dropped << minute_bits) + candidates.earliest
}

fn is_before(a: Entry, b: Entry) -> Bool { a.rank < b.rank }
