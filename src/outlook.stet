// How far ahead in time a thread looks when it does a job.
//
// Until the goal is reached, the search can't know how much of the forecast matters. So it only
// tries the moves that begin before a *horizon*. If there are more, the job goes back into the
// queue with the key that the first of them would have, and is dropped if the ship arrives sooner.
import ./blocks { Area }
import ./forecast { Count, Minute, never_minute }
import ./queue { Candidates, Job }
import ./sea { Sea }
import ./untried { Untried, nothing_untried }

// Any values give the same route. With these, most searches put off nothing that they need later.
pub data Lookahead {
  periods: Count = 1024,  // the least that the horizon is ahead
  openings: Count = 16,   // the fewest into one block that are tried before they're due
}

pub data Outlook {
  earliest: Minute = 0,  // the moves from cells that were reached earlier have been tried
  resumes: Minute = 0,   // the legs out of the block that begin earlier have been tried
  due: Minute,           // the search has got as far as the moves that begin now
  spare_openings: Int,   // how many openings into one block are tried after that
  horizon: Minute,
  until: Minute,                       // a leg out of the block has to end before this
  untried: Untried = nothing_untried,  // what has been put off so far
}

// The horizon is as far ahead as the job's key is from minute 0. So it's never much further from
// the arrival than the voyage is long, and a job that comes back has twice the key.
// One that ran out of openings first comes back with twice as many.
pub inline fn Outlook.new(
  sea: Sea,
  job: Job,
  area: Area,
  deadline: Int,
  lookahead: Lookahead,
) -> Outlook {
  due = job.candidates.key - sea.estimate.lowest_in(area)
  ahead = max(job.candidates.key, lookahead.periods * sea.voyage.forecast.period_minutes)
  Outlook {
    earliest: job.candidates.earliest,

    // A flood keeps nothing but its rims. So one that was put off starts over, legs out and all.
    resumes: if job.untried.needs_flood { 0 } else { job.untried.from },
    due: u32(due),
    spare_openings: lookahead.openings << job.returns,
    horizon: u32(min(due + ahead, never_minute)),
    until: u32(min(job.place.closes, sea.too_late_beside(area, deadline))),
  }
}

// Whether the legs out of the block are worth trying from a cell that's reached at this minute.
pub inline fn Outlook.covers(self, minute: Minute) -> Bool { @earliest <= minute < @until }

// What's left of a job once it has been done. Its legs out begin on these `edges`.
pub inline fn Outlook.rest_of(self, sea: Sea, job: Job, edges: [Bool; 4]) -> Job? {
  if @untried == nothing_untried { return none }
  key = @untried.from + sea.estimate.lowest_in(sea.blocks.area(job.place.block))
  Job {
    ..job,
    candidates: Candidates { earliest: @earliest, key: u32(min(key, never_minute)), edges },
    untried: @untried,
    returns: job.returns + u8(Int(@untried.from < @horizon)),
  }
}
