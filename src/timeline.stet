// One zone's paces through time. It's read from the forecast only as far as it's needed, since a
// search sees each zone for just a few of its periods.
import ./chart { Heading }
import ./forecast { Minute, never_minute }
import ./packed_winds { winds_at_once }
import ./sea { Sea }

// Periods with the same pace, up to the minute before `until`. The next run may have that pace too.
pub data Run { pace: u32, until: Minute }

const no_pace = u32.max_value()

const min_periods_ahead = 64

pub type Timeline {
  zone: Int = -1,
  begins: Minute = 0,
  runs: List<Run> = [],
  next_period: Size = 0,
  open_pace: u32 = 0,  // of the periods that have been read since the last run

  current: Size = 0,  // the run that was last asked for

  // For each heading, the last stretch of time in which it was found that it can't be sailed.
  stalled_from: [Minute; 32] = [0; 32],
  stalled_until: [Minute; 32] = [0; 32],
}

pub fn Timeline.new() -> Timeline { Timeline {} }

// Gets ready for questions about this minute and later ones.
pub inline fn Timeline.turn_to(edit self, sea: Sea, zone: Size, minute: Minute) {
  if zone == @zone and minute >= @begins { return }

  // Going back in the same zone reads its periods again. Doubling their number keeps that rare.
  period_minutes = u32(sea.voyage.forecast.period_minutes)
  already_read = if zone == @zone { @periods_read(sea) } else { 0 }
  @zone = zone
  @next_period = max(Int(minute / period_minutes) - already_read, 0)
  @open_pace = no_pace
  @begins = u32(@next_period * period_minutes)
  @runs.clear()
  @current = 0
  @stalled_until = [0; 32]
  @extend(sea)
}

// The minute has to be in the forecast.
pub inline fn Timeline.run_at(edit self, sea: Sea, minute: Minute) -> Run {
  if @runs[@current].until <= minute or (@current > 0 and @runs[@current - 1].until > minute) {
    @seek(sea, minute)
  }

  @runs[@current]
}

// Most often the next run is wanted.
fn Timeline.seek(edit self, sea: Sea, minute: Minute) {
  while @runs[@runs.size - 1].until <= minute { @extend(sea) }
  is_next = @runs[@current].until <= minute and @runs[@current + 1].until > minute
  @current = if is_next { @current + 1 } else { @runs.partition_point(run => run.until <= minute) }
}

// The first minute from `from` on at which the ship can leave on this heading. If that isn't before
// `limit`, it may return any minute from `limit` on.
pub fn Timeline.next_chance(
  edit self,
  sea: Sea,
  heading: Heading,
  from: Minute,
  limit: Minute,
) -> Minute {
  i = Int(heading)
  if not @stalled_from[i] <= from < @stalled_until[i] {
    @stalled_from[i] = from
    @stalled_until[i] = from
  }

  while @stalled_until[i] < limit {
    run = @run_at(sea, @stalled_until[i])
    if sea.paces.all[run.pace].legs[i] != never_minute { break }
    @stalled_until[i] = run.until
  }

  @stalled_until[i]
}

// Adds at least one run. In a steady wind, it stops once the periods that it has read have doubled.
// Each period's wind is likely to miss the cache, so several are asked for at once.
simd fn Timeline.extend(edit self, sea: Sea) {
  forecast = sea.voyage.forecast
  zones = forecast.zone_count()
  runs_before = @runs.size
  end = min(@next_period + max(@periods_read(sea), min_periods_ahead), forecast.periods)
  while @runs.size == runs_before and @next_period < end {
    count = min(winds_at_once, end - @next_period)
    paces = sea.paces.numbers_at(sea.voyage, @next_period * zones + @zone, zones, count)
    if @open_pace == no_pace { @open_pace = paces[0] }
    for i in 0..count {
      if paces[i] == @open_pace { continue }
      @runs.push(Run { pace: @open_pace, until: u32((@next_period + i) * forecast.period_minutes) })
      @open_pace = paces[i]
    }

    @next_period += count
  }

  if @runs.size == runs_before {
    @runs.push(Run { pace: @open_pace, until: u32(end * forecast.period_minutes) })
    @open_pace = no_pace
  }
}

inline fn Timeline.periods_read(self, sea: Sea) -> Int {
  @next_period - @begins / u32(sea.voyage.forecast.period_minutes)
}
