// One zone's paces through time. It's read from the forecast only as far as it's needed, since a
// search sees each zone for just a few of its periods.
import ./chart { Heading }
import ./forecast { Minute }
import ./paces { never_minute }
import ./sea { Sea }

// Periods with the same pace, up to the minute before `until`.
pub data Run { pace: u32, until: Minute }

pub type Timeline {
  zone: Int = -1,
  begins: Minute = 0,
  runs: List<Run> = [],
  next_period: Size = 0,
  current: Size = 0,  // the run that was last asked for

  // For each heading, the last stretch of time in which it was found that it can't be sailed.
  stalled_from: [Minute; 8] = [0; 8],
  stalled_until: [Minute; 8] = [0; 8],
}

pub fn Timeline.new() -> Timeline { Timeline {} }

// Gets ready for questions about this minute and later ones.
pub inline fn Timeline.turn_to(edit self, sea: Sea, zone: Size, minute: Minute) {
  if zone == @zone and minute >= @begins and @runs.last() is some(last) and minute < last.until {
    return
  }

  period_minutes = u32(sea.voyage.forecast.period_minutes)
  @zone = zone
  @next_period = minute / period_minutes
  @begins = minute - minute % period_minutes
  @runs.clear()
  @current = 0
  @stalled_until = [0; 8]
  @extend(sea)
}

// The minute has to be in the forecast.
pub inline fn Timeline.run_at(edit self, sea: Sea, minute: Minute) -> Run {
  while @current > 0 and @runs[@current - 1].until > minute { @current -= 1 }
  while @runs[@current].until <= minute {
    @current += 1
    if @current == @runs.size { @extend(sea) }
  }

  @runs[@current]
}

// The first minute from `from` on at which the ship can leave on this heading. If that isn't before
// `limit`, it may return any minute from `limit` on.
pub fn Timeline.next_chance(
  edit self,
  sea: Sea,
  heading: Heading,
  from: Minute,
  limit: Minute,
) -> Minute {
  i = Int(heading)
  if not @stalled_from[i] <= from < @stalled_until[i] {
    @stalled_from[i] = from
    @stalled_until[i] = from
  }

  while @stalled_until[i] < limit {
    run = @run_at(sea, @stalled_until[i])
    if sea.paces.all[run.pace].legs[i] != never_minute { break }
    @stalled_until[i] = run.until
  }

  @stalled_until[i]
}

simd fn Timeline.extend(edit self, sea: Sea) {
  forecast = sea.voyage.forecast
  zones = forecast.zone_count()
  pace = sea.paces.number_at(forecast.winds, @next_period * zones + @zone)
  var period = @next_period + 1
  while period < forecast.periods
      and sea.paces.number_at(forecast.winds, period * zones + @zone) == pace {
    period += 1
  }

  @next_period = period
  @runs.push(Run { pace, until: u32(period * forecast.period_minutes) })
}
