// A*'s estimate has to allow for the strongest wind in the forecast, even if that only comes long
// after the arrival. A *lull* lasts from minute 0 until the wind anywhere first reaches some column
// of the speed table. A route either ends in the lull, and so keeps to the lull's higher estimate,
// or else ends after it.
import ./chart { Heading }
import ./estimate { Estimate }
import ./forecast { Minute, Winds }
import ./paces { Paces }
import ./route { Leg, arrival_of, is_fair_leg, is_route }
import ./voyage { Voyage }
import ./wind_kinds { WindKinds }

pub data Lull { until: Minute, estimate: Estimate }

// No leg that begins in the lull is quicker than its estimate takes it to be.
pub spec fn Lull.is_for(self, voyage: Voyage) -> Bool {
  forecast = voyage.forecast
  @estimate.goal == voyage.goal and every index, wind in forecast.winds.given() {
    every heading: Heading {
      if index / forecast.zone_count() * forecast.period_minutes < @until
          and wind.knots <= voyage.ship.wind_limit
          and voyage.minutes_in(wind, heading) is some(minutes) {
        minutes >= @estimate.minutes_for(heading)
      }
    }
  }
}

// From the start of any leg, a fair route takes as long as the lull's estimate, or else outlasts
// it.
pub proof fn never_overestimates(voyage: Voyage, lull: Lull, legs: [Leg], i: Int) {
  require lull.is_for(voyage), is_route(voyage, legs), 0 <= i < legs.size
  decreases legs.size - i
  claim legs[i].departure <= arrival_of(legs)
  claim min(legs[i].departure + lull.estimate.minutes_from(legs[i].from), lull.until)
    <= arrival_of(legs)

  is_no_quicker(voyage, lull, legs[i])
  estimate.is_consistent(lull.estimate, legs[i].from, legs[i].heading, legs[i].to)
  if i + 1 < legs.size { never_overestimates(voyage, lull, legs, i + 1) }
}

proof fn is_no_quicker(voyage: Voyage, lull: Lull, leg: Leg) {
  require lull.is_for(voyage), is_fair_leg(voyage, leg)
  claim if leg.departure < lull.until {
    leg.arrival - leg.departure >= lull.estimate.minutes_for(leg.heading)
  }

  forecast = voyage.forecast
  period = leg.departure / forecast.period_minutes
  row = leg.from.y / forecast.zone_cells
  column = leg.from.x / forecast.zone_cells
  prove voyage.is_clear(leg.from, leg.heading, leg.departure)
  prove row < forecast.rows and column < forecast.columns
  prove ((period * forecast.rows + row) * forecast.columns + column) / forecast.zone_count()
    == period
}

// Leaves out those that add nothing to the `overall` estimate, which most often is all of them.
pub fn find(voyage: Voyage, paces: Paces, overall: Estimate) -> List<Lull> {
  proved require paces.are_for(voyage)
  claim every lull in result { lull.is_for(voyage) }

  Voyage { ship, forecast, .. } = voyage
  var found = List<Lull>(), kind: Size = 0, index: Size = 0
  for first_of_column in paces.kinds.by_knots {
    invariant every lull in found { lull.is_for(voyage) }
    invariant is_below(forecast.winds, paces.kinds, kind, 0, index)

    if first_of_column <= kind { continue }
    kind = first_of_column
    lighter = Estimate(voyage.goal, paces.fastest_legs(below: kind)[..ship.headings])
    if lighter == overall { break }
    index = first_reaching(forecast.winds, paces.kinds, kind, index)
    until = u32(index / forecast.zone_count() * forecast.period_minutes)
    if until > overall.minutes_from(voyage.start) {
      lull = Lull { until, estimate: lighter }
      prove every early, _ in forecast.winds.given() {
        early < index or early / forecast.zone_count() * forecast.period_minutes >= until
      }

      prove lull.is_for(voyage)
      found.push(lull)
    }
  }

  found
}

// Each allowed wind from one index up to another is of a lower kind than this.
spec fn is_below(winds: Winds, kinds: WindKinds, kind: Int, from: Int, to: Int) -> Bool {
  every index, wind in winds.given() {
    if from <= index < to { not kind <= kinds.of(wind) < kinds.forbidden() }
  }
}

// The index of the first allowed wind, from `from` on, of this kind or a higher one. If there is
// none, the number of winds.
fn first_reaching(winds: Winds, kinds: WindKinds, kind: Int, from: Size) -> Size {
  proved require if winds is :packed(packed) { kinds == packed.kinds }
  claim is_below(winds, kinds, kind, from, result)

  match winds {
    :packed(packed) => packed.first_reaching(kind, from)
    :listed(listed) => {
      for index in from..listed.size {
        if kind <= kinds.of(listed[index]) < kinds.forbidden() { return index }
      }

      listed.size
    }
  }
}
