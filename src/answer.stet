// What the route command has to say about a voyage, and what that means.
import ./audit
import ./forecast { Minute }
import ./route { Leg, Route, arrival_of, is_route, reaches_goal }
import ./search { Outcome, Tuning }
import ./searcher { Traffic }
import ./voyage { Voyage }

// With `no_berth`, the ship can be at its goal at the minute `reached`, but not from `berth` on.
pub type Answer = found(Route) | no_berth(berth: Minute, reached: Minute) | no_route

// The ship can do what the answer says that it can.
pub spec fn Answer.is_fair(self, voyage: Voyage) -> Bool {
  match self {
    :found(best) => best.is_fair(voyage)
    :no_berth(berth, reached) => berth == voyage.berth
      and any legs: List<Leg> { reaches_goal(voyage, legs) and arrival_of(legs) == reached }
    :no_route => true
  }
}

// It can do no better.
pub spec fn Answer.is_best(self, voyage: Voyage) -> Bool {
  match self {
    :found(best) => audit.is_best(voyage, best)
    :no_berth(_, reached) => every legs: List<Leg> {
      not is_route(voyage, legs) and if reaches_goal(voyage, legs) { arrival_of(legs) >= reached }
    }
    :no_route => every legs: List<Leg> { not reaches_goal(voyage, legs) }
  }
}

// The traffic is that of the search for the voyage as it was given, with its berth.
pub fn find(take voyage: Voyage, tuning: Tuning, verifies: Bool) -> (Answer, List<Traffic>) {
  claim result.0.is_fair(old voyage) and (not verifies or result.0.is_best(old voyage))

  // It doesn't hold back a route that a search found.
  claim last best_route returned outcome and (result.0 is :no_route) == (outcome.route is none)

  Outcome { route: best, traffic } = take best_route(voyage, tuning, verifies)
  if take best is some(found) { return (:found(found), traffic) }

  // If a ship could wait at the goal from minute 0 on, the berth wasn't what stopped it.
  if voyage.can_await_berth(0) { return (:no_route, traffic) }

  berth = voyage.berth
  berthless = Voyage { ..voyage, berth: 0 }
  usual = best_route(berthless, tuning, verifies).route
  prove every legs: List<Leg> { reaches_goal(old voyage, legs) == is_route(berthless, legs) } by {
    route.reaches_whatever_the_berth(old voyage, berthless, legs)
  }

  (if usual is some(early) { :no_berth(berth, early.reached()) } else { :no_route }, traffic)
}

fn best_route(voyage: Voyage, tuning: Tuning, verifies: Bool) -> Outcome {
  claim if result.route is some(found) { found.is_fair(voyage) }
  claim not verifies or audit.is_best(voyage, result.route)
  claim search.find_route(_, _) returned result

  outcome = search.find_route(voyage, tuning)
  if verifies and not audit.confirms(voyage, outcome.route) {
    panic("it couldn't be confirmed that the search missed no better route")
  }

  outcome
}
