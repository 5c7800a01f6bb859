// Says which of two plans is the better.
import ./forecast { Forecast, Outlook }

// What a plan does for a showing that stays lost only counts if the others fare no worse.
pub fn is_better(outlook: Outlook, one: Forecast, other: Forecast) -> Bool {
  claim result
    == if outlook.score(one, other) == outlook.score(other, one) {
      one.risk.counts() < other.risk.counts()
    } else {
      outlook.score(one, other) < outlook.score(other, one)
    }

  // Nothing makes up for a lost show, and no plan is better than one that turns out the same.
  claim if one.risk.uncovered != other.risk.uncovered {
    result == (one.risk.uncovered < other.risk.uncovered)
  }

  claim if one.assessments == other.assessments and one.risk == other.risk { not result }

  outlook.protects_more(one, other)
    or (one.risk < other.risk and not outlook.protects_more(other, one))
}

// Between plans that are as good, it goes by fewer rehearsals, and then by rank.
pub fn is_preferred(outlook: Outlook, one: Forecast, other: Forecast) -> Bool {
  if is_better(outlook, other, one) { return false }
  is_better(outlook, one, other)
    or (one.plan.rehearsals.size, one.rank()) < (other.plan.rehearsals.size, other.rank())
}

pub fn best_of(outlook: Outlook, forecasts: [Forecast]) -> read Forecast? {
  claim if result is some(chosen) { forecasts.has(chosen) }

  var best = 0
  for at, found in forecasts {
    if is_preferred(outlook, found, forecasts[best]) { best = at }
  }

  forecasts.get(best)
}
