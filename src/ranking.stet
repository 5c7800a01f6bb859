// Says which of two plans is the better.
import ./forecast { Forecast, Outlook }

// What a plan does for a showing that stays lost only counts if the others fare no worse.
pub fn is_better(outlook: Outlook, one: Forecast, other: Forecast) -> Bool {
  outlook.protects_more(one, other)
    or (one.risk < other.risk and not outlook.protects_more(other, one))
}

// Between plans that are as good, it goes by fewer rehearsals, and then by rank.
pub fn is_preferred(outlook: Outlook, one: Forecast, other: Forecast) -> Bool {
  if is_better(outlook, other, one) { return false }
  is_better(outlook, one, other)
    or (one.plan.rehearsals.size, one.rank()) < (other.plan.rehearsals.size, other.rank())
}

pub fn best_of(outlook: Outlook, forecasts: [Forecast]) -> read Forecast? {
  claim if result is some(chosen) { forecasts.has(chosen) }

  var best = 0
  for at, found in forecasts {
    if is_preferred(outlook, found, forecasts[best]) { best = at }
  }

  forecasts.get(best)
}
