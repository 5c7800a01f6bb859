// Says which of two plans is the better.
import ./calls
import ./forecast { Attendance, Forecast, Outlook }

// What a plan does for a showing that stays lost only counts if the others fare no worse.
pub fn is_better(outlook: Outlook, one: Forecast, other: Forecast) -> Bool {
  claim result
    == if one.tally() != other.tally() {
      (one.risk.uncovered, one.plan.dropped.size, one.risk.not_safe)
        < (other.risk.uncovered, other.plan.dropped.size, other.risk.not_safe)
    } else if outlook.robs_for_lost(one, other) or outlook.robs_for_lost(other, one) {
      not outlook.robs_for_lost(one, other)
    } else if outlook.score(one, other) == outlook.score(other, one) {
      one.risk.counts() < other.risk.counts()
    } else {
      outlook.score(one, other) < outlook.score(other, one)
    }

  // Nothing makes up for a lost show, and no plan is better than one that turns out the same.
  claim if one.risk.uncovered != other.risk.uncovered {
    result == (one.risk.uncovered < other.risk.uncovered)
  }

  claim if one.assessments == other.assessments
      and one.risk == other.risk
      and one.plan.dropped == other.plan.dropped {
    not result
  }

  if one.tally() != other.tally() { return one.tally() < other.tally() }
  if outlook.robs_for_lost(one, other) { return false }
  outlook.robs_for_lost(other, one)
    or outlook.protects_more(one, other)
    or (one.risk < other.risk and not outlook.protects_more(other, one))
}

// Between plans that are as good, it goes by their upheaval if they have calls. Otherwise it goes
// by fewer rehearsals, and then by rank.
pub fn is_preferred(outlook: Outlook, one: Forecast, other: Forecast) -> Bool {
  if is_better(outlook, other, one) { return false }
  if is_better(outlook, one, other) { return true }
  if outlook.keeps_to_slots { return upheaval(outlook, one) < upheaval(outlook, other) }
  (one.plan.rehearsals.size, one.rank()) < (other.plan.rehearsals.size, other.rank())
}

// What breaks a tie between plans with calls. Less is better, and an earlier field counts for more
// than all the later ones.
pub data Upheaval {
  new_calls: Int,
  swaps: Int,
  slots: List<Size>,  // those that people are added to
  people: Int,
  turns: List<Size>,  // each one's slot
  recasts: Int,       // This counts lost showings too.
  added: List<Attendance>,
}

pub Upheaval is Ordered

pub fn upheaval(outlook: Outlook, found: Forecast) -> Upheaval {
  added = found.plan.added
  turns = added.map(it => it.slot)
  Upheaval {
    new_calls: calls.new_calls(outlook, found.plan).size,
    swaps: outlook.swapped_seats(found).size,
    slots: Set.of(turns).keys(),
    people: added.size,
    turns,
    recasts: found.recasts,
    added,
  }
}

pub fn best_of(outlook: Outlook, forecasts: [Forecast]) -> read Forecast? {
  claim if result is some(chosen) { forecasts.has(chosen) }

  var best = 0
  for at, found in forecasts {
    if is_preferred(outlook, found, forecasts[best]) { best = at }
  }

  forecasts.get(best)
}
