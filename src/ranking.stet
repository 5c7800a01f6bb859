// Says which of two plans is the better.
import ./calls
import ./coverage { Assessment }
import ./forecast { Forecast, Outlook, Risk }
import ./plans { Attendance }
import ./schedule { Showing }

// What a plan does for a showing that stays lost only counts if the others fare no worse.
pub fn is_better(outlook: Outlook, one: Forecast, other: Forecast) -> Bool {
  claim result
    == if one.main_counts() != other.main_counts() {
      (one.risk.uncovered, one.plan.dropped.size, one.risk.not_safe)
        < (other.risk.uncovered, other.plan.dropped.size, other.risk.not_safe)
    } else if robs_for_lost(outlook, one, other) or robs_for_lost(outlook, other, one) {
      not robs_for_lost(outlook, one, other)
    } else if score(outlook, one, other) == score(outlook, other, one) {
      one.risk.counts() < other.risk.counts()
    } else {
      score(outlook, one, other) < score(outlook, other, one)
    }

  // Nothing makes up for a lost show, and no plan is better than one that turns out the same.
  claim if one.risk.uncovered != other.risk.uncovered {
    result == (one.risk.uncovered < other.risk.uncovered)
  }

  claim if one.assessments == other.assessments
      and one.risk == other.risk
      and one.plan.dropped == other.plan.dropped {
    not result
  }

  if one.main_counts() != other.main_counts() { return one.main_counts() < other.main_counts() }
  if robs_for_lost(outlook, one, other) { return false }
  robs_for_lost(outlook, other, one)
    or protects_more(outlook, one, other)
    or (one.risk < other.risk and not protects_more(outlook, other, one))
}

// Between plans that are as good, it goes by their upheaval if they have calls. Otherwise it goes
// by fewer rehearsals, and then by rank.
pub fn is_preferred(outlook: Outlook, one: Forecast, other: Forecast) -> Bool {
  if is_better(outlook, other, one) { return false }
  if is_better(outlook, one, other) { return true }
  if outlook.keeps_to_slots { return upheaval(outlook, one) < upheaval(outlook, other) }
  (one.plan.rehearsals.size, one.rank()) < (other.plan.rehearsals.size, other.rank())
}

// Whether a step is worth building on. It may be of no use until another is taken.
pub fn is_progress(outlook: Outlook, after: Forecast, before: Forecast) -> Bool {
  after.risk < before.risk
    or after.shortfall < before.shortfall
    or protects_more(outlook, after, before)
}

// What breaks a tie between plans with calls. Less is better, and an earlier field counts for more
// than all the later ones.
pub data Upheaval {
  new_calls: Int,
  swaps: Int,
  slots: List<Size>,  // those that people are added to
  people: Int,
  turns: List<Size>,  // each one's slot
  recasts: Int,       // This counts lost showings too.
  added: List<Attendance>,
}

pub Upheaval is Ordered

pub fn upheaval(outlook: Outlook, found: Forecast) -> Upheaval {
  added = found.plan.added
  turns = added.map(it => it.slot)
  Upheaval {
    new_calls: calls.new_calls(outlook, found.plan).size,
    swaps: outlook.swapped_seats(found).size,
    slots: Set.of(turns).keys(),
    people: added.size,
    turns,
    recasts: found.recasts,
    added,
  }
}

pub fn best_of(outlook: Outlook, forecasts: [Forecast]) -> read Forecast? {
  claim if result is some(chosen) { forecasts.has(chosen) }

  var best = 0
  for at, found in forecasts {
    if is_preferred(outlook, found, forecasts[best]) { best = at }
  }

  forecasts.get(best)
}

spec fn loses(found: Forecast, block: Int, showing: Int) -> Bool {
  0 <= block < found.assessments.size
    and 0 <= showing < found.assessments[block].covers.size
    and found.assessments[block].covers[showing] == :uncovered
}

// A showing's open and fragile seats, if it overlaps others and both forecasts lose it.
spec fn moot_gaps(
  outlook: Outlook,
  one: Forecast,
  other: Forecast,
  index: Int,
  number: Int,
) -> (Int, Int) {
  if not (0 <= index < outlook.blocks.size and 0 <= number < outlook.blocks[index].showings.size) {
    return (0, 0)
  }

  if outlook.blocks[index].showings.size == 1
      or not loses(one, index, number)
      or not loses(other, index, number) {
    return (0, 0)
  }

  (showing, found) = (outlook.blocks[index].showings[number], one.assessments[index])
  if not showing.first_seat <= showing.end_seat <= min(found.cast.size, found.is_fragile.size) {
    return (0, 0)
  }

  (
    found.cast[showing.first_seat..showing.end_seat].count(it => it is none),
    found.is_fragile[showing.first_seat..showing.end_seat].count(it => it),
  )
}

// The total of those gaps in a block's first few showings.
spec fn moot_in_block(
  outlook: Outlook,
  one: Forecast,
  other: Forecast,
  index: Int,
  showings: Int,
) -> (Int, Int) {
  (
    range_list(0, showings).sum(number => moot_gaps(outlook, one, other, index, number).0),
    range_list(0, showings).sum(number => moot_gaps(outlook, one, other, index, number).1),
  )
}

// Their total in the first few blocks.
spec fn moot_in_all(outlook: Outlook, one: Forecast, other: Forecast, blocks: Int) -> (Int, Int) {
  if not 0 < blocks <= outlook.blocks.size { return (0, 0) }
  earlier = moot_in_all(outlook, one, other, blocks - 1)
  last = moot_in_block(outlook, one, other, blocks - 1, outlook.blocks[blocks - 1].showings.size)
  (earlier.0 + last.0, earlier.1 + last.1)
}

// What counts against one forecast beside another: its lost showings, those that aren't safe, and
// then the open and the fragile seats that aren't moot.
spec fn score(outlook: Outlook, one: Forecast, other: Forecast) -> (Int, Int, Int, Int) {
  moot = moot_in_all(outlook, one, other, outlook.blocks.size)
  (
    one.risk.uncovered,
    one.risk.not_safe,
    one.risk.open_seats - moot.0,
    one.risk.fragile_seats - moot.1,
  )
}

// Compares two forecasts' risks, apart from the showings that overlap others and are lost in both.
// Those only get who is left free, so their gaps would count against a neighbor's spare.
pub fn protects_more(outlook: Outlook, one: Forecast, other: Forecast) -> Bool {
  claim result == (score(outlook, one, other) < score(outlook, other, one))

  risk_at_stake(outlook, one, other) < risk_at_stake(outlook, other, one)
}

fn risk_at_stake(outlook: Outlook, one: Forecast, other: Forecast) -> Risk {
  claim result.counts() == score(outlook, one, other)

  var risk = one.risk
  for index, block in outlook.blocks {
    invariant risk.open_seats == one.risk.open_seats - moot_in_all(outlook, one, other, index).0
    invariant risk.fragile_seats
      == one.risk.fragile_seats - moot_in_all(outlook, one, other, index).1

    if block.showings.size == 1 { continue }
    spec earlier = risk
    for number, showing in block.showings {
      invariant risk.open_seats
        == earlier.open_seats - moot_in_block(outlook, one, other, index, number).0
      invariant risk.fragile_seats
        == earlier.fragile_seats - moot_in_block(outlook, one, other, index, number).1

      if one.assessments[index].covers[number] == :uncovered
          and other.assessments[index].covers[number] == :uncovered {
        (open, fragile) = gaps(one.assessments[index], showing)
        risk.open_seats -= open
        risk.fragile_seats -= fragile
      }
    }
  }

  risk
}

// How many showings have fewer open roles, or else fewer fragile ones, with `better` than `worse`.
pub fn showings_helped(outlook: Outlook, better: Forecast, worse: Forecast) -> Int {
  var helped = 0
  for index, block in outlook.blocks {
    helped += block.showings.count(showing => {
      gaps(better.assessments[index], showing) < gaps(worse.assessments[index], showing)
    })
  }

  helped
}

// Whether one plan's calls take a showing's cast or spare, and only those that stay lost gain by
// it.
fn robs_for_lost(outlook: Outlook, one: Forecast, other: Forecast) -> Bool {
  claim if one.called_away.is_empty() or one.assessments == other.assessments { not result }

  takes_someone = one.called_away.any(((place, performer)) => {
    (own, others) = (one.assessments[place.block], other.assessments[place.block])
    number = outlook.blocks[place.block].showing_of(place.seat)
    showing = outlook.blocks[place.block].showings[number]
    others.covers[number] != :uncovered
      and gaps(own, showing) > gaps(others, showing)
      and not other.called_away.has((place, performer))
  })

  takes_someone
    and total_gaps(outlook, one, other, stays_lost: true)
      < total_gaps(outlook, other, one, stays_lost: true)
    and total_gaps(outlook, one, other, stays_lost: false)
      >= total_gaps(outlook, other, one, stays_lost: false)
}

// One forecast's open and fragile seats in the showings that both lose, or else in the rest.
fn total_gaps(outlook: Outlook, one: Forecast, other: Forecast, stays_lost: Bool) -> (Int, Int) {
  var total = (0, 0)
  for index, block in outlook.blocks {
    (own, others) = (one.assessments[index], other.assessments[index])
    for number, showing in block.showings {
      if (own.covers[number] == :uncovered and others.covers[number] == :uncovered) == stays_lost {
        (open, fragile) = gaps(own, showing)
        total = (total.0 + open, total.1 + fragile)
      }
    }
  }

  total
}

fn gaps(found: Assessment, showing: Showing) -> (Int, Int) {
  (
    found.cast[showing.first_seat..showing.end_seat].count(holder => holder is none),
    found.is_fragile[showing.first_seat..showing.end_seat].count(it => it),
  )
}
