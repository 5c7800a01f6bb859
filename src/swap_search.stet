// Finds the swaps that keep someone cleared, and so do a rehearsal's work without using one up.
// The other swaps in a report aren't searched for. They follow from how a forecast casts each show.
import ./casebook { Casebook }
import ./forecast { Forecast, Outlook }
import ./plans { Place, Plan, Rehearsal, Swap }
import ./ranking { best_of, is_progress, protects_more }
import ./rehearsal_sets { worth_trying }

// Wherever a rehearsal would help, this tries putting that person on beforehand instead.
pub fn with_swaps(edit casebook: Casebook, take start: Forecast) -> Forecast {
  claim result.plan.rehearsals == start.plan.rehearsals

  outlook = casebook.outlook
  var current = start
  loop {
    swaps_before = current.plan.swaps.size
    for show in 0..outlook.company.shows.size {
      var untried = worth_trying(outlook, current, show)
      while swap_instead(edit casebook, current, edit untried) is some(better) { current = better }
    }

    if current.plan.swaps.size == swaps_before { return current }
  }
}

// Goes through the `untried` rehearsals until a swap helps in the place of one.
fn swap_instead(
  edit casebook: Casebook,
  current: Forecast,
  edit untried: List<Rehearsal>,
) -> Forecast? {
  claim if result is some(found) { found.plan.rehearsals == current.plan.rehearsals }

  (outlook, plan) = (casebook.outlook, current.plan)
  possible = untried.filter(it => not chances(outlook, current, it).is_empty())
  rehearsed = casebook.follow_all(possible.map(it => plan.plus([it])))
  for at, rehearsal in possible {
    if not is_progress(outlook, rehearsed[at], current) { continue }
    swaps = chances(outlook, current, rehearsal)
    tried = casebook.follow_all(swaps.map(swap => Plan { ..plan, swaps: plan.swaps + [swap] }))
    helpful = tried.filter(it => it.risk < current.risk or protects_more(outlook, it, current))
    if best_of(outlook, helpful) is some(best) {
      untried = untried.split_off(1 + (untried.find(rehearsal) else panic("it's one of them")))
      return best
    }
  }

  none
}

// The seats in which a performance would keep someone cleared until a rehearsal's day. There's one
// for each day. Those for which they're free come first, and then the earliest, since that leaves
// time for another try.
fn chances(outlook: Outlook, current: Forecast, rehearsal: Rehearsal) -> List<Swap> {
  part = outlook.company.parts[rehearsal.part]
  needed_on = outlook.seat(rehearsal.before).day
  lapse_days = outlook.company.roles[part.role].lapse_days
  var by_day = Map<Int, (Bool, Swap)>()
  for index, block in outlook.blocks[..rehearsal.before.block] {
    found = current.assessments[index]
    for at, seat in block.seats {
      if seat.role != part.role or seat.has_begun or needed_on - seat.day > lapse_days { continue }
      place = Place { block: index, seat: at }
      if found.covers[block.showing_of(at)] == :uncovered
          or not found.choices[at].has(part.performer)
          or current.plan.swaps.any(it => it.place == place) {
        continue
      }

      is_busy = found.is_cast_during(block, seat.span, part.performer)
      if by_day.get(seat.day) is some((was_busy, _)) and (is_busy or not was_busy) { continue }
      by_day[seat.day] = (is_busy, Swap { performer: part.performer, place })
    }
  }

  by_day.values().sorted_by(it => it.0).map(it => it.1)
}
