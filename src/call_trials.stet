// Looks for a better plan of calls than `call_search` ends at, by upsetting that plan in some way
// and letting it grow again.
import parallel
import ./call_search { Search }
import ./calls
import ./forecast { Forecast, Outlook }
import ./plans { Attendance, Plan }
import ./ranking { best_of, is_preferred }

// How many trials there are: this, over the seats to be cast in trying each slot and person once.
const effort = 2_000_000

// However large the park is, there's time for this many.
const fewest_trials = 2

type Trial =
  | overbook(show: Size?)  // more calls than the limit, for any show or for one
  | no_swaps
  | leave_out(attendances: List<Attendance>)  // whether they were booked or added
  | insist(Attendance)

pub fn improve(outlook: Outlook, take start: Forecast, limit: Size) -> Forecast {
  search = Search(outlook)
  cost = outlook.cost() * (outlook.slots.size + start.plan.added.size)
  var best = start, left = max(effort / max(cost, 1), fewest_trials)
  loop {
    before = copy best.plan
    for trial in trials(outlook, search, best, limit).first_items(left) {
      left -= 1
      found = outcome(outlook, search, best.plan, trial, limit)
      if is_preferred(outlook, found, best) { best = found }
    }

    if best.plan == before { return best }
  }
}

// The likeliest to help come first.
fn trials(outlook: Outlook, search: Search, current: Forecast, limit: Size) -> List<Trial> {
  plan = current.plan
  new_calls = calls.new_calls(outlook, plan).keys()
  is_short_of_calls = limit > 0 and new_calls.size == limit and current.risk.not_safe > 0
  releases = search.releases(current)
  var found = List<Trial>()

  // A call may only save showings once the bookings that are in their way have been dropped too.
  if not releases.is_empty() { found.push(:leave_out(Set.of(releases.flatten()).keys())) }
  if is_short_of_calls { found.push(:overbook(none)) }
  if not plan.swaps.is_empty() { found.push(:no_swaps) }
  found.extend(releases.map(it => Trial.leave_out(it)))
  if is_short_of_calls {
    found.extend(Set.of(outlook.slots.map(it => it.show)).keys().map(it => Trial.overbook(it)))
  }

  found.extend(new_calls.map(slot => Trial.leave_out(search.joinable[slot])))
  found.extend(
    plan.added.map(it => Trial.leave_out([it])) + plan.dropped.map(it => Trial.insist(it))
  )
  if current.risk.not_safe > 0 or current.recasts > 0 {
    found.extend(
      search.joinable.flatten().filter(it => not plan.added.has(it)).map(it => Trial.insist(it))
    )
  }

  found
}

fn outcome(outlook: Outlook, search: Search, plan: Plan, trial: Trial, limit: Size) -> Forecast {
  // Calls that only help together are found when there's room for them all, and then they outlast
  // those that help less.
  room = if trial is :overbook(_) { outlook.slots.size } else { limit }
  (upset, narrowed) = match trial {
    :overbook(show) => (
      copy plan,
      search.only(it => (show else outlook.slots[it.slot].show) == outlook.slots[it.slot].show),
    )
    :no_swaps => (Plan { ..plan, swaps: [] }, copy search)
    :leave_out(people) => (calls.less(outlook, plan, people), search.only(it => not people.has(it)))
    :insist(it) => (calls.plus(outlook, plan, [it]), copy search)
  }

  var current = narrowed.grown(upset, max(room, calls.new_calls(outlook, upset).size))
  if calls.new_calls(outlook, current.plan).size <= limit { return current }
  while calls.new_calls(outlook, current.plan).size > limit {
    fewer = parallel.map(calls.new_calls(outlook, current.plan).keys(), slot => {
      outlook.follow(calls.called_off(outlook, current.plan, slot))
    })

    current = best_of(outlook, fewer) else panic("there's a call to do without")
  }

  search.grown(current.plan, limit)
}
