// Tries every plan of calls, if there are few enough.
import ./calls
import ./casebook { Casebook }
import ./forecast { Forecast, Outlook }
import ./plans { Attendance, Plan, Swap }
import ./ranking { Upheaval, is_better, is_preferred, upheaval }

// The limits within which the stage manager is promised the best plan for one day's shows.
const most_slots = 3
const most_bookings_and_gaps = 8

// Outside those limits, how many seats may be cast in all, over every plan.
const effort = 1_000_000

// Forecasts are large, so only this many are kept at once.
const batch_size = 256

// Returns `known` unless some plan of calls is preferred, along with `swaps`.
pub fn improve(outlook: Outlook, take known: Forecast, swaps: [Swap], limit: Size) -> Forecast {
  joinable = calls.joinable(outlook).flatten()
  lessons = joinable.filter(it => could_clear(outlook, it))
  affordable = effort / max(outlook.cost(), 1)
  most = if is_promised(outlook, lessons) { Int.max_value() } else { affordable }

  // A booking is only ever dropped to lose fewer showings.
  as_booked: List<Plan> = [Plan { swaps }]
  starts = if known.main_counts() < (0, 1, 0) {
    as_booked
  } else {
    with_drops(outlook, as_booked[0], most) else return known
  }

  plans = with_people(outlook, starts, lessons, limit, most, skips_repeats: true) else return known
  var best = best_among(outlook, plans)
  if is_preferred(outlook, known, best) { best = known }

  // Where showings compete, keeping someone out of one can let others go on in its place.
  anyone = joinable.filter(it => lessons.has(it) or is_contested(outlook, it))
  if best.risk.not_safe > 0
      and anyone.any(it => is_contested(outlook, it))
      and with_people(outlook, starts, anyone, limit, affordable, skips_repeats: false)
        is some(more) {
    found = best_among(outlook, more)
    if found.main_counts() < best.main_counts() { best = found }
  }

  best
}

// Whether there's a seat that a call is in time for, and one that they aren't cleared for now.
// Those may differ, since a performance can carry what the call has taught to a later seat.
fn could_clear(outlook: Outlook, attendance: Attendance) -> Bool {
  slot = outlook.slots[attendance.slot]
  now = outlook.clearances[attendance.part]
  role = outlook.company.parts[attendance.part].role
  var is_in_time = false
  for block in outlook.blocks {
    for seat in block.seats {
      if seat.role != role or seat.span.start < slot.span.end { continue }
      if seat.day - slot.day <= now.lapse_days { is_in_time = true }
      if not is_in_time { return false }
      if not now.is_cleared(seat.day) { return true }
    }
  }

  false
}

// Whether a call would keep someone from a role of theirs, in a showing that overlaps others.
fn is_contested(outlook: Outlook, attendance: Attendance) -> Bool {
  outlook.blocks.any(block => {
    block.showings.size > 1 and block.seats.any(seat => {
      seat.span.overlaps(outlook.slots[attendance.slot].span)
        and outlook.company.find_part(outlook.performer(attendance), seat.role) is not none
    })
  })
}

fn is_promised(outlook: Outlook, lessons: [Attendance]) -> Bool {
  days = Set.of(outlook.blocks.flat_map(block => block.showings.map(it => it.day)))
  bookings = outlook.slots.sum(slot => slot.booked.size)

  // A showing after the last day is only there for overlapping one of that day's.
  days.count(day => day <= outlook.last) <= 1
    and outlook.slots.size <= most_slots
    and bookings + Set.of(lessons.map(it => it.part)).size <= most_bookings_and_gaps
}

// A plan with each choice of its bookings dropped. It's none if that's more than `most` plans.
fn with_drops(outlook: Outlook, start: Plan, most: Int) -> List<Plan>? {
  var plans: List<Plan> = [start]
  for booking in outlook.attendances(start) {
    if 2 * plans.size > most { return none }
    plans += plans.map(plan => calls.less(outlook, plan, [booking]))
  }

  plans
}

// Adds each choice of the candidates that fits to each plan. It's none if that's more than `most`.
fn with_people(
  outlook: Outlook,
  starts: [Plan],
  candidates: [Attendance],
  limit: Size,
  most: Int,
  skips_repeats: Bool,
) -> List<Plan>? {
  var plans = copy starts
  for joining in candidates {
    plans += plans.filter_map(plan => {
      is_ruled_out = outlook.attendances(plan).any(it => {
        calls.clashes(outlook, it, joining) or (skips_repeats and is_repeat(outlook, it, joining))
      })

      if is_ruled_out { return none }
      larger = calls.plus(outlook, plan, [joining])
      if calls.new_calls(outlook, larger).size <= limit { larger } else { none }
    })

    if plans.size > most { return none }
  }

  plans
}

// Whether an earlier call already clears them up to the last showing.
fn is_repeat(outlook: Outlook, earlier: Attendance, later: Attendance) -> Bool {
  last_day = outlook.blocks.last()?.showings.last()?.day else outlook.last
  earlier.part == later.part
    and earlier.slot < later.slot
    and last_day - outlook.slots[earlier.slot].day <= outlook.clearances[earlier.part].lapse_days
}

// Of the plans that rank best, the one with the least upheaval in which everyone is needed. With
// each plan, `plans` has all those that add fewer of its people.
fn best_among(outlook: Outlook, plans: [Plan]) -> Forecast {
  var casebook = Casebook(outlook)
  var leader = casebook.follow(plans[0]), ties = Map<Plan, Upheaval>()
  for batch in plans.chunks(batch_size) {
    for found in casebook.follow_all(batch) {
      if is_better(outlook, leader, found) { continue }
      if is_better(outlook, found, leader) {
        ties.clear()
        leader = found
      }

      ties[found.plan] = upheaval(outlook, found)
    }
  }

  // Someone who isn't needed could otherwise win a tie by saving a swap.
  lean = ties.entry_list().filter(tie => {
    tie.key.added.all(it => not ties.has(calls.less(outlook, tie.key, [it])))
  })

  chosen = lean.min_by(tie => tie.value) else panic("the tie with the fewest people is lean")
  outlook.follow(chosen.key)
}
