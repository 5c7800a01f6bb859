// Picks the rehearsals and swaps that protect the most shows.
//
// Taking the best rehearsal one at a time would miss a show that needs two or three before it gains
// anything. So this finds each show's best set of each size, and then shares the limit out among
// the shows. That can miss a set whose first steps look no better than others, or one that spans
// shows which compete for people, so it goes on to search all the shows together.
// Every plan is judged by following it through the whole schedule.
import parallel
import ./aims { Aim }
import ./all_calls
import ./call_rules
import ./call_search { Search }
import ./call_trials
import ./calls
import ./casebook { Casebook }
import ./casting { Seats }
import ./coverage { Cover }
import ./exhaustive
import ./forecast { Forecast, Outlook }
import ./plans { Place, Plan, Rehearsal, Swap }
import ./ranking { best_of, is_better, is_preferred, protects_more }
import ./remedies
import ./schedule { Block, Showing }

// How many of a show's sets of one size are grown into larger ones.
const beam_width = 8

pub fn best_plan(outlook: Outlook, max_rehearsals: Size) -> Forecast {
  claim result.plan.rehearsals.size <= max_rehearsals
  claim every rehearsal in result.plan.rehearsals {
    is_better(outlook, result, outlook.follow(result.plan.less_rehearsal(rehearsal)))
  }

  claim every it in result.plan.added {
    is_better(outlook, result, outlook.follow(calls.less(outlook, result.plan, [it])))
  }

  claim if outlook.keeps_to_slots { call_rules.can_be_held(outlook, result.plan, max_rehearsals) }

  best = search(outlook, max_rehearsals)
  hopeless = beyond_saving(outlook, best, max_rehearsals)
  if hopeless.is_empty() or hopeless.size == best.risk.uncovered { return best }

  // A lost showing's roles break ties between plans, but mustn't decide which others go on.
  var casebook = Casebook(outlook)
  fair = without_needless(
    outlook,
    edit casebook,
    outlook.follow(plan_without(outlook, hopeless, max_rehearsals)),
  )
  if outlook.keeps_to_slots { call_rules.check(outlook, fair.plan, max_rehearsals) }
  if fair.losses() == best.losses() or fair.main_counts() > best.main_counts() {
    best
  } else {
    fair
  }
}

// The lost showings that overlap others, and that `limit` more rehearsals wouldn't cast even alone.
fn beyond_saving(outlook: Outlook, best: Forecast, limit: Size) -> Set<(Size, Size)> {
  var hopeless = Set<(Size, Size)>()
  for index, block in outlook.blocks {
    if block.showings.size == 1 { continue }
    found = best.assessments[index]
    for number, cover in found.covers {
      if cover != :uncovered { continue }
      is_hopeless = if outlook.keeps_to_slots {
        not could_call_a_cast(outlook, best, index, block.showings[number], limit)
      } else {
        var alone = List.filled(found.covers.size, Cover.uncovered)
        alone[number] = :fragile
        Aim(outlook.company, block, found.choices, alone).remedies(limit, beam_width).is_empty()
      }

      if is_hopeless { _ = hopeless.add((index, number)) }
    }
  }

  hopeless
}

// Whether a showing could be cast alone, with everyone who's in a call let go, and everyone cleared
// whom some slot could clear in time.
fn could_call_a_cast(
  outlook: Outlook,
  best: Forecast,
  block: Size,
  showing: Showing,
  limit: Size,
) -> Bool {
  company = outlook.company
  slots = outlook.slots.filter(it => {
    it.show == showing.show
      and it.span.end <= showing.span.start
      and (limit > 0 or not it.booked.is_empty())
  })

  choices = List.filled_by(showing.end_seat - showing.first_seat, at => {
    place = Place { block, seat: showing.first_seat + at }
    role = company.roles[outlook.seat(place).role]
    role.parts.map(part => company.parts[part].performer).filter(performer => {
      person = company.performers[performer]
      best.assessments[block].choices[place.seat].has(performer)
        or best.called_away.has((place, performer))
        or (not person.is_away(showing.day)
          and not outlook.seat(place).barred.has(performer)
          and slots.any(
            it => not it.has_begun
              and not person.is_away(it.day)
              and showing.day - it.day <= role.lapse_days
          ))
    })
  })

  not casting.cast_seats(Seats.at_once(choices.size), choices, []).has(none)
}

// The plan that would be picked if some showings, as (block, showing), weren't scheduled.
fn plan_without(outlook: Outlook, dropped: Set<(Size, Size)>, limit: Size) -> Plan {
  claim result.rehearsals.size <= limit

  blocks = schedule.without(outlook.company, outlook.blocks, dropped)
  plan = search(Outlook { ..outlook, blocks }, limit).plan

  // The seats that are left are in the same order in both schedules.
  var kept = List<Place>()
  for index, block in outlook.blocks {
    for seat in 0..block.seats.size {
      if not dropped.has((index, block.showing_of(seat))) {
        kept.push(Place { block: index, seat })
      }
    }
  }

  Plan {
    ..plan,
    rehearsals: plan.rehearsals.map(it => Rehearsal {
      ..it,
      before: kept[seats_before(blocks, it.before)],
    }),
    swaps: plan.swaps.map(it => Swap { ..it, place: kept[seats_before(blocks, it.place)] }),
  }
}

fn seats_before(blocks: [Block], place: Place) -> Int {
  blocks[..place.block].sum(block => block.seats.size) + place.seat
}

fn search(outlook: Outlook, max_rehearsals: Size) -> Forecast {
  claim result.plan.rehearsals.size <= max_rehearsals
  claim every rehearsal in result.plan.rehearsals {
    is_better(outlook, result, outlook.follow(result.plan.less_rehearsal(rehearsal)))
  }

  claim every it in result.plan.added {
    is_better(outlook, result, outlook.follow(calls.less(outlook, result.plan, [it])))
  }

  claim if outlook.keeps_to_slots { call_rules.can_be_held(outlook, result.plan, max_rehearsals) }

  if outlook.keeps_to_slots { return search_slots(outlook, max_rehearsals) }

  var casebook = Casebook(outlook)
  by_show = tidied(outlook, edit casebook, show_by_show(edit casebook, max_rehearsals))
  if by_show.risk.not_safe == 0 { return by_show }
  joint = together(edit casebook, by_show, max_rehearsals) else return by_show

  // Where no shows overlap, the first plan stands unless another saves a show or makes one safe.
  if outlook.blocks.all(block => block.showings.size == 1)
      and joint.main_counts() >= by_show.main_counts() {
    return by_show
  }

  // Rehearsals that are left over may still give some role a spare.
  topped_up = with_rehearsals(edit casebook, joint, max_rehearsals)
  tidied(outlook, edit casebook, with_swaps(edit casebook, topped_up))
}

// `limit` is for the calls in slots that have no booking.
fn search_slots(outlook: Outlook, limit: Size) -> Forecast {
  // Booked slots and swaps come first, since they use up no call.
  moves = Search(outlook)
  var casebook = Casebook(outlook)
  swapped = with_swaps(edit casebook, moves.grown(Plan {}, 0))
  var best = call_trials.improve(outlook, moves.grown(swapped.plan, limit), limit)
  swaps = copy best.plan.swaps
  best = all_calls.improve(outlook, best, swaps, limit)
  if not swaps.is_empty() { best = all_calls.improve(outlook, best, [], limit) }

  // A call may make another swap possible, and that may free a place in a call for someone else.
  if best.plan != swapped.plan {
    again = with_swaps(edit casebook, best)
    if again.plan != best.plan { best = moves.grown(again.plan, limit) }
  }

  lean = without_needless(outlook, edit casebook, best)
  call_rules.check(outlook, lean.plan, limit)
  lean
}

// Looks across all the shows at once for a plan that protects more than `known`.
fn together(edit casebook: Casebook, known: Forecast, limit: Size) -> Forecast? {
  proved require known.plan.rehearsals.size <= limit
  claim if result is some(found) { found.plan.rehearsals.size <= limit }

  outlook = casebook.outlook
  swaps = known.plan.swaps
  start = casebook.follow(Plan { swaps })
  var best = remedies.combine(edit casebook, start, limit)
  if not protects_more(outlook, best, known) { best = known }
  best = exhaustive.improve(outlook, best, swaps, limit)
  if not swaps.is_empty() { best = exhaustive.improve(outlook, best, [], limit) }
  if best.plan == known.plan { none } else { best }
}

fn show_by_show(edit casebook: Casebook, max_rehearsals: Size) -> Forecast {
  claim result.plan.rehearsals.size <= max_rehearsals

  // Swaps come first, since they use up no rehearsal.
  idle = casebook.follow(Plan {})
  swapped = with_swaps(edit casebook, idle)
  rehearsed = with_rehearsals(edit casebook, swapped, max_rehearsals)

  // A rehearsal may make another swap possible, and that may free a rehearsal for someone else.
  var best = with_swaps(edit casebook, rehearsed)
  if best.plan != rehearsed.plan {
    afresh = casebook.follow(Plan { swaps: best.plan.swaps })
    again = with_rehearsals(edit casebook, afresh, max_rehearsals)
    if is_better(casebook.outlook, again, best) { best = again }
  }

  best
}

fn tidied(outlook: Outlook, edit casebook: Casebook, take start: Forecast) -> Forecast {
  // A rehearsal that's put off lasts longer, which can make a later one needless.
  lean = without_needless(outlook, edit casebook, start)
  late = with_late_deadlines(edit casebook, lean)
  without_needless(outlook, edit casebook, late)
}

// Whether a step is worth building on. It may be of no use until another is taken.
fn is_progress(outlook: Outlook, after: Forecast, before: Forecast) -> Bool {
  after.risk < before.risk
    or after.shortfall < before.shortfall
    or protects_more(outlook, after, before)
}

// Wherever a rehearsal would help, this tries putting that person on beforehand instead.
fn with_swaps(edit casebook: Casebook, take start: Forecast) -> Forecast {
  claim result.plan.rehearsals == start.plan.rehearsals

  outlook = casebook.outlook
  var current = start
  loop {
    swaps_before = current.plan.swaps.size
    for show in 0..outlook.company.shows.size {
      var untried = worth_trying(outlook, current, show)
      while swap_instead(edit casebook, current, edit untried) is some(better) { current = better }
    }

    if current.plan.swaps.size == swaps_before { return current }
  }
}

// Goes through the `untried` rehearsals until a swap helps in the place of one.
fn swap_instead(
  edit casebook: Casebook,
  current: Forecast,
  edit untried: List<Rehearsal>,
) -> Forecast? {
  claim if result is some(found) { found.plan.rehearsals == current.plan.rehearsals }

  (outlook, plan) = (casebook.outlook, current.plan)
  possible = untried.filter(it => not chances(outlook, current, it).is_empty())
  rehearsed = casebook.follow_all(possible.map(it => plan.plus([it])))
  for at, rehearsal in possible {
    if not is_progress(outlook, rehearsed[at], current) { continue }
    swaps = chances(outlook, current, rehearsal)
    tried = casebook.follow_all(swaps.map(swap => Plan { ..plan, swaps: plan.swaps + [swap] }))
    helpful = tried.filter(it => it.risk < current.risk or protects_more(outlook, it, current))
    if best_of(outlook, helpful) is some(best) {
      untried = untried.split_off(1 + (untried.find(rehearsal) else panic("it's one of them")))
      return best
    }
  }

  none
}

// The seats in which a performance would keep someone cleared until a rehearsal's day. There's one
// for each day. Those for which they're free come first, and then the earliest, since that leaves
// time for another try.
fn chances(outlook: Outlook, current: Forecast, rehearsal: Rehearsal) -> List<Swap> {
  part = outlook.company.parts[rehearsal.part]
  needed_on = outlook.seat(rehearsal.before).day
  lapse_days = outlook.company.roles[part.role].lapse_days
  var by_day = Map<Int, (Bool, Swap)>()
  for index, block in outlook.blocks[..rehearsal.before.block] {
    found = current.assessments[index]
    for at, seat in block.seats {
      if seat.role != part.role or seat.has_begun or needed_on - seat.day > lapse_days { continue }
      place = Place { block: index, seat: at }
      if found.covers[block.showing_of(at)] == :uncovered
          or not found.choices[at].has(part.performer)
          or current.plan.swaps.any(it => it.place == place) {
        continue
      }

      is_busy = found.is_cast_during(block, seat.span, part.performer)
      if by_day.get(seat.day) is some((was_busy, _)) and (is_busy or not was_busy) { continue }
      by_day[seat.day] = (is_busy, Swap { performer: part.performer, place })
    }
  }

  by_day.values().sorted_by(it => it.0).map(it => it.1)
}

// Adds to the rehearsals of `start`, up to `limit` in all.
fn with_rehearsals(edit casebook: Casebook, start: Forecast, limit: Size) -> Forecast {
  proved require start.plan.rehearsals.size <= limit
  claim result.plan.rehearsals.size <= limit

  outlook = casebook.outlook
  var best: List<Forecast> = [start]  // the best plan of each size, for the shows so far
  for show in 0..outlook.company.shows.size {
    invariant every found in best { found.plan.rehearsals.size <= limit }

    sets = best_sets(edit casebook, start, show, limit)
    var plans = List<Plan>()
    for earlier in best {
      invariant every plan in plans { plan.rehearsals.size <= limit }

      for set in sets {
        rehearsals = earlier.plan.rehearsals + set
        if rehearsals.size <= limit { plans.push(Plan { ..start.plan, rehearsals }) }
      }
    }

    for found in casebook.follow_all(plans) {
      match best.find_where(it => it.plan.rehearsals.size == found.plan.rehearsals.size) {
        some(at) => if is_preferred(outlook, found, best[at]) { best[at] = found }
        none => best.push(found)
      }
    }
  }

  best_of(outlook, best) else panic("it begins with one plan")
}

// One show's best set of one more rehearsal, of two, and so on, for as long as more of them help.
fn best_sets(
  edit casebook: Casebook,
  start: Forecast,
  show: Size,
  limit: Size,
) -> List<List<Rehearsal>> {
  outlook = casebook.outlook
  var sets = List<List<Rehearsal>>(), beam: List<Forecast> = [start]
  while start.plan.rehearsals.size + sets.size < limit {
    var parents = Map<List<Rehearsal>, Size>()
    for at, parent in beam {
      for rehearsal in worth_trying(outlook, parent, show) {
        _ = parents.get_or_insert(parent.plan.plus([rehearsal]).rehearsals, at)
      }
    }

    tried = casebook.follow_all(parents.keys().map(rehearsals => Plan { ..start.plan, rehearsals }))
    beam = tried.filter(it => {
      parents.get(it.plan.rehearsals) is some(at) and is_progress(outlook, it, beam[at])
    })

    leader = best_of(outlook, beam) else break
    sets.push(leader.plan.rehearsals.filter(it => not start.plan.rehearsals.has(it)))
    beam.sort_by(it => it.rank())
    beam.truncate(beam_width)
  }

  sets
}

// A rehearsal for each of a show's parts, before the first block at risk that it isn't cleared for.
// If that one's clearance would run out in turn, there's another before the next such block.
// A block whose only risk is another's lost showing is counted apart, so that it hides no later
// one.
fn worth_trying(outlook: Outlook, current: Forecast, show: Size) -> List<Rehearsal> {
  company = outlook.company
  var rehearsals = List<Rehearsal>(), last_tried = Map<(Size, Bool), Int>()
  for index, block in outlook.blocks {
    found = current.assessments[index]
    if found.covers.all(cover => cover == :safe) { continue }
    for at, seat in block.seats {
      role = company.roles[seat.role]
      if role.show != show { continue }
      is_for_lost = found.covers[block.showing_of(at)] == :safe and not found.covers.has(:fragile)
      for part in role.parts {
        performer = company.parts[part].performer
        if found.choices[at].has(performer) or not seat.allows_rehearsal(company, performer) {
          continue
        }

        key = (part, is_for_lost)
        if last_tried.get(key) is some(day) and seat.day - day <= role.lapse_days { continue }
        last_tried[key] = seat.day
        rehearsals.push(Rehearsal { part, before: Place { block: index, seat: at } })
      }
    }
  }

  rehearsals
}

// Drops each step that the others have made unnecessary, and each swap that's only for the sake of
// a lost showing that overlaps others.
fn without_needless(outlook: Outlook, edit casebook: Casebook, take start: Forecast) -> Forecast {
  claim result.plan.rehearsals.size <= start.plan.rehearsals.size
  claim every rehearsal in result.plan.rehearsals {
    is_better(outlook, result, outlook.follow(result.plan.less_rehearsal(rehearsal)))
  }

  claim every it in result.plan.added {
    is_better(outlook, result, outlook.follow(calls.less(outlook, result.plan, [it])))
  }

  var current = start
  loop {
    plans = current.plan.rehearsals.map(it => current.plan.less_rehearsal(it))
      + current.plan.added.map(it => calls.less(outlook, current.plan, [it]))
      + current.plan.dropped.map(it => calls.plus(outlook, current.plan, [it]))
      + current.plan.swaps.map(it => current.plan.less_swap(it))
    if casebook.follow_all(plans).first_where(it => does_as_well(outlook, it, current))
        is some(it) {
      current = it
      continue
    }

    // What's claimed doesn't rest on the casebook, so the last look is a fresh one.
    shorter = parallel.map(plans, plan => outlook.follow(plan))
    current = shorter.first_where(it => does_as_well(outlook, it, current)) else return current
  }
}

fn does_as_well(outlook: Outlook, shorter: Forecast, current: Forecast) -> Bool {
  if shorter.plan.swaps != current.plan.swaps {
    return not protects_more(outlook, current, shorter)
  }

  not is_better(outlook, current, shorter)
}

// Puts off each rehearsal for as long as that costs nothing, so that its deadline is a real one.
fn with_late_deadlines(edit casebook: Casebook, take start: Forecast) -> Forecast {
  claim result.plan.rehearsals.size == start.plan.rehearsals.size

  outlook = casebook.outlook
  var current = start
  for number, rehearsal in copy current.plan.rehearsals {
    part = outlook.company.parts[rehearsal.part]
    for index in rehearsal.before.block + 1..outlook.blocks.size {
      seats = outlook.blocks[index].seats
      at = seats.find_where(seat => seat.role == part.role) else continue
      if not seats[at].allows_rehearsal(outlook.company, part.performer) { continue }

      put_off = Rehearsal { ..rehearsal, before: Place { block: index, seat: at } }
      if current.plan.rehearsals.has(put_off) { break }
      var plan = current.plan
      plan.rehearsals[number] = put_off
      later = casebook.follow(plan)
      if is_preferred(outlook, current, later) { break }
      current = later
    }
  }

  current
}
