// Picks the rehearsals or calls, and the swaps, that protect the most shows. This module chooses
// which searches run. They only propose plans, and each is judged by following it through the whole
// schedule, in `forecast`, and compared by `ranking`.
//
// Without rehearsals.csv they run in this order. The last two are skipped if every show is safe.
// 1. `swap_search` puts people on to keep them cleared.
// 2. `rehearsal_sets` adds rehearsals a show at a time.
// 3. `remedies` looks across shows, and keeps README.md's promise that rehearsals which only help
//    together are suggested together.
// 4. `exhaustive` tries every choice in a small park, and keeps the promise of the best rehearsals
//    for up to three shows at once. It and `remedies` ask `aims` which rehearsals could help.
//
// With rehearsals.csv, these run instead.
// 1. `swap_search`, as above.
// 2. `call_search` builds a plan a call at a time, and asks `crews` whom to call. They keep the
//    promise of two calls that make a restaged show safe.
// 3. `call_trials` reworks that plan.
// 4. `all_calls` tries every plan if there are few enough, and keeps the promise of the best calls
//    for one day's shows.
//
// Either way, `tidying` then keeps the promise that all that's asked for is needed, and
// `call_rules` checks any calls. If `hopeless` finds shows that nothing could save, it all runs
// again without them.
import ./all_calls
import ./call_rules
import ./call_search { Search }
import ./call_trials
import ./calls
import ./casebook { Casebook }
import ./exhaustive
import ./forecast { Forecast, Outlook }
import ./hopeless
import ./plans { Plan }
import ./ranking { is_better, protects_more }
import ./rehearsal_sets { with_rehearsals }
import ./remedies
import ./schedule
import ./swap_search { with_swaps }
import ./tidying { tidied, without_needless }

pub fn best_plan(outlook: Outlook, max_rehearsals: Size) -> Forecast {
  claim result.plan.rehearsals.size <= max_rehearsals
  claim every rehearsal in result.plan.rehearsals {
    is_better(outlook, result, outlook.follow(result.plan.less_rehearsal(rehearsal)))
  }

  claim every it in result.plan.added {
    is_better(outlook, result, outlook.follow(calls.less(outlook, result.plan, [it])))
  }

  claim if outlook.keeps_to_slots { call_rules.can_be_held(outlook, result.plan, max_rehearsals) }

  best = search(outlook, max_rehearsals)
  beyond_saving = hopeless.beyond_saving(outlook, best, max_rehearsals)
  if beyond_saving.is_empty() or beyond_saving.size == best.risk.uncovered { return best }

  // A lost showing's roles break ties between plans, but mustn't decide which others go on.
  var casebook = Casebook(outlook)
  fair = without_needless(
    edit casebook,
    outlook.follow(plan_without(outlook, beyond_saving, max_rehearsals)),
  )
  if outlook.keeps_to_slots { call_rules.check(outlook, fair.plan, max_rehearsals) }
  if fair.losses() == best.losses() or fair.main_counts() > best.main_counts() {
    best
  } else {
    fair
  }
}

// The plan that would be picked if some showings, as (block, showing), weren't scheduled.
fn plan_without(outlook: Outlook, dropped: Set<(Size, Size)>, limit: Size) -> Plan {
  claim result.rehearsals.size <= limit

  blocks = schedule.without(outlook.company, outlook.blocks, dropped)
  plan = search(Outlook { ..outlook, blocks }, limit).plan
  hopeless.in_whole_schedule(outlook, dropped, blocks, plan)
}

fn search(outlook: Outlook, max_rehearsals: Size) -> Forecast {
  claim result.plan.rehearsals.size <= max_rehearsals
  claim every rehearsal in result.plan.rehearsals {
    is_better(outlook, result, outlook.follow(result.plan.less_rehearsal(rehearsal)))
  }

  claim every it in result.plan.added {
    is_better(outlook, result, outlook.follow(calls.less(outlook, result.plan, [it])))
  }

  claim if outlook.keeps_to_slots { call_rules.can_be_held(outlook, result.plan, max_rehearsals) }

  if outlook.keeps_to_slots { return search_slots(outlook, max_rehearsals) }

  var casebook = Casebook(outlook)
  by_show = tidied(edit casebook, show_by_show(edit casebook, max_rehearsals))
  if by_show.risk.not_safe == 0 { return by_show }
  joint = together(edit casebook, by_show, max_rehearsals) else return by_show

  // Where no shows overlap, the first plan stands unless another saves a show or makes one safe.
  if outlook.blocks.all(block => block.showings.size == 1)
      and joint.main_counts() >= by_show.main_counts() {
    return by_show
  }

  // Rehearsals that are left over may still give some role a spare.
  topped_up = with_rehearsals(edit casebook, joint, max_rehearsals)
  tidied(edit casebook, with_swaps(edit casebook, topped_up))
}

// `limit` is for the calls in slots that have no booking.
fn search_slots(outlook: Outlook, limit: Size) -> Forecast {
  // Booked slots and swaps come first, since they use up no call.
  moves = Search(outlook)
  var casebook = Casebook(outlook)
  swapped = with_swaps(edit casebook, moves.grown(Plan {}, 0))
  var best = call_trials.improve(outlook, moves.grown(swapped.plan, limit), limit)
  swaps = copy best.plan.swaps
  best = all_calls.improve(outlook, best, swaps, limit)
  if not swaps.is_empty() { best = all_calls.improve(outlook, best, [], limit) }

  // A call may make another swap possible, and that may free a place in a call for someone else.
  if best.plan != swapped.plan {
    again = with_swaps(edit casebook, best)
    if again.plan != best.plan { best = moves.grown(again.plan, limit) }
  }

  lean = without_needless(edit casebook, best)
  call_rules.check(outlook, lean.plan, limit)
  lean
}

// Looks across all the shows at once for a plan that protects more than `known`.
fn together(edit casebook: Casebook, known: Forecast, limit: Size) -> Forecast? {
  proved require known.plan.rehearsals.size <= limit
  claim if result is some(found) { found.plan.rehearsals.size <= limit }

  outlook = casebook.outlook
  swaps = known.plan.swaps
  start = casebook.follow(Plan { swaps })
  var best = remedies.combine(edit casebook, start, limit)
  if not protects_more(outlook, best, known) { best = known }
  best = exhaustive.improve(outlook, best, swaps, limit)
  if not swaps.is_empty() { best = exhaustive.improve(outlook, best, [], limit) }
  if best.plan == known.plan { none } else { best }
}

fn show_by_show(edit casebook: Casebook, max_rehearsals: Size) -> Forecast {
  claim result.plan.rehearsals.size <= max_rehearsals

  // Swaps come first, since they use up no rehearsal.
  idle = casebook.follow(Plan {})
  swapped = with_swaps(edit casebook, idle)
  rehearsed = with_rehearsals(edit casebook, swapped, max_rehearsals)

  // A rehearsal may make another swap possible, and that may free a rehearsal for someone else.
  var best = with_swaps(edit casebook, rehearsed)
  if best.plan != rehearsed.plan {
    afresh = casebook.follow(Plan { swaps: best.plan.swaps })
    again = with_rehearsals(edit casebook, afresh, max_rehearsals)
    if is_better(casebook.outlook, again, best) { best = again }
  }

  best
}
