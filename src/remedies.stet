// Builds a plan out of remedies, in a park of any size. A remedy is a set of rehearsals that
// together would save a showing or make it safe, whichever shows they're in.
//
// The remedies that promise most are tried first. In a large park the rest are left out, so this
// can miss a better plan.
import parallel
import ./aims { Aim, Exposure }
import ./casebook { Casebook }
import ./company { Part }
import ./coverage { Cover }
import ./exhaustive { most_rehearsals, most_showings }
import ./forecast { Forecast, Outlook }
import ./plans { Place, Plan, Rehearsal }
import ./ranking { best_of, is_preferred }
import ./schedule { Block }

// How many seats may be cast in all, for each of the first three sizes of plan. Larger sizes get
// less and less, so that a high limit doesn't make the search slow.
const effort = 1_000_000

// How many plans of each size are tried, however large the park is.
const least_width = 32

pub fn combine(edit casebook: Casebook, start: Forecast, limit: Size) -> Forecast {
  proved require start.plan.rehearsals.is_empty()
  claim result.plan.rehearsals.size <= limit

  outlook = casebook.outlook
  var best = copy start, parents: List<Forecast> = [start]
  var untried = Map<Plan, Exposure>()  // with the exposure that each promises
  for size in 1..=limit {
    width = max(effort / outlook.cost() / max(size + 1 - most_rehearsals, 1).pow(3), least_width)
    room = limit - size + 1

    // Long remedies are many, so they're only sought for the leading plan. Where there are many
    // others, they share the width.
    proposed = parallel.filled_by(parents.size, at => {
      if at == 0 { return proposals_for(outlook, parents[at], room, width) }
      share = width / max(parents.size / 16, 1)
      proposals_for(outlook, parents[at], min(room, most_rehearsals), share)
    })

    for proposals in proposed {
      for (plan, promised) in proposals {
        edit least = untried.get_or_insert(plan, promised)
        least = min(least, promised)
      }
    }

    if untried.is_empty() { break }
    due = untried.entry_list()
      .filter(it => it.key.rehearsals.size == size)
      .sorted_by(it => it.value)
    untried.retain((plan, _) => plan.rehearsals.size > size)
    parents = leaders(edit casebook, due.first_items(width).map(it => it.key), width / 32)
    if best_of(outlook, parents) is some(leader) and is_preferred(outlook, leader, best) {
      best = leader
    }
  }

  best
}

// The plans that turn out best. Forecasts are large, so only theirs are kept.
fn leaders(edit casebook: Casebook, plans: [Plan], count: Size) -> List<Forecast> {
  claim every found in result { plans.has(found.plan) }

  ranks = casebook.ranks(plans)
  in_order = List.filled_by(plans.size, at => at).sorted_by(at => ranks[at])
  parallel.map(in_order.first_items(count), at => casebook.consult(plans[at]))
}

// What meeting an aim would take off the exposure. Goals with the same `block` and `showing` are
// alternatives, so only the best of them counts.
data Goal { block: Size, showing: Size, gain: Exposure }

// Adds each remedy of up to `room` rehearsals to a plan, and says what exposure that promises.
fn proposals_for(
  outlook: Outlook,
  current: Forecast,
  room: Size,
  width: Size,
) -> List<(Plan, Exposure)> {
  // The same aim comes up each time that the same shows are on, and is only worked out once.
  wanted = goals_by_aim(outlook, current).entry_list()
  found = parallel.map(wanted, it => it.key.remedies(room, max(width / wanted.size, 16)))
  var goals_met = Map<List<Size>, List<Goal>>()
  for at, remedies in found {
    for parts in remedies { goals_met.get_or_insert(parts, []).extend(wanted[at].value) }
  }

  // A goal that's missed with no bottleneck depends on who is cast where. Any rehearsal in its
  // block could change that, but a long block has too many to try.
  for goal in goals_met.swap_remove([]) else [] {
    block = outlook.blocks[goal.block]
    if block.showings.size > most_showings { continue }
    for part in block.seats.flat_map(seat => outlook.company.roles[seat.role].parts) {
      if first_needed(outlook, current, part, goal.block) is not none {
        goals_met.get_or_insert([part], []).push(goal)
      }
    }
  }

  goals_met.map((parts, goals) => timings(outlook, current, parts, goals)).flatten()
}

// A remedy can be held on any day that it meets a goal. A later one lasts longer, and leaves time
// for an understudy to go on and stay cleared.
fn timings(
  outlook: Outlook,
  current: Forecast,
  parts: [Size],
  goals: [Goal],
) -> List<(Plan, Exposure)> {
  var in_order = goals.sorted_by(it => (it.block, it.showing, -it.gain.0, -it.gain.1))
  in_order.dedup_by(it => (it.block, it.showing))
  days = in_order.map(goal => outlook.blocks[goal.block].showings[0].day)

  var proposals = List<(Plan, Exposure)>()
  for at, goal in in_order {
    if at > 0 and days[at - 1] == days[at] { continue }
    promised = (
      current.risk.uncovered - in_order[at..].sum(it => it.gain.0),
      current.risk.not_safe - in_order[at..].sum(it => it.gain.1),
    )

    rehearsals = parts.map(part => {
      first_needed(outlook, current, part, goal.block)
        else panic("a remedy's parts each fill a need")
    })

    proposals.push((current.plan.plus(rehearsals), promised))
  }

  proposals
}

// A rehearsal before the first of a block's seats that it would clear someone for.
fn first_needed(outlook: Outlook, current: Forecast, part: Size, block: Size) -> Rehearsal? {
  Part { performer, role } = outlook.company.parts[part]
  for at, seat in outlook.blocks[block].seats {
    if seat.role == role
        and not current.assessments[block].choices[at].has(performer)
        and seat.allows_rehearsal(outlook.company, performer) {
      return Rehearsal { part, before: Place { block, seat: at } }
    }
  }

  none
}

fn goals_by_aim(outlook: Outlook, current: Forecast) -> Map<Aim, List<Goal>> {
  var goals = Map<Aim, List<Goal>>()
  for index, block in outlook.blocks {
    found = current.assessments[index]
    for (showing, covers, gain) in improvements(block, found.covers) {
      aim = Aim(outlook.company, block, found.choices, covers)
      goals.get_or_insert(aim, []).push(Goal { block: index, showing, gain })
    }
  }

  goals
}

// The ways in which a block could fare better, each with its goal's showing and gain. A long block
// has too many to list, so there each showing goes one better while those that overlap it still go
// on.
fn improvements(block: Block, now: [Cover]) -> List<(Size, List<Cover>, Exposure)> {
  var found = List<(Size, List<Cover>, Exposure)>()
  if now.size <= most_showings {
    before = aims.exposure(now)
    for covers in aims.outcomes(now.size) {
      after = aims.exposure(covers)
      if after < before {
        found.push((0, covers, (before.0 - after.0, before.1 - after.1)))
      }
    }

    return found
  }

  for number, showing in block.showings {
    if now[number] == :safe { continue }
    var covers: List<Cover> = List.filled_by(now.size, at => {
      if now[at] != :uncovered and block.showings[at].span.overlaps(showing.span) {
        :fragile
      } else {
        :uncovered
      }
    })

    is_lost = now[number] == :uncovered
    covers[number] = if is_lost { :fragile } else { :safe }
    found.push((number, covers, if is_lost { (1, 0) } else { (0, 1) }))
  }

  found
}
