// Picks the rehearsals that protect the most shows.
//
// Taking the best rehearsal one at a time would miss a show that needs two or three before it gains
// anything. So this finds each show's best set of each size, and then shares the limit out among
// the shows. Every plan is judged by following it through the whole schedule.
import parallel
import ./forecast { Forecast, Outlook, Place, Plan, Rehearsal, Risk }

// How many of a show's sets of one size are grown into larger ones.
const beam_width = 8

pub fn best_plan(outlook: Outlook, max_rehearsals: Size) -> Forecast {
  without_needless(outlook, with_rehearsals(outlook, outlook.follow(Plan {}), max_rehearsals))
}

fn with_rehearsals(outlook: Outlook, start: Forecast, limit: Size) -> Forecast {
  var best: List<Forecast> = [start]  // the best plan of each size, for the shows so far
  for show in 0..outlook.company.shows.size {
    sets = best_sets(outlook, start, show, limit)
    var plans = List<Plan>()
    for earlier in best {
      for set in sets {
        rehearsals = earlier.plan.rehearsals + set
        if rehearsals.size <= limit { plans.push(Plan { ..start.plan, rehearsals }) }
      }
    }

    for found in parallel.map(plans, plan => outlook.follow(plan)) {
      match best.find_where(it => it.plan.rehearsals.size == found.plan.rehearsals.size) {
        some(at) => if found.risk < best[at].risk { best[at] = found }
        none => best.push(found)
      }
    }
  }

  best.min_by(it => (it.risk, it.plan.rehearsals.size)) else panic("it begins with one plan")
}

// One show's best set of one rehearsal, of two, and so on, for as long as more of them help.
fn best_sets(outlook: Outlook, start: Forecast, show: Size, limit: Size) -> List<List<Rehearsal>> {
  var sets = List<List<Rehearsal>>(), beam: List<Forecast> = [start]
  while sets.size < limit {
    var to_beat = Map<List<Rehearsal>, Risk>()
    for parent in beam {
      for rehearsal in worth_trying(outlook, parent, show) {
        rehearsals = (parent.plan.rehearsals + [rehearsal]).sorted_by(
          it => (it.before.block, it.before.seat, it.part)
        )
        _ = to_beat.get_or_insert(rehearsals, parent.risk)
      }
    }

    tried =
      parallel.map(to_beat.keys(), rehearsals => outlook.follow(Plan { ..start.plan, rehearsals }))
    beam = tried.filter(it => to_beat.get(it.plan.rehearsals) is some(risk) and it.risk < risk)
    beam.sort_by(it => it.risk)
    beam.truncate(beam_width)
    leader = beam.first() else break
    sets.push(leader.plan.rehearsals)
  }

  sets
}

// A rehearsal for each of a show's parts, before the first block at risk that it isn't cleared for.
// If that one's clearance would run out in turn, there's another before the next such block.
fn worth_trying(outlook: Outlook, current: Forecast, show: Size) -> List<Rehearsal> {
  company = outlook.company
  var rehearsals = List<Rehearsal>(), last_tried = Map<Size, Int>()
  for index, block in outlook.blocks {
    found = current.assessments[index]
    if found.covers.all(cover => cover == :safe) { continue }
    for at, seat in block.seats {
      role = company.roles[seat.role]
      if role.show != show { continue }
      for part in role.parts {
        performer = company.parts[part].performer
        if found.choices[at].has(performer) or company.performers[performer].is_away(seat.day) {
          continue
        }

        if last_tried.get(part) is some(day) and seat.day - day <= role.lapse_days { continue }
        last_tried[part] = seat.day
        rehearsals.push(Rehearsal { part, before: Place { block: index, seat: at } })
      }
    }
  }

  rehearsals
}

// Drops each step that the others have made unnecessary.
fn without_needless(outlook: Outlook, take start: Forecast) -> Forecast {
  var current = start
  loop {
    plans = current.plan.rehearsals.map(it => current.plan.less_rehearsal(it))
    shorter = parallel.map(plans, plan => outlook.follow(plan))
    current = shorter.first_where(it => it.risk <= current.risk) else return current
  }
}
