// Adds rehearsals to a plan a show at a time, in a park of any size.
//
// Taking the best rehearsal one at a time would miss a show that needs two or three before it gains
// anything. So this finds each show's best set of each size, and then shares the limit out among
// the shows. That can miss a set whose first steps look no better than others, or one that spans
// shows which compete for people.
import ./casebook { Casebook }
import ./forecast { Forecast, Outlook }
import ./plans { Place, Plan, Rehearsal }
import ./ranking { best_of, is_preferred, is_progress }

// How many of a show's sets of one size are grown into larger ones.
const beam_width = 8

// Adds to the rehearsals of `start`, up to `limit` in all.
pub fn with_rehearsals(edit casebook: Casebook, start: Forecast, limit: Size) -> Forecast {
  proved require start.plan.rehearsals.size <= limit
  claim result.plan.rehearsals.size <= limit

  outlook = casebook.outlook
  var best: List<Forecast> = [start]  // the best plan of each size, for the shows so far
  for show in 0..outlook.company.shows.size {
    invariant every found in best { found.plan.rehearsals.size <= limit }

    sets = best_sets(edit casebook, start, show, limit)
    var plans = List<Plan>()
    for earlier in best {
      invariant every plan in plans { plan.rehearsals.size <= limit }

      for set in sets {
        rehearsals = earlier.plan.rehearsals + set
        if rehearsals.size <= limit { plans.push(Plan { ..start.plan, rehearsals }) }
      }
    }

    for found in casebook.follow_all(plans) {
      match best.find_where(it => it.plan.rehearsals.size == found.plan.rehearsals.size) {
        some(at) => if is_preferred(outlook, found, best[at]) { best[at] = found }
        none => best.push(found)
      }
    }
  }

  best_of(outlook, best) else panic("it begins with one plan")
}

// One show's best set of one more rehearsal, of two, and so on, for as long as more of them help.
fn best_sets(
  edit casebook: Casebook,
  start: Forecast,
  show: Size,
  limit: Size,
) -> List<List<Rehearsal>> {
  outlook = casebook.outlook
  var sets = List<List<Rehearsal>>(), beam: List<Forecast> = [start]
  while start.plan.rehearsals.size + sets.size < limit {
    var parents = Map<List<Rehearsal>, Size>()
    for at, parent in beam {
      for rehearsal in worth_trying(outlook, parent, show) {
        _ = parents.get_or_insert(parent.plan.plus([rehearsal]).rehearsals, at)
      }
    }

    tried = casebook.follow_all(parents.keys().map(rehearsals => Plan { ..start.plan, rehearsals }))
    beam = tried.filter(it => {
      parents.get(it.plan.rehearsals) is some(at) and is_progress(outlook, it, beam[at])
    })

    leader = best_of(outlook, beam) else break
    sets.push(leader.plan.rehearsals.filter(it => not start.plan.rehearsals.has(it)))
    beam.sort_by(it => it.rank())
    beam.truncate(beam_width)
  }

  sets
}

// A rehearsal for each of a show's parts, before the first block at risk that it isn't cleared for.
// If that one's clearance would run out in turn, there's another before the next such block.
// A block whose only risk is another's lost showing is counted apart, so that it hides no later
// one.
pub fn worth_trying(outlook: Outlook, current: Forecast, show: Size) -> List<Rehearsal> {
  company = outlook.company
  var rehearsals = List<Rehearsal>(), last_tried = Map<(Size, Bool), Int>()
  for index, block in outlook.blocks {
    found = current.assessments[index]
    if found.covers.all(cover => cover == :safe) { continue }
    for at, seat in block.seats {
      role = company.roles[seat.role]
      if role.show != show { continue }
      is_for_lost = found.covers[block.showing_of(at)] == :safe and not found.covers.has(:fragile)
      for part in role.parts {
        performer = company.parts[part].performer
        if found.choices[at].has(performer) or not seat.allows_rehearsal(company, performer) {
          continue
        }

        key = (part, is_for_lost)
        if last_tried.get(key) is some(day) and seat.day - day <= role.lapse_days { continue }
        last_tried[key] = seat.day
        rehearsals.push(Rehearsal { part, before: Place { block: index, seat: at } })
      }
    }
  }

  rehearsals
}
