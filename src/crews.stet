// Picks people for one call, by what the showings after it lack. It only proposes them, and a
// forecast says whether they help.
//
// Someone who has a fragile seat is no use for another, unless their own gets a spare too. So the
// people who are picked have to form lines, each of which ends with someone who can be spared.
import ./casting { Seats }
import ./forecast { Forecast, Outlook }
import ./plans { Attendance, Place }

// The search for one showing's lines gives up after this many steps.
const most_steps = 10_000

// Someone who could be in the call. One who `displaces` another is only picked for an open seat.
pub data Candidate { attendance: Attendance, displaces: Bool }

// Returns at most one of the candidates for each role, and nobody twice.
pub fn pick(outlook: Outlook, current: Forecast, candidates: [Candidate]) -> List<Attendance> {
  company = outlook.company
  slot = outlook.slots[(candidates.first() else return []).attendance.slot]
  var showings = List<List<Need>>(), uses = Map<Attendance, (Int, Int)>()
  for index, block in outlook.blocks {
    for showing in block.showings {
      if showing.show != slot.show or showing.span.start < slot.span.end { continue }
      var needs = List<Need>()
      for seat in showing.first_seat..showing.end_seat {
        need = need_of(outlook, current, Place { block: index, seat }, candidates) else continue
        for learner in need.learners {
          edit used = uses.get_or_insert(learner.attendance, (0, 0))
          if need.is_open { used.0 += 1 } else { used.1 += 1 }
        }

        needs.push(need)
      }

      showings.push(needs.sorted_by(it => not it.is_open))
    }
  }

  // The showing that lacks most has first pick, of those who could help most often.
  var crew = List<Attendance>(), met = Set<List<Need>>()
  for needs in showings.sorted_by(needs => (-needs.count(it => it.is_open), -needs.size)) {
    if not met.add(needs) { continue }
    var left = needs.filter(need => crew.all(it => company.parts[it.part].role != need.role))
    for edit need in left {
      need.learners.retain(learner => crew.all(it => outlook.performer(it) != learner.performer))
      need.learners.sort_by(it => {
        (open, others) = uses.get(it.attendance) else panic("each learner has a use")
        (it.displaces, -open, not it.is_planned, -others)
      })
    }

    var lines = Lines { picks: List.filled(left.size, none) }
    lines.grow(left)
    crew.extend(lines.best)
  }

  crew
}

// A role that could do with another person in one showing.
data Need { role: Size, is_open: Bool, learners: List<Learner> }

// Someone whom the call would clear for it. They may be `tied_to` another of the showing's roles.
data Learner {
  attendance: Attendance,
  performer: Size,
  displaces: Bool,
  is_planned: Bool,
  tied_to: Size?,
}

fn need_of(outlook: Outlook, current: Forecast, place: Place, candidates: [Candidate]) -> Need? {
  (block, found) = (outlook.blocks[place.block], current.assessments[place.block])
  seat = block.seats[place.seat]
  rivals = block.layout.rivals[place.seat]
  is_open = found.cast[place.seat] is none

  // A seat with a spare may still need another, to free its holder for a lost showing.
  if found.cast[place.seat] is some(holder)
      and not found.is_fragile[place.seat]
      and not rivals.any(it => found.cast[it] is none and found.choices[it].has(holder)) {
    return none
  }

  var learners = List<Learner>()
  for Candidate { attendance, displaces } in candidates {
    if outlook.company.parts[attendance.part].role != seat.role or (displaces and not is_open) {
      continue
    }

    performer = outlook.performer(attendance)
    is_planned = seat.planned == performer
    lasts = seat.day - outlook.slots[attendance.slot].day
      <= outlook.clearances[attendance.part].lapse_days
    if not (lasts or is_planned)
        or found.choices[place.seat].has(performer)
        or current.called_away.has((place, performer))
        or not seat.allows_rehearsal(outlook.company, performer) {
      continue
    }

    var tied_to: Size? = none
    if rivals.first_where(it => found.cast[it] == performer and found.is_fragile[it])
        is some(held) {
      if block.showing_of(held) == block.showing_of(place.seat) {
        tied_to = block.seats[held].role
      } else if found.covers[block.showing_of(held)] != :uncovered {
        continue
      }
    }

    learners.push(Learner { attendance, performer, displaces, is_planned, tied_to })
  }

  if learners.is_empty() { none } else { Need { role: seat.role, is_open, learners } }
}

// A search for the picks that meet most needs, with open seats before the others.
data Lines {
  picks: List<Attendance?>,  // by need
  settled: List<Size> = [],  // the people who have been picked or passed over
  best: List<Attendance> = [],
  most_met: (Int, Int) = (0, 0),
  steps: Int = 0,
}

// Takes someone who can be spared, and tries them in each role that's left, and then in none.
fn Lines.grow(edit self, needs: [Need]) {
  met = count_met(needs, at => @picks[at] is not none)
  if met > @most_met {
    @most_met = met
    @best = @picks.filter_map(it => it)
  }

  // It can do no better than if everyone whom a line could still reach were spare.
  var roles = List<Size>()
  for at, need in needs {
    if @picks[at] is not none { roles.push(need.role) }
  }

  spare = @spare_people(needs, roles).flatten()
  var left = List<List<Size>>(), known = -1
  while roles.size > known {
    known = roles.size
    left = @spare_people(needs, roles)
    for at, need in needs {
      if not left[at].is_empty() { _ = roles.push_unique(need.role) }
    }
  }

  hoped = casting.cast_seats(Seats.at_once(needs.size), left, [])
  most = count_met(needs, at => @picks[at] is not none or hoped[at] is not none)
  person =
    spare.min_by(it => (not hoped.has(some(it)), spare.count(other => other == it))) else return
  @steps += 1
  @settled.push(person)
  for at in List.filled_by(needs.size, at => at).sorted_by(at => hoped[at] != person) {
    if most <= @most_met or @steps > most_steps { break }
    if not left[at].has(person) { continue }
    @picks[at] = needs[at].learners.first_where(it => it.performer == person)?.attendance
    @grow(needs)
    @picks[at] = none
  }

  if most > @most_met and @steps <= most_steps { @grow(needs) }
  _ = @settled.pop()
}

// Who could be picked for each need that's left, if some roles had new people.
fn Lines.spare_people(self, needs: [Need], roles: [Size]) -> List<List<Size>> {
  List.filled_by(needs.size, at => {
    if @picks[at] is not none { return [] }
    needs[at].learners
      .filter(
        it => not @settled.has(it.performer) and (it.tied_to.map(role => roles.has(role)) else true)
      )
      .map(it => it.performer)
  })
}

// How many of the open seats are met, and how many needs in all.
fn count_met(needs: [Need], is_met: fn(Size) -> Bool) -> (Int, Int) {
  met = List.filled_by(needs.size, at => at).filter(at => is_met(at))
  (met.count(at => needs[at].is_open), met.size)
}
