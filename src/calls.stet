// The ways in which a plan's calls can be changed.
import ./casting { Span }
import ./forecast { Outlook }
import ./plans { Attendance, Plan }

pub fn bookings(outlook: Outlook, slot: Size) -> List<Attendance> {
  outlook.slots[slot].booked.map(part => Attendance { slot, part })
}

// The slots with no booking that a plan has calls in.
pub fn new_calls(outlook: Outlook, plan: Plan) -> Set<Size> {
  Set.of(plan.added.map(it => it.slot).filter(slot => outlook.slots[slot].booked.is_empty()))
}

// The same plan with nobody in a slot's call.
pub fn called_off(outlook: Outlook, plan: Plan, slot: Size) -> Plan {
  less(outlook, plan, outlook.attendances(plan).filter(it => it.slot == slot))
}

// Takes some people out of their calls, whether they were added or booked. The lists are kept in
// order, so that a set of calls is one plan however it was put together.
pub fn less(outlook: Outlook, plan: Plan, leaving: [Attendance]) -> Plan {
  claim result.rehearsals == plan.rehearsals and result.swaps == plan.swaps
  claim every it: Attendance {
    outlook.attends(result, it) == (outlook.attends(plan, it) and not leaving.has(it))
  }

  booked = leaving.filter(it => is_booked(outlook, it) and not plan.dropped.has(it))
  Plan {
    ..plan,
    added: plan.added.filter(it => not leaving.has(it)),
    dropped: (copy plan.dropped + booked).sorted(),
  }
}

// Puts in people who don't clash with each other, and takes out whoever is in their way.
pub fn plus(outlook: Outlook, plan: Plan, joining: [Attendance]) -> Plan {
  claim result.rehearsals == plan.rehearsals and result.swaps == plan.swaps

  in_the_way = outlook.attendances(plan).filter(it => joining.any(new => clashes(outlook, it, new)))
  var next = less(outlook, plan, in_the_way)
  next.dropped.retain(it => not joining.has(it))
  next.added.extend(joining.filter(it => not is_booked(outlook, it)))
  next.added.sort()
  next
}

fn is_booked(outlook: Outlook, it: Attendance) -> Bool {
  outlook.slots[it.slot].booked.has(it.part)
}

// Whether they're for one role in one call, or would have someone in two places at once.
pub fn clashes(outlook: Outlook, one: Attendance, other: Attendance) -> Bool {
  (own, others) = (outlook.company.parts[one.part], outlook.company.parts[other.part])
  (one.slot == other.slot and own.role == others.role)
    or (own.performer == others.performer
      and outlook.slots[one.slot].span.overlaps(outlook.slots[other.slot].span))
}

// For each slot, who may be added to it.
pub fn joinable(outlook: Outlook) -> List<List<Attendance>> {
  company = outlook.company
  busy = cast_in_begun_showings(outlook)
  List.filled_by(outlook.slots.size, number => {
    slot = outlook.slots[number]
    if slot.has_begun { return [] }
    company.shows[slot.show].roles
      .flat_map(role => company.roles[role].parts)
      .map(part => Attendance { slot: number, part })
      .filter(it => not slot.booked.has(it.part) and outlook.can_attend(it))
      .filter(it => {
        not busy.any(
          ((span, performer)) => performer == outlook.performer(it) and span.overlaps(slot.span)
        )
      })
  })
}

// Who is cast in the covered showings that have begun, and for how long. Unlike a slot's `barred`,
// this takes in the showings that aren't on stage, such as one that a stand-in is covering.
fn cast_in_begun_showings(outlook: Outlook) -> List<(Span, Size)> {
  var busy = List<(Span, Size)>()
  for index, found in outlook.follow(Plan {}).assessments {
    block = outlook.blocks[index]
    for at, seat in block.seats {
      if seat.has_begun
          and found.covers[block.showing_of(at)] != :uncovered
          and found.cast[at] is some(performer) {
        busy.push((seat.span, performer))
      }
    }
  }

  busy
}
