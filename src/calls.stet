// The ways in which a plan's calls can be changed.
import ./forecast { Attendance, Outlook, Plan }

pub fn bookings(outlook: Outlook, slot: Size) -> List<Attendance> {
  outlook.slots[slot].booked.map(part => Attendance { slot, part })
}

// The slots with no booking that a plan has calls in.
pub fn new_calls(outlook: Outlook, plan: Plan) -> Set<Size> {
  Set.of(plan.added.map(it => it.slot).filter(slot => outlook.slots[slot].booked.is_empty()))
}

// The same plan with nobody in a slot's call.
pub fn called_off(outlook: Outlook, plan: Plan, slot: Size) -> Plan {
  less(plan, outlook.attendances(plan).filter(it => it.slot == slot))
}

// Takes some people out of their calls, whether they were added or booked. The lists are kept in
// order, so that a set of calls is one plan however it was put together.
pub fn less(plan: Plan, leaving: [Attendance]) -> Plan {
  Plan {
    ..plan,
    added: plan.added.filter(it => not leaving.has(it)),
    dropped: (copy plan.dropped + leaving.filter(it => not plan.added.has(it))).sorted(),
  }
}
