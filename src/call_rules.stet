// The rules that every plan of calls keeps, however it was found.
import ./calls
import ./forecast { Outlook }
import ./plans { Attendance, Plan }

// They're listed for a role in the slot's show, and are neither away nor on stage.
spec fn belongs(outlook: Outlook, it: Attendance) -> Bool {
  outlook.is_able(it)
    and outlook.company.roles[outlook.company.parts[it.part].role].show
      == outlook.slots[it.slot].show
}

// Two places in calls aren't for one role in one slot, or for one person at one time.
spec fn go_together(outlook: Outlook, one: Attendance, other: Attendance) -> Bool {
  outlook.company.parts.get(one.part) is some(own)
    and outlook.company.parts.get(other.part) is some(others)
    and outlook.slots.get(one.slot) is some(first)
    and outlook.slots.get(other.slot) is some(second)
    and (one.slot != other.slot or own.role != others.role)
    and (own.performer != others.performer
      or first.span.end <= second.span.start
      or second.span.end <= first.span.start)
}

// Nobody is in two calls at once, or in one on a day away. A slot that has begun takes nobody new,
// and no more than `limit` slots with no booking are used.
pub spec fn can_be_held(outlook: Outlook, plan: Plan, limit: Size) -> Bool {
  plan.rehearsals.is_empty()
    and (every one: Attendance {
      if outlook.attends(plan, one) {
        belongs(outlook, one) and every other: Attendance {
          if outlook.attends(plan, other) and other != one { go_together(outlook, one, other) }
        }
      }
    })
    and (every it in plan.added {
      outlook.slots.get(it.slot) is some(slot) and not slot.has_begun
    })
    and range_list(0, outlook.slots.size).count(number => is_new_call(outlook, plan, number))
      <= limit
}

spec fn is_new_call(outlook: Outlook, plan: Plan, number: Int) -> Bool {
  0 <= number < outlook.slots.size
    and outlook.slots[number].booked.is_empty()
    and any it in plan.added { it.slot == number }
}

// The searches only make plans that keep the rules, so one that doesn't is a bug, and stops the
// run.
pub fn check(outlook: Outlook, plan: Plan, limit: Size) {
  claim can_be_held(outlook, plan, limit)

  company = outlook.company
  everyone = outlook.attendances(plan)
  if not everyone.all(
    it => outlook.can_attend(it)
      and company.roles[company.parts[it.part].role].show == outlook.slots[it.slot].show
  ) {
    panic("a call only has people who can be there, in its own show's roles")
  }

  if everyone.any(
    one => everyone.any(other => other != one and calls.clashes(outlook, one, other))
  ) {
    panic("nobody is in two calls at once, and a call has one person for a role")
  }

  if not plan.rehearsals.is_empty() or plan.added.any(it => outlook.slots[it.slot].has_begun) {
    panic("people are only added to slots that are still to come")
  }

  var new_calls = 0
  for number, slot in outlook.slots {
    invariant new_calls == range_list(0, number).count(it => is_new_call(outlook, plan, it))

    if slot.booked.is_empty() and plan.added.any(it => it.slot == number) { new_calls += 1 }
  }

  if new_calls > limit { panic("there's time for each new call") }
}
