// Tidies the plan that a search ends at, so that it asks for nothing needless or too soon.
import parallel
import ./calls
import ./casebook { Casebook }
import ./forecast { Forecast, Outlook }
import ./plans { Place, Rehearsal }
import ./ranking { is_better, is_preferred, protects_more }

pub fn tidied(edit casebook: Casebook, take start: Forecast) -> Forecast {
  // A rehearsal that's put off lasts longer, which can make a later one needless.
  lean = without_needless(edit casebook, start)
  late = with_late_deadlines(edit casebook, lean)
  without_needless(edit casebook, late)
}

// Drops each step that the others have made unnecessary, and each swap that's only for the sake of
// a lost showing that overlaps others.
pub fn without_needless(edit casebook: Casebook, take start: Forecast) -> Forecast {
  claim result.plan.rehearsals.size <= start.plan.rehearsals.size
  claim every rehearsal in result.plan.rehearsals {
    is_better(
      casebook.outlook,
      result,
      casebook.outlook.follow(result.plan.less_rehearsal(rehearsal)),
    )
  }

  claim every it in result.plan.added {
    is_better(
      casebook.outlook,
      result,
      casebook.outlook.follow(calls.less(casebook.outlook, result.plan, [it])),
    )
  }

  outlook = casebook.outlook
  var current = start
  loop {
    plans = current.plan.rehearsals.map(it => current.plan.less_rehearsal(it))
      + current.plan.added.map(it => calls.less(outlook, current.plan, [it]))
      + current.plan.dropped.map(it => calls.plus(outlook, current.plan, [it]))
      + current.plan.swaps.map(it => current.plan.less_swap(it))
    if casebook.follow_all(plans).first_where(it => does_as_well(outlook, it, current))
        is some(it) {
      current = it
      continue
    }

    // What's claimed doesn't rest on the casebook, so the last look is a fresh one.
    shorter = parallel.map(plans, plan => outlook.follow(plan))
    current = shorter.first_where(it => does_as_well(outlook, it, current)) else return current
  }
}

fn does_as_well(outlook: Outlook, shorter: Forecast, current: Forecast) -> Bool {
  if shorter.plan.swaps != current.plan.swaps {
    return not protects_more(outlook, current, shorter)
  }

  not is_better(outlook, current, shorter)
}

// Puts off each rehearsal for as long as that costs nothing, so that its deadline is a real one.
fn with_late_deadlines(edit casebook: Casebook, take start: Forecast) -> Forecast {
  claim result.plan.rehearsals.size == start.plan.rehearsals.size

  outlook = casebook.outlook
  var current = start
  for number, rehearsal in copy current.plan.rehearsals {
    part = outlook.company.parts[rehearsal.part]
    for index in rehearsal.before.block + 1..outlook.blocks.size {
      seats = outlook.blocks[index].seats
      at = seats.find_where(seat => seat.role == part.role) else continue
      if not seats[at].allows_rehearsal(outlook.company, part.performer) { continue }

      put_off = Rehearsal { ..rehearsal, before: Place { block: index, seat: at } }
      if current.plan.rehearsals.has(put_off) { break }
      var plan = current.plan
      plan.rehearsals[number] = put_off
      later = casebook.follow(plan)
      if is_preferred(outlook, current, later) { break }
      current = later
    }
  }

  current
}
