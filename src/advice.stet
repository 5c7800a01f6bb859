// Puts a plan into words for the stage manager.
import parallel
import ./calls
import ./casebook { Baseline }
import ./forecast { Forecast, Outlook }
import ./plans { Attendance, Place, Swap }
import ./ranking { showings_helped }
import ./schedule { Seat }
import ./scope { Scope }

// One line for each rehearsal, the most pressing first.
pub fn rehearsals(outlook: Outlook, best: Forecast, scope: Scope = :whole_park) -> List<Text> {
  shown = best.plan.rehearsals.filter(it => scope.has_part(outlook.company, it.part))
  shown.sorted_by(it => outlook.deadline(it).start).map(rehearsal => {
    deadline = schedule.start_text(outlook.deadline(rehearsal))
    changes = with_changes(outlook, rehearsal.part)
    helped = showings_helped(outlook, best, outlook.follow(best.plan.less_rehearsal(rehearsal)))
    title = outlook.company.part_title(rehearsal.part)
    "By {deadline}, {title}{changes}: helps {helped.with_noun("show", "shows")}"
  })
}

fn with_changes(outlook: Outlook, part: Size) -> Text {
  ids = outlook.syllabus(part)
  if ids.is_empty() { "" } else { ", with {ids.join(", ")}" }
}

// The lines for each slot that has a booking or a new call.
pub fn call_sheet(outlook: Outlook, best: Forecast, scope: Scope) -> List<Text> {
  baseline = Baseline(outlook, best.plan)
  lines = parallel.filled_by(outlook.slots.size, slot => {
    if scope.has_show(outlook.slots[slot].show) { call_lines(outlook, baseline, slot) } else { [] }
  })

  lines.flatten()
}

fn call_lines(outlook: Outlook, baseline: Baseline, number: Size) -> List<Text> {
  best = baseline.forecast
  company = outlook.company
  slot = outlook.slots[number]
  people = calls.bookings(outlook, number) + best.plan.added.filter(it => it.slot == number)
  if people.is_empty() { return [] }

  times = "{schedule.start_text(slot.span)} to {schedule.clock_text(slot.span.end)}"
  helped =
    showings_helped(outlook, best, baseline.follow(calls.called_off(outlook, best.plan, number)))
  var lines: List<Text> = [
    "{times} {company.shows[slot.show].name}: helps {helped.with_noun("show", "shows")}",
  ]
  for it in people.sorted_by(it => company.parts[it.part].role) {
    name = company.performers[outlook.performer(it)].name
    role = company.roles[company.parts[it.part].role].name
    lines.push("  {name} as {role}{with_changes(outlook, it.part)}{mark(outlook, best, it)}")
  }

  lines
}

fn mark(outlook: Outlook, best: Forecast, attendance: Attendance) -> Str {
  if best.plan.added.has(attendance) { return "" }
  if outlook.is_away(attendance) { return " (booked, but away)" }
  if outlook.attendances(best.plan).has(attendance) { " (booked)" } else { " (drop this booking)" }
}

// One line for each seat of a covered showing that wouldn't go as planned.
pub fn swaps(outlook: Outlook, best: Forecast, scope: Scope = :whole_park) -> List<Text> {
  outlook.swapped_seats(best)
    .filter(place => scope.has_role(outlook.company, outlook.seat(place).role))
    .map(place => swap_line(outlook, best, place))
}

fn swap_line(outlook: Outlook, best: Forecast, place: Place) -> Text {
  company = outlook.company
  found = best.assessments[place.block]
  seat = outlook.seat(place)
  holder = found.cast[place.seat] else panic("someone takes a seat that's swapped")
  name = company.performers[holder].name
  move = "{schedule.start_text(seat.span)} {name} as {company.role_title(seat.role)}"
  is_refresher = best.plan.swaps.has(Swap { performer: holder, place })
  purpose = if is_refresher { ", to keep {name} cleared" } else { "" }
  planned = seat.planned else return move + purpose
  reason = if is_refresher {
    purpose
  } else if company.performers[planned].is_away(seat.day) {
    ", who is away"
  } else if best.called_away.has((place, planned)) {
    ", who is in rehearsal"
  } else if not found.choices[place.seat].has(planned)
      and not is_only_barred(outlook, seat, planned) {
    ", who isn't cleared"
  } else {
    ", who is needed elsewhere"
  }

  "{move} instead of {company.performers[planned].name}{reason}"
}

// Whether they're cleared for a seat, but on stage in another. No plan can clear them before that.
fn is_only_barred(outlook: Outlook, seat: Seat, performer: Size) -> Bool {
  seat.barred.has(performer)
    and outlook.company.find_part(performer, seat.role) is some(part)
    and outlook.clearances[part].is_cleared(seat.day)
}

// One line for each showing that would still be lost, by its start and then as in roles.csv.
pub fn lost_showings(outlook: Outlook, best: Forecast, scope: Scope = :whole_park) -> List<Text> {
  var lines = List<Text>()
  for index, block in outlook.blocks {
    for number, showing in block.showings {
      if best.assessments[index].covers[number] != :uncovered or not scope.has_show(showing.show) {
        continue
      }

      name = outlook.company.shows[showing.show].name
      has_slot =
        outlook.slots.any(it => it.show == showing.show and it.span.end <= showing.span.start)
      hint = if outlook.keeps_to_slots and not has_slot { ", and has no slot in time" } else { "" }
      lines.push("{schedule.start_text(showing.span)} {name} is still not covered{hint}")
    }
  }

  lines
}

// One line for each role that would still be open or fragile in some showing.
pub fn remaining_risks(outlook: Outlook, best: Forecast) -> List<Text> {
  var counts = Map<Size, Int>()
  for index, block in outlook.blocks {
    found = best.assessments[index]
    for at, seat in block.seats {
      if found.cast[at] is none or found.is_fragile[at] { counts.increment(seat.role) }
    }
  }

  counts.map((role, count) => {
    hint = if outlook.company.roles[role].parts.size < 2 { ", and has no understudy" } else { "" }
    "{outlook.company.role_title(role)} is still at risk in {count.with_noun("show", "shows")}{hint}"
  })
}
