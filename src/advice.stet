// Puts a plan into words for the stage manager.
import ./forecast { Forecast, Outlook, Place, Swap }
import ./schedule

// One line for each rehearsal, the most pressing first.
pub fn rehearsals(outlook: Outlook, best: Forecast) -> List<Text> {
  best.plan.rehearsals.sorted_by(it => outlook.deadline(it).start).map(rehearsal => {
    deadline = schedule.start_text(outlook.deadline(rehearsal))
    ids = outlook.syllabus(rehearsal.part)
    changes = if ids.is_empty() { "" } else { ", with {ids.join(", ")}" }
    helped = outlook.showings_helped(best, outlook.follow(best.plan.less_rehearsal(rehearsal)))
    title = outlook.company.part_title(rehearsal.part)
    "By {deadline}, {title}{changes}: helps {helped.with_noun("show", "shows")}"
  })
}

// One line for each seat of a covered showing that wouldn't go as planned.
pub fn swaps(outlook: Outlook, best: Forecast) -> List<Text> {
  var lines = List<Text>()
  for index, block in outlook.blocks {
    found = best.assessments[index]
    for number, showing in block.showings {
      if found.covers[number] == :uncovered { continue }
      for at in showing.first_seat..showing.end_seat {
        if swap_line(outlook, best, Place { block: index, seat: at }) is some(line) {
          lines.push(line)
        }
      }
    }
  }

  lines
}

fn swap_line(outlook: Outlook, best: Forecast, place: Place) -> Text? {
  company = outlook.company
  found = best.assessments[place.block]
  seat = outlook.seat(place)
  holder = try found.cast[place.seat]
  if seat.planned == holder { return none }

  name = company.performers[holder].name
  move = "{schedule.start_text(seat.span)} {name} as {company.role_title(seat.role)}"
  is_refresher = best.plan.swaps.has(Swap { performer: holder, place })
  purpose = if is_refresher { ", to keep {name} cleared" } else { "" }

  // Filling an unplanned seat is only news if it takes someone out of a planned one.
  planned = seat.planned else {
    is_moved = outlook.blocks[place.block].seats.any(
      it => it.planned == holder and it.span.overlaps(seat.span)
    )
    return if is_refresher or is_moved { move + purpose } else { none }
  }

  reason = if is_refresher {
    purpose
  } else if company.performers[planned].is_away(seat.day) {
    ", who is away"
  } else if not found.choices[place.seat].has(planned) {
    ", who isn't cleared"
  } else {
    ", who is needed elsewhere"
  }

  "{move} instead of {company.performers[planned].name}{reason}"
}

// One line for each showing that would still be lost, by its start and then as in roles.csv.
pub fn lost_showings(outlook: Outlook, best: Forecast) -> List<Text> {
  var lines = List<Text>()
  for index, block in outlook.blocks {
    for number, showing in block.showings {
      if best.assessments[index].covers[number] != :uncovered { continue }
      name = outlook.company.shows[showing.show].name
      lines.push("{schedule.start_text(showing.span)} {name} is still not covered")
    }
  }

  lines
}

// One line for each role that would still be open or fragile in some showing.
pub fn remaining_risks(outlook: Outlook, best: Forecast) -> List<Text> {
  var counts = Map<Size, Int>()
  for index, block in outlook.blocks {
    found = best.assessments[index]
    for at, seat in block.seats {
      if found.cast[at] is none or found.is_fragile[at] { counts.increment(seat.role) }
    }
  }

  counts.map((role, count) => {
    hint = if outlook.company.roles[role].parts.size < 2 { ", and has no understudy" } else { "" }
    "{outlook.company.role_title(role)} is still at risk in {count.with_noun("show", "shows")}{hint}"
  })
}
