// Puts a plan into words for the stage manager.
import ./forecast { Forecast, Outlook }
import ./schedule

// One line for each rehearsal, the most pressing first.
pub fn rehearsals(outlook: Outlook, best: Forecast) -> List<Text> {
  best.plan.rehearsals.sorted_by(it => outlook.seat(it.before).span.start).map(rehearsal => {
    deadline = schedule.start_text(outlook.seat(rehearsal.before).span)
    ids = outlook.syllabus(rehearsal.part)
    changes = if ids.is_empty() { "" } else { ", with {ids.join(", ")}" }
    helped = outlook.showings_helped(best, outlook.follow(best.plan.less_rehearsal(rehearsal)))
    title = outlook.company.part_title(rehearsal.part)
    "By {deadline}, {title}{changes}: helps {helped.with_noun("show", "shows")}"
  })
}

// One line for each role that would still be open or fragile in some showing.
pub fn remaining_risks(outlook: Outlook, best: Forecast) -> List<Text> {
  var counts = Map<Size, Int>()
  for index, block in outlook.blocks {
    found = best.assessments[index]
    for at, seat in block.seats {
      if found.cast[at] is none or found.is_fragile[at] { counts.increment(seat.role) }
    }
  }

  counts.map((role, count) => {
    hint = if outlook.company.roles[role].parts.size < 2 { ", and has no understudy" } else { "" }
    "{outlook.company.role_title(role)} is still at risk in {count.with_noun("show", "shows")}{hint}"
  })
}
