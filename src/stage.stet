// Tells which showings are on stage. Those go on with their planned casts, whatever else is lost.
//
// The code keeps these words apart:
// - A showing or a slot has *begun* once its start has passed, whoever is in it.
// - A showing that has begun is *on stage* if its planned cast is whole, cleared and not away. So
//   are its seats, and the performers in them.
// - Those performers are *barred* from every other seat and slot that overlaps it, under any plan.
// - Someone is *cast* in a seat by one assessment, and another plan may cast someone else.
import ./clearance { Clearance }
import ./company { Company }
import ./listings { Draft }

// Takes the showings by their starts and then as in roles.csv, which is who gets first pick of
// someone who's named in two.
pub fn mark(company: Company, clearances: [Clearance], edit in_order: List<Draft>) {
  claim in_order.size == old in_order.size
  claim every at, was in old in_order { in_order[at].span == was.span }

  // Those that have begun and haven't ended all overlap.
  var taken = Set<Size>()
  for edit draft in in_order {
    if not draft.has_begun { continue }
    people = Set.of(draft.planned.values())
    if people.size == company.shows[draft.show].roles.size
        and not taken.has_any(people)
        and draft.planned.all(
          (role, performer) => may_go_on(company, clearances, draft, role, performer)
        ) {
      draft.is_on_stage = true
      taken.add_all(people)
    }
  }
}

fn may_go_on(
  company: Company,
  clearances: [Clearance],
  draft: Draft,
  role: Size,
  performer: Size,
) -> Bool {
  part = company.find_part(performer, role) else panic("a row only names a role's own performers")
  clearances[part].is_cleared(draft.day) and not company.performers[performer].is_away(draft.day)
}
