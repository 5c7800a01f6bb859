// The times at which each show can rehearse, and who is booked for them.
import ./casting { Span }
import ./clearance { Day }
import ./company { Company }
import ./listings { Draft }
import ./schedule { Block }

pub data Slot {
  show: Size,
  day: Day,
  span: Span,
  has_begun: Bool,
  booked: List<Size>,  // parts, with at most one for each role
  barred: List<Size>,  // performers who are on stage meanwhile, or planned in an uncounted showing
}

// `people` has everyone who's on stage at some time in `span`.
pub spec fn has_the_stage(blocks: [Block], span: Span, people: [Size]) -> Bool {
  every block in blocks {
    every seat in block.seats {
      if seat.is_on_stage and seat.planned is some(performer) and seat.span.overlaps(span) {
        people.has(performer)
      }
    }
  }
}

// Puts slots in order of their starts, and then as in roles.csv. `uncounted` has the showings that
// are on, but that no forecast will see.
pub fn arrange(
  company: Company,
  drafts: [Draft],
  blocks: [Block],
  uncounted: [Draft],
) -> List<Slot> {
  // No slot can have anyone who's on stage meanwhile.
  claim every slot in result { has_the_stage(blocks, slot.span, slot.barred) }

  drafts.sorted_by(draft => (draft.span.start, draft.show)).map(draft => Slot {
    show: draft.show,
    day: draft.day,
    span: draft.span,
    has_begun: draft.has_begun,
    booked: draft.planned.map((role, performer) => {
      company.find_part(performer, role) else panic("a row only names a role's own performers")
    }),
    barred: barred_during(blocks, uncounted, draft.span),
  })
}

fn barred_during(blocks: [Block], uncounted: [Draft], span: Span) -> List<Size> {
  claim has_the_stage(blocks, span, result)

  var people = uncounted.filter(it => it.span.overlaps(span)).flat_map(it => it.planned.values())
  for block in blocks {
    for seat in block.seats {
      if seat.performer_on_stage() is some(performer) and seat.span.overlaps(span) {
        people.push(performer)
      }
    }
  }

  people
}
