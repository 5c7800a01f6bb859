// The times at which each show can rehearse, and who is booked for them.
import ./casting { Span }
import ./clearance { Day }
import ./company { Company }
import ./schedule { Block, Draft, Period }

pub data Slot {
  show: Size,
  day: Day,
  span: Span,
  has_begun: Bool,
  booked: List<Size>,    // parts, with at most one for each role
  on_stage: List<Size>,  // performers who are in a showing meanwhile that no plan can recast
}

// `people` has everyone who's on stage at some time in `span`.
spec fn has_the_stage(blocks: [Block], span: Span, people: [Size]) -> Bool {
  every block in blocks {
    every seat in block.seats {
      if seat.is_on_stage and seat.planned is some(performer) and seat.span.overlaps(span) {
        people.has(performer)
      }
    }
  }
}

// Reads the period's slots that haven't ended, by their starts and then as in roles.csv.
// `uncounted` has the showings that are on, but that no forecast will see.
pub fn read(
  company: Company,
  text: Str,
  period: Period,
  blocks: [Block] = [],
  uncounted: [Draft] = [],
) -> List<Slot> {
  // No slot can have anyone who's on stage meanwhile.
  claim if succeeds {
    every slot in result { has_the_stage(blocks, slot.span, slot.on_stage) }
  }

  // Last night's slot is on until it ends, whoever has been renewed since.
  by_the_clock = Period { ..period, renewed_shows: [] }
  var booked_times = Map<Size, List<Span>>()
  drafts = schedule.read_drafts(
    company,
    "rehearsals.csv",
    text,
    by_the_clock,
    (row, span, performer) => {
      edit times = booked_times.get_or_insert(performer, [])
      if times.any(it => it.overlaps(span)) {
        fail row.problem(
          "an earlier row books {company.performers[performer].name} at this time too"
        )
      }

      times.push(span)
    },
  )

  drafts.sorted_by(draft => (draft.span.start, draft.show)).map(draft => Slot {
    show: draft.show,
    day: draft.day,
    span: draft.span,
    has_begun: draft.has_begun,
    booked: draft.planned.map((role, performer) => {
      company.find_part(performer, role) else panic("a row only names a role's own performers")
    }),
    on_stage: on_stage(blocks, uncounted, draft.span),
  })
}

fn on_stage(blocks: [Block], uncounted: [Draft], span: Span) -> List<Size> {
  claim has_the_stage(blocks, span, result)

  var people = uncounted.filter(it => it.span.overlaps(span)).flat_map(it => it.planned.values())
  for block in blocks {
    for seat in block.seats {
      if seat.player() is some(performer) and seat.span.overlaps(span) { people.push(performer) }
    }
  }

  people
}
