// The times at which each show can rehearse, and who is booked for them.
import ./casting { Span }
import ./clearance { Day }
import ./company { Company }
import ./schedule { Draft, Period }

pub data Slot {
  show: Size,
  day: Day,
  span: Span,
  has_begun: Bool,
  booked: List<Size>,    // parts, with at most one for each role
  on_stage: List<Size>,  // performers who are in a showing meanwhile that no plan can recast
}

// Reads the period's slots that haven't ended, by their starts and then as in roles.csv.
// `uncounted` has the showings that are on, but that no forecast will see.
pub fn read(company: Company, text: Str, period: Period, uncounted: [Draft] = []) -> List<Slot> {
  // Last night's slot is on until it ends, whoever has been renewed since.
  by_the_clock = Period { ..period, renewed_shows: [] }
  var booked_times = Map<Size, List<Span>>()
  drafts = schedule.read_drafts(
    company,
    "rehearsals.csv",
    text,
    by_the_clock,
    (row, span, performer) => {
      edit times = booked_times.get_or_insert(performer, [])
      if times.any(it => it.overlaps(span)) {
        fail row.problem(
          "an earlier row books {company.performers[performer].name} at this time too"
        )
      }

      times.push(span)
    },
  )

  drafts.sorted_by(draft => (draft.span.start, draft.show)).map(draft => Slot {
    show: draft.show,
    day: draft.day,
    span: draft.span,
    has_begun: draft.has_begun,
    booked: draft.planned.map((role, performer) => {
      company.find_part(performer, role) else panic("a row only names a role's own performers")
    }),
    on_stage: uncounted
      .filter(it => it.span.overlaps(draft.span))
      .flat_map(it => it.planned.values()),
  })
}
