// Decides which showings and slots an update tests. They are:
// - Those on the period's days that haven't ended.
// - Later ones that overlap one of those, directly or through each other.
// - Last night's slots that haven't ended.
// - Last night's showings that are still on, if one of them overlaps one of the period's. Otherwise
//   they aren't counted, and only keep their people out of calls.
import ./casting { Span }
import ./clearance { Clearance, Day }
import ./company { Company }
import ./forecast { Outlook }
import ./listings { Draft, Times, minutes_per_day }
import ./readiness
import ./schedule { Block, are_apart, are_fully_seated }
import ./slots { Slot, has_the_stage }

// The days that were asked for. The time is `minutes_gone` into the first.
pub data Period { first: Day, last: Day, minutes_gone: Int = 0 }

// `slots` is none if there's no rehearsals.csv.
pub data Timetable { blocks: List<Block>, slots: List<Slot>?, last: Day }

// Takes the text of schedule.csv and, if there is one, rehearsals.csv.
pub fn read(
  company: Company,
  clearances: [Clearance],
  schedule_text: Str,
  rehearsals_text: Str?,
  period: Period,
) -> Timetable {
  claim if succeeds {
    are_fully_seated(company, result.blocks) and are_apart(result.blocks)
  }

  // No slot can have anyone who's on stage meanwhile.
  claim if succeeds and result.slots is some(all) {
    every slot in all { has_the_stage(result.blocks, slot.span, slot.barred) }
  }

  show_rows = listings.read(:schedule, schedule_text, period.first - 1)
  slot_rows = rehearsals_text.map(text => listings.read(:rehearsals, text, period.first - 1))
  end = period.linked_end(show_rows.spans() + (slot_rows?.spans() else []))
  now = period.now()

  // A run with --today has no clock, so a renewal today is taken to mean that last night is over.
  renewed = readiness.shows_renewed(company, clearances, period.first)
  var showings = show_rows.drafts(
    company,
    now,
    is_picked: it => period.takes_in(it, end),
    is_over: it => it.span.end <= now or (it.day < period.first and renewed.has(it.show)),
  )

  uncounted = period.split_off_uncounted(edit showings)
  blocks = schedule.arrange(company, clearances, showings)

  rows = slot_rows else return Timetable { blocks, slots: none, last: period.last }
  drafts = rows.drafts(
    company,
    now,
    is_picked: it => period.takes_in(it, end),
    is_over: it => it.span.end <= now,
  )

  Timetable { slots: slots.arrange(company, drafts, blocks, uncounted), blocks, last: period.last }
}

fn Period.now(self) -> Int { @first * minutes_per_day + @minutes_gone }

// The last day's midnight, or else the end of all that overlaps link to something that's on then.
fn Period.linked_end(self, spans: [Span]) -> Int {
  var end = (@last + 1) * minutes_per_day
  for span in spans.filter(it => it.end > end).sorted_by(it => it.start) {
    if span.start < end { end = max(end, span.end) }
  }

  end
}

// Rows outside the period's days needn't have valid times. No run can have put on a past show
// without them, and a later one may not have them yet.
fn Period.takes_in(self, row: Times, linked_end: Int) -> Bool {
  if row.day < @first { return row.span is some(span) and span.end > @now() }
  row.day <= @last or (row.start is some(start) and start < linked_end)
}

// Takes out last night's showings, unless one of them overlaps one of the period's.
fn Period.split_off_uncounted(self, edit showings: List<Draft>) -> List<Draft> {
  late = showings.filter(it => it.day < @first)
  if showings.any(it => it.day >= @first and late.any(other => other.span.overlaps(it.span))) {
    return []
  }

  showings.retain(it => it.day >= @first)
  late
}

pub fn Timetable.outlook(self, company: Company, clearances: [Clearance]) -> Outlook {
  Outlook {
    company,
    clearances,
    blocks: @blocks,
    last: @last,
    slots: @slots else [],
    keeps_to_slots: @slots is not none,
  }
}
