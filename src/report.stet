// Puts what was found into words for the stage manager.
import printf
import time
import unicode
import ./advice
import ./casting { Span }
import ./clearance { Change, Clearance, Day }
import ./company { Company }
import ./coverage { Assessment, Cover }
import ./folder { Books }
import ./forecast { Forecast, Outlook }
import ./memory { PartKey }
import ./readiness
import ./schedule { Block, Seat }
import ./scope { Scope }

fn date(day: Day) -> time.Date { time.Date.from_day_number(day) }

fn change_ids(changes: [Change]) -> Text { changes.map(change => change.id).join(", ") }

// Returns a heading with its lines indented below it, or nothing if there are no lines.
fn section(heading: Str, lines: [Text]) -> Text {
  if lines.is_empty() { return "" }
  "\n{heading}\n" + lines.map(line => "  {printf.replace_control_chars(line)}\n").join("")
}

// `review` and `best` are the whole park's, and the report has their lines for the books' scope.
pub fn update(books: Books, outlook: Outlook, review: [Assessment], best: Forecast) -> Text {
  blocks = outlook.blocks
  counts = tally(books.scope, blocks, review)
  "{subject(books)} from {books.today} to {date(outlook.last)}, on today's clearances: {counts}\n"
    + section("Corrections", corrections(books))
    + section("New lapses", or_none(new_lapses(books)))
    + section("Went on uncleared", went_on_uncleared(books))
    + section("Missed changes", or_none(missed_changes(books)))
    + section("Planned, but not cleared for that day", uncleared_plans(books, blocks))
    + section("Shows that can't be cast", open_roles(books, blocks, review))
    + section("Fragile roles", or_none(fragile_roles(books, blocks, review)))
    + rehearsals(outlook, best, books.scope)
    + section("Suggested swaps", or_none(advice.swaps(outlook, best, books.scope)))
    + section("If that's done, and the shows go on as cast", outcome(outlook, best, books.scope))
}

fn subject(books: Books) -> Text {
  match books.scope {
    :whole_park => "Shows"
    :one_show(show) => printf.replace_control_chars(books.company.shows[show].name)
  }
}

fn outcome(outlook: Outlook, best: Forecast, scope: Scope) -> List<Text> {
  lost = advice.lost_showings(outlook, best, scope)
  if scope != :whole_park { return lost }
  [tally(scope, outlook.blocks, best.assessments)] + lost + advice.remaining_risks(outlook, best)
}

fn rehearsals(outlook: Outlook, best: Forecast, scope: Scope) -> Text {
  if outlook.keeps_to_slots {
    section("Rehearsal calls", or_none(advice.call_sheet(outlook, best, scope)))
  } else {
    section("Suggested rehearsals", or_none(advice.rehearsals(outlook, best, scope)))
  }
}

fn shows_from(times: [Span]) -> Text {
  "for {times.size.with_noun("show", "shows")} from {schedule.start_text(times[0])}"
}

// Such as "2 safe, 4 fragile, 2 not covered".
fn tally(scope: Scope, blocks: [Block], assessments: [Assessment]) -> Text {
  var covers = List<Cover>()
  for index, block in blocks {
    for number, showing in block.showings {
      if scope.has_show(showing.show) { covers.push(assessments[index].covers[number]) }
    }
  }

  safe = covers.count(it => it == :safe)
  fragile = covers.count(it => it == :fragile)
  "{safe} safe, {fragile} fragile, {covers.count(it => it == :uncovered)} not covered"
}

fn or_none(take lines: List<Text>) -> List<Text> {
  if lines.is_empty() { ["None"] } else { lines }
}

fn corrections(books: Books) -> List<Text> {
  books.amended_changes.map(id => "Change {id} is now as changes.csv has it")
    + books.amended_entries.map(id => "Entry {id} is now as log.csv has it")
}

fn new_lapses(books: Books) -> List<Text> {
  books.new_lapses.map(part => {
    reason = why_not_cleared(books.clearances[part], books.today.day_number())
    "{books.company.part_title(part)}: {reason}"
  })
}

// One line for each part, in the order of performers.csv, and then those that it no longer lists.
fn went_on_uncleared(books: Books) -> List<Text> {
  var dates = Map<PartKey, List<time.Date>>()
  for part in 0..books.company.parts.size { dates[readiness.part_key(books.company, part)] = [] }
  for id in books.went_on_uncleared {
    entry =
      books.memory.entries.get(id) else panic("an uncleared performance is one of the entries")
    dates.get_or_insert(entry.part(), []).push(entry.date)
  }

  dates.filter_map((part, played) => {
    first = try played.min()
    "{remembered_title(books.company, part)}, for {played.size.with_noun("show", "shows")} from {first}"
  })
}

// A name that the company no longer has is given as the memory keeps it.
fn remembered_title(company: Company, part: PartKey) -> Text {
  var names = copy part
  if company.find_performer(part.performer) is some(at) {
    names.performer = company.performers[at].name
  }

  if company.find_show(part.show) is some(show) {
    names.show = company.shows[show].name
    if company.find_role(show, part.role) is some(at) { names.role = company.roles[at].name }
  }

  "{names.performer} as {names.role} in {names.show}"
}

fn missed_changes(books: Books) -> List<Text> {
  var lines = List<Text>()
  for part, clearance in books.clearances {
    if not clearance.has_started() or not books.scope.has_part(books.company, part) { continue }
    for change in clearance.missed_changes(books.today.day_number()) {
      title = books.company.part_title(part)
      lines.push("{title}: {change.id} of {date(change.first_day)}, {change.note}")
    }
  }

  lines
}

// A show can be covered by an understudy while the schedule still names someone who mustn't go on.
fn uncleared_plans(books: Books, blocks: [Block]) -> List<Text> {
  var spans = Map<Size, List<Span>>()
  for block in blocks {
    for seat in block.seats {
      if not books.scope.has_role(books.company, seat.role) { continue }
      performer = seat.planned else continue
      part = books.company.find_part(performer, seat.role)
        else panic("the schedule only names a role's own performers")
      if not books.clearances[part].is_cleared(seat.day) {
        spans.get_or_insert(part, []).push(seat.span)
      }
    }
  }

  spans.map((part, times) => "{books.company.part_title(part)}, {shows_from(times)}")
}

fn open_roles(books: Books, blocks: [Block], review: [Assessment]) -> List<Text> {
  var lines = List<Text>()
  for index, block in blocks {
    found = review[index]
    for at, seat in block.seats {
      if found.cast[at] is not none or not books.scope.has_role(books.company, seat.role) {
        continue
      }

      title = books.company.role_title(seat.role)
      lines.push("{schedule.start_text(seat.span)} {title}: {why_open(books, block, found, seat)}")
    }
  }

  lines
}

// Says what keeps each of the role's performers out of an open seat.
fn why_open(books: Books, block: Block, found: Assessment, seat: Seat) -> Text {
  company = books.company
  parts = company.roles[seat.role].parts
  if parts.is_empty() { return "nobody is listed for it" }
  parts
    .map(part => {
      performer = company.parts[part].performer
      name = company.performers[performer].name
      if company.performers[performer].is_away(seat.day) { return "{name} is away" }
      if not books.clearances[part].is_cleared(seat.day) { return "{name} isn't cleared" }
      elsewhere = found.seat_during(block, seat.span, performer)
        else panic("a seat is never left open while someone is free for it")
      "{name} is needed as {company.role_title(block.seats[elsewhere].role)}"
    })
    .join(", ")
}

// One line for each role and the person that it depends on, with the most showings first.
fn fragile_roles(books: Books, blocks: [Block], review: [Assessment]) -> List<Text> {
  var spans = Map<(Size, Size), List<Span>>()
  for index, block in blocks {
    for at, seat in block.seats {
      if not books.scope.has_role(books.company, seat.role) { continue }
      if review[index].is_fragile[at] and review[index].cast[at] is some(holder) {
        spans.get_or_insert((seat.role, holder), []).push(seat.span)
      }
    }
  }

  spans.entry_list().sorted_by(entry => -entry.value.size).map(entry => {
    (role, holder) = entry.key
    name = books.company.performers[holder].name
    "{books.company.role_title(role)} depends on {name} {shows_from(entry.value)}"
  })
}

// A table of every part, in the order of roles.csv.
pub fn status(books: Books) -> Text {
  company = books.company
  var rows: List<List<Text>> = [["Show", "Role", "Performer", "Last played", "On {books.today}"]]
  for role in company.roles {
    show = company.shows[role.show].name
    if role.parts.is_empty() { rows.push([show, role.name, "(nobody)"]) }
    for part in role.parts {
      clearance = books.clearances[part]
      rows.push([
        show,
        role.name,
        company.performers[company.parts[part].performer].name,
        if clearance.last_played is some(day) { "{date(day)}" } else { "never" },
        standing(clearance, books.today.day_number()),
      ])
    }
  }

  unicode.format_table(rows, [])
}

fn standing(clearance: Clearance, today: Day) -> Text {
  if not clearance.is_cleared(today) { return "not cleared: {why_not_cleared(clearance, today)}" }

  until = if clearance.last_day() is some(day) { " through {date(day)}" } else { "" }
  to_learn = clearance.unlearned
  "cleared{until}" + if to_learn.is_empty() { "" } else { "; has to learn {change_ids(to_learn)}" }
}

fn why_not_cleared(clearance: Clearance, today: Day) -> Text {
  var reasons = List<Text>()
  if clearance.renewed is some(renewed) {
    if not clearance.is_recent(today) {
      reasons.push(
        "last renewed {date(renewed)}, over {clearance.lapse_days.with_noun("day", "days")} ago"
      )
    }

    missed = clearance.missed_changes(today)
    if not missed.is_empty() { reasons.push("missed {change_ids(missed)}") }
  } else {
    reasons.push("never rehearsed")
  }

  if clearance.last_played is some(played)
      and not (clearance.last_cleared is some(cleared) and cleared >= played) {
    reasons.push("went on uncleared {date(played)}")
  }

  reasons.join("; ")
}
