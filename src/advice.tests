// Does what a report says, a show at a time, and sees whether its last tally comes true.
import io
import random
import system { FakeDisk }
import ./coverage { Cover }
import ./diary { Diary, Logged, Noted, Who, date, section }
import ./main { Now, Update }

with Fs, Disk, FileInfo, FileControl = FakeDisk.new()

const days = 7
const outcome_heading = "If that's done, and the shows go on as cast"

// A showing or a slot. Its times are hours since the start of day 0, and `cast` goes by role.
data Event { show: Int, start: Int, end: Int, cast: List<Int?> }

fn Event.day(self) -> Int { @start / 24 }

fn Event.when(self) -> Text { "{date(@day())} {(@start % 24).zero_pad(2)}:00" }

fn Event.overlaps(self, other: Event) -> Bool { @start < other.end and other.start < @end }

// The showings are in order of their starts, and none has ended by the hour `now`. `away` has
// people and days. `slots` has the slots of rehearsals.csv, whose casts are the bookings.
data Park {
  book: Diary,
  parts: List<Who>,
  showings: List<Event>,
  away: List<(Int, Int)>,
  now: Int = 0,
  slots: List<Event>? = none,
  last_day: Int = days - 1,
}

type Pattern = apart | at_once | chained | past_midnight

// A day's showings of one show, as their hours.
fn hours(pattern: Pattern, show: Int, edit rng: random.Rng) -> List<(Int, Int)> {
  match pattern {
    :apart => [(9 + show, 10 + show), (14 + show, 15 + show)]
    :at_once => [(rng.between(9, 11), 12), (rng.between(14, 16), 17)]
    :chained => [rng.between(9, 11), rng.between(12, 14)].map(start => (start, start + 2))
    :past_midnight => [rng.between(0, 1), rng.between(22, 23)].map(start => (start, start + 2))
  }
}

fn drawn_park(seed: Int, pattern: Pattern, has_blanks: Bool) -> Park {
  var rng = random.new(seed), parts = List<Who>(), showings = List<Event>(), regular = 0
  var book = Diary { lapse_days: rng.between(1, 6) }
  sizes = List.filled_by(rng.between(2, 3), _ => rng.between(1, 2))
  people = sizes.sum() + rng.below(3)
  for show, size in sizes {
    for role in 0..size {
      parts.push(Who { person: regular, show, role })
      regular += 1
      for _ in 0..2 {
        _ = parts.push_unique(Who { person: rng.below(people), show, role })
      }
    }

    for day in 0..days {
      if rng.chance(0.1) {
        book.notes.push(Noted { day: day - 1, show, role: rng.below(size) })
      }

      for (start, end) in hours(pattern, show, edit rng) {
        if rng.chance(0.5) { continue }
        var cast = List<Int?>()
        for role in 0..size {
          listed = parts.filter(it => it.show == show and it.role == role)
          planned = listed[if rng.chance(0.8) { 0 } else { rng.below(listed.size) }].person
          cast.push(if has_blanks and rng.chance(0.3) { none } else { planned })
        }

        showings.push(Event { show, start: 24 * day + start, end: 24 * day + end, cast })
      }
    }
  }

  for who in parts {
    book.log.push(Logged { day: -rng.below(book.lapse_days + 3), who, is_rehearsal: true })
  }

  away = List.filled_by(rng.below(4), _ => (parts[rng.below(parts.size)].person, rng.below(days)))

  // Half of the runs are in the last hour of one of today's shows, by when most have begun.
  today = showings.filter(it => it.end <= 24)
  now = if rng.chance(0.5) and rng.choice(today) is some(showing) { showing.end - 1 } else { 0 }
  showings.retain(it => it.end > now)
  Park { book, parts, showings: showings.sorted_by(it => it.start), away, now }
}

// Adds rehearsal slots at any of the hours that shows are on, some of them with bookings.
fn Park.with_slots(self, seed: Int, within_days: Int = days) -> Park {
  var rng = random.new(seed), drawn = List<Event>()
  for _ in 0..rng.below(8) {
    show = @parts[rng.below(@parts.size)].show
    start = 24 * rng.below(within_days) + [0, 8, 9, 10, 11, 13, 15, 22, 23][rng.below(9)]
    var slot = Event { show, start, end: start + rng.between(1, 2), cast: [] }
    if slot.end <= @now or drawn.any(it => it.show == show and it.start == start) { continue }
    for role in 0..Set.of(@parts.filter(it => it.show == show).map(it => it.role)).size {
      listed = @parts.filter(it => it.show == show and it.role == role)
      person = listed[rng.below(listed.size)].person
      is_taken = (copy drawn + [slot]).any(it => it.overlaps(slot) and it.cast.has(some(person)))
      slot.cast.push(if rng.chance(0.3) and not is_taken { person } else { none })
    }

    drawn.push(slot)
  }

  Park { ..self, slots: drawn }
}

// The park without the showings and slots after its last day, apart from those that overlaps link
// to the rest.
fn Park.tested(self) -> Park {
  all = copy @showings + (@slots else [])
  var kept = all.filter(it => it.day() <= @last_day)
  while all.first_where(it => not kept.has(it) and kept.any(other => other.overlaps(it)))
      is some(next) {
    kept.push(next)
  }

  Park {
    ..self,
    showings: @showings.filter(it => kept.has(it)),
    slots: @slots.map(slots => slots.filter(it => kept.has(it))),
  }
}

// The showings whose planned casts are on stage.
fn Park.staged(self) -> List<Event> {
  var staged = List<Event>()
  for showing in @showings.filter(it => it.start < @now) {
    var people = Set<Int>()
    for role, planned in showing.cast {
      if planned is some(person)
          and @book.is_cleared(Who { person, show: showing.show, role }, showing.day())
          and not @away.has((person, showing.day()))
          and not staged.any(it => it.overlaps(showing) and it.cast.has(planned)) {
        _ = people.add(person)
      }
    }

    if people.size == showing.cast.size { staged.push(showing) }
  }

  staged
}

// Whether someone is on stage during an event, other than in its own showing.
fn Park.is_on_stage(self, person: Int, during: Event, is_showing: Bool) -> Bool {
  @staged().any(it => {
    it.overlaps(during) and it.cast.has(some(person)) and not (is_showing and it == during)
  })
}

fn rows_of(events: [Event]) -> Text {
  var rows = "date,start,end,show,role,performer\n"
  for event in events {
    for role, planned in event.cast {
      name = if planned is some(person) { "P{person}" } else { "" }
      times = "{date(event.day())},{event.start % 24}:00,{event.end % 24}:00"
      rows.add("{times},S{event.show},R{role},{name}\n")
    }
  }

  rows
}

fn Park.write_files(self) {
  absences = @away.map(((person, day)) => "P{person},{date(day)},")
  io.make_folders("park")
  io.save("park/schedule.csv", rows_of(@showings))
  if @slots is some(slots) { io.save("park/rehearsals.csv", rows_of(slots)) }
  io.save("park/away.csv", "performer,from,to\n" + absences.join("\n"))
  for (name, text) in @book.files(@parts) { io.save("park/{name}", text) }
}

// The report, and what's foreseen for each showing, since the report doesn't name the safe shows.
fn Park.advised(self, limit: Size, show: Str? = none) -> (Text, List<Cover>) {
  @write_files()
  now = Now { date: date(0), minutes_gone: 60 * @now }
  options = Update { days: @last_day + 1, rehearsals: limit, amend: false, show }
  briefing = main.prepare("park", now, options)
  (briefing.report, briefing.best.assessments.flat_map(it => it.covers))
}

// Someone whom the report has in a call.
data Called { slot: Event, who: Who, changes: List<Text> }

// Reads the calls that are to be held, and checks them against README.md's rules for calls.
fn Park.calls_in(self, text: Str, limit: Size) -> List<Called> {
  var lines = section(text, "Rehearsal calls").filter(it => it != "None"), held = List<Called>()
  var new_calls = 0
  for slot in (@slots else []).sorted_by(it => (it.start, it.show)) {
    is_booked = slot.cast.any(it => it is not none)
    heading = "{slot.when()} to {(slot.end % 24).zero_pad(2)}:00 S{slot.show}: helps "
    if not (lines.first() else "").starts_with(heading) {
      expect not is_booked
      continue
    }

    _ = lines.remove(0)
    if not is_booked { new_calls += 1 }
    var bookings = 0
    while lines.first() is some(line) and line.starts_with("P") {
      who = @parts.first_where(
        it => it.show == slot.show and line.starts_with("P{it.person} as R{it.role}")
      ) else panic("only those who are listed for a role are called")
      (listing, mark) = line.cut_text(" (")
      is_away = @away.has((who.person, slot.day()))
      expect (mark is not none) == (slot.cast[who.role] == who.person)
      expect (mark == "booked, but away)") == is_away
      if mark is none { expect slot.start >= @now } else { bookings += 1 }
      if (mark else "booked)") == "booked)" {
        expect not @is_on_stage(who.person, slot, is_showing: false)
        expect held.all(it => it.who.person != who.person or not it.slot.overlaps(slot))
        expect held.all(it => it.slot != slot or it.who.role != who.role)
        held.push(Called { slot, who, changes: ids_in(listing) })
      }

      _ = lines.remove(0)
    }

    expect bookings == slot.cast.count(it => it is not none)
  }

  expect lines.is_empty() and new_calls <= limit
  held
}

fn ids_in(line: Str) -> List<Text> {
  (line.cut_text(", with ").1 else "").replace(",", "").words().map(id => copy id)
}

// One role of a showing, with everyone who could play it when the curtain rose.
data Opening { showing: Event, named: Int?, able: List<Int> }

// Holds each call, and each rehearsal at its deadline, makes the swaps, and puts on the shows that
// aren't lost. Returns each showing's openings.
fn Park.carry_out(self, text: Str, foreseen: [Cover], called: [Called]) -> List<List<Opening>> {
  var book = copy @book, played = List<List<Opening>>()
  var to_do = section(text, "Suggested rehearsals") + section(text, "Suggested swaps")
  var to_hold = copy called
  for number, showing in @showings {
    for it in to_hold.filter(it => it.slot.end <= showing.start) {
      book.log.push(Logged {
        day: it.slot.day(),
        who: it.who,
        is_rehearsal: true,
        changes: it.changes,
      })
    }

    to_hold.retain(it => it.slot.end > showing.start)
    in_calls = called.filter(it => it.slot.overlaps(showing)).map(it => it.who.person)
    for who in @parts {
      line = tick_off(edit to_do, "By {showing.when()}, {who.title()}") else continue
      expect showing.start >= @now and not @is_on_stage(who.person, showing, is_showing: true)
      changes = ids_in(line.cut_last(':').0)
      book.log.push(Logged { day: showing.day(), who, is_rehearsal: true, changes })
    }

    is_staged = @staged().has(showing)
    expect not is_staged or foreseen[number] != :uncovered

    var openings = List<Opening>()
    for role, planned in showing.cast {
      var opening = Opening { showing, named: planned, able: [] }
      for who in @parts.filter(it => it.show == showing.show and it.role == role) {
        if tick_off(edit to_do, "{showing.when()} {who.title()}") is some(line) {
          expect not is_staged and (showing.start >= @now or not line.contains("to keep"))
          if line.ends_with("who is in rehearsal") { expect in_calls.any(it => planned == it) }
          opening.named = who.person
        }

        if book.is_cleared(who, showing.day())
            and not @away.has((who.person, showing.day()))
            and not in_calls.has(who.person)
            and not @is_on_stage(who.person, showing, is_showing: true) {
          opening.able.push(who.person)
        }
      }

      if foreseen[number] != :uncovered and opening.named is some(person) {
        who = Who { person, show: showing.show, role }
        book.log.push(Logged { day: showing.day(), who, is_rehearsal: false })
      }

      openings.push(opening)
    }

    played.push(openings)
  }

  expect to_do.filter(line => line != "None") == []
  played
}

fn tick_off(edit lines: List<Text>, start: Str) -> Text? {
  lines.remove(try lines.find_where(line => line.starts_with(start)))
}

// Tries every way to fill some openings, around the people who are `busy` in other showings.
fn find_cast(openings: [Opening], busy: [(Int, Event)] = []) -> List<(Int, Event)>? {
  first = openings.first() else return copy busy
  for person in first.able {
    if busy.any(((other, showing)) => other == person and showing.overlaps(first.showing)) {
      continue
    }

    if find_cast(openings[1..], copy busy + [(person, first.showing)]) is some(cast) { return cast }
  }

  none
}

// A showing's own openings, and then those of the `others` that are linked to it by overlaps.
fn linked(own: [Opening], others: [List<Opening>]) -> List<Opening> {
  next = others.first_where(
    it => own.any(mine => mine.showing.overlaps(it[0].showing)) and not own.has(it[0])
  ) else return copy own
  linked(copy own + next, others)
}

// How a showing turned out, beside those that went on.
fn cover_in_fact(own: [Opening], went_on: [List<Opening>]) -> Cover {
  showing = own[0].showing
  openings = linked(own, went_on)
  if not went_on.any(it => it == own) {
    return if find_cast(openings) is none { :uncovered } else { :fragile }
  }

  as_named = openings.map(it => Opening {
    ..it,
    able: it.able.filter(person => (it.named else person) == person),
  })

  cast = find_cast(as_named) else return :uncovered
  has_spares = cast.all(absent => absent.1 != showing or find_cast(openings, [absent]) is not none)
  if has_spares { :safe } else { :fragile }
}

// Unless the forecast `is_exact`, a show may turn out better than it says.
fn expect_to_come_true(whole: Park, limit: Size, is_exact: Bool) {
  (text, foreseen) = whole.advised(limit)
  park = whole.tested()
  expect foreseen.size == park.showings.size
  played = park.carry_out(text, foreseen, park.calls_in(text, limit))
  var went_on = List<List<Opening>>()
  for number, openings in played {
    if foreseen[number] != :uncovered { went_on.push(openings) }
  }

  for number, openings in played {
    in_fact = cover_in_fact(openings, went_on)
    if is_exact { expect in_fact == foreseen[number] }
    expect Int(in_fact) >= Int(foreseen[number])
  }

  [lost, fragile, safe] =
    Cover.all.map(cover => foreseen.count(it => it == cover)) else panic("there are three covers")
  expect lost + fragile + safe == park.showings.size
  var expected: List<Text> = ["{safe} safe, {fragile} fragile, {lost} not covered"]
  for number, showing in park.showings {
    if foreseen[number] == :uncovered {
      is_too_late =
        park.slots is some(all) and all.all(it => it.show != showing.show or it.end > showing.start)
      hint = if is_too_late { ", and has no slot in time" } else { "" }
      expected.push("{showing.when()} S{showing.show} is still not covered{hint}")
    }
  }

  outcome = section(text, outcome_heading)
  expect outcome == expected + outcome.filter(line => line.contains("still at risk"))
}

type Limit = Int where 0 <= it <= 4

test "if the printed rehearsals and swaps are carried out, the last tally comes true" (
  seed: Int,
  pattern: Pattern,
  has_blanks: Bool,
  limit: Limit,
) {
  // The forecast errs toward a warning in a chain, across midnight, and where a role is left blank.
  is_exact = pattern is :apart | :at_once and not has_blanks
  expect_to_come_true(drawn_park(seed, pattern, has_blanks), limit, is_exact)
}

test "if the printed calls and swaps are carried out, the last tally comes true" (
  seed: Int,
  pattern: Pattern,
  has_blanks: Bool,
  limit: Limit,
) {
  set_time_limit(120s)
  is_exact = pattern is :apart | :at_once and not has_blanks
  expect_to_come_true(drawn_park(seed, pattern, has_blanks).with_slots(seed), limit, is_exact)
}

test "it comes true too where the schedule goes on past the last day that's tested" (
  seed: Int,
  has_calls: Bool,
  limit: Limit,
) {
  set_time_limit(120s)
  var park = drawn_park(seed, :past_midnight, has_blanks: false)
  if has_calls { park = park.with_slots(seed, within_days: 3) }
  park.last_day = each(0, 1)
  expect_to_come_true(park, limit, is_exact: false)
}

// The park on one busy morning, at eleven, with nearly everyone cleared.
fn Park.at_eleven(self, seed: Int) -> Park {
  var rng = random.new(seed), park = Park { ..self, now: 11, showings: [] }
  for show in Set.of(@parts.map(it => it.show)) {
    like = @showings.filter(it => it.show == show)
    for start in [rng.between(9, 11), rng.between(12, 13)] {
      if rng.choice(like) is some(showing) {
        park.showings.push(Event { ..showing, start, end: max(start + 1, rng.between(12, 14)) })
      }
    }
  }

  park.showings.sort_by(it => it.start)
  for who in @parts {
    if rng.chance(0.7) {
      park.book.log.push(Logged { day: 0, who, is_rehearsal: true })
    }
  }

  park
}

test "in the middle of a show, nobody who's on stage is counted on for anything else" (
  seed: Int,
  has_blanks: Bool,
  has_calls: Bool,
  limit: Limit,
) {
  set_time_limit(120s)
  var park = drawn_park(seed, :at_once, has_blanks).at_eleven(seed)
  if has_calls { park = park.with_slots(seed, within_days: 1) }
  expect_to_come_true(park, limit, is_exact: false)

  // With nothing to suggest, today's clearances give the tally that has just come true.
  if not has_calls {
    text = park.advised(0).0
    expect text.lines()[0].ends_with(": {section(text, outcome_heading)[0]}")
  }
}

test "a rehearsal for the day's second show is due before the first, if that counts on it" {
  // P5 has to go on today to be cleared on day 3. A rehearsal today would put P3 on instead.
  var parts: List<Who> = [Who { person: 5, show: 0, role: 0 }]

  // Three people share S0 and S1, so on day 2 both can only go on at once if P3 learns a role.
  for role in 0..4 {
    for person in 0..3 { parts.push(Who { person, show: role / 2, role: role % 2 }) }
  }

  // S2 is always lost, and links the others.
  parts.extend([Who { person: 4, show: 2, role: 0 }, Who { person: 4, show: 2, role: 1 }])
  log = parts.map(who => Logged {
    day: if who.person == 5 { -3 } else { 0 },
    who,
    is_rehearsal: true,
  })

  parts.push(Who { person: 3, show: 0, role: 0 })
  showings: List<Event> = [
    Event { show: 2, start: 9, end: 15, cast: [none, none] },
    Event { show: 0, start: 10, end: 11, cast: [3, 1] },
    Event { show: 2, start: 48 + 9, end: 48 + 15, cast: [none, none] },
    Event { show: 0, start: 48 + 10, end: 48 + 11, cast: [3, 1] },
    Event { show: 1, start: 48 + 12, end: 48 + 14, cast: [0, 1] },
    Event { show: 0, start: 48 + 13, end: 48 + 14, cast: [3, 1] },
    Event { show: 0, start: 72 + 10, end: 72 + 11, cast: [5, 0] },
  ]

  away: List<(Int, Int)> = [(5, 2), (1, 3), (2, 3), (3, 3)]
  park = Park { book: Diary { lapse_days: 3, log }, parts, showings, away }
  expect section(park.advised(1).0, "Suggested rehearsals")
    == ["By 2027-01-09 10:00, P3 as R0 in S0: helps 1 show"]
  expect_to_come_true(park, 1, is_exact: true)
}

// Cuts the whole park's report down to one show as one would by hand, from below its first line.
fn cut_down(text: Str, show: Str) -> Text {
  may_be_left_out = [
    "Went on uncleared",
    "Planned, but not cleared for that day",
    "Shows that can't be cast",
    outcome_heading,
  ]
  sections = text.split_text("\n\n").list()
  var sheet = ""
  for whole in sections[1..] {
    lines = whole.lines()
    var kept = "", is_own = false
    for line in lines[1..] {
      // A call's people go with it. Any other line is about the first show that it names.
      if not line.starts_with("    ") {
        is_own = (line.words().first_where(it => it.starts_with("S")) else "").starts_with(show)
      }

      if lines[0] == outcome_heading and not line.contains("is still not covered") { continue }
      if is_own { kept.add("{line}\n") }
    }

    if kept.is_empty() and may_be_left_out.has(lines[0]) { continue }
    sheet.add("\n{lines[0]}\n{if kept.is_empty() { "  None\n" } else { kept }}")
  }

  sheet
}

// The numbers of safe, fragile and lost shows in a report's first line.
fn counts_in(first_line: Str) -> List<Int> { first_line.words().filter_map(it => it.to_int()) }

test "each show's report is the whole park's, cut down, and their counts add up" (
  seed: Int,
  pattern: Pattern,
  has_calls: Bool,
  limit: Limit,
) {
  set_time_limit(120s)
  var park = drawn_park(seed, pattern, has_blanks: true)
  if has_calls { park = park.with_slots(seed) }
  for who in park.parts {
    park.book.log.push(Logged { day: -4, who, is_rehearsal: false })
  }

  (whole, foreseen) = park.advised(limit)
  var totals: List<Int> = [0, 0, 0]
  for show in Set.of(park.parts.map(it => it.show)) {
    (sheet, covers) = park.advised(limit, "S{show}")
    (first_line, rest) = sheet.cut('\n')
    expect first_line.starts_with("S{show} from 2027-01-07 to 2027-01-13, on today's clearances: ")
    expect rest == cut_down(whole, "S{show}") and covers == foreseen
    for number, showing in park.showings {
      is_named = sheet.contains("{showing.when()} S{showing.show} is still not covered")
      expect is_named == (showing.show == show and foreseen[number] == :uncovered)
    }

    expect counts_in(first_line).sum() == park.showings.count(it => it.show == show)
    for at, count in counts_in(first_line) { totals[at] += count }
  }

  expect totals == counts_in(whole.lines()[0])
}
