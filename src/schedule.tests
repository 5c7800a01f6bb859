import ./timetable { Period }

fn blocks_of(rows: Str, minutes_gone: Int = 0) -> List<Block> {
  troupe = company.read(
    "show,role,lapse_days\nPirates,Captain,30\nPirates,Mate,30\nParade,Drummer,30",
    "performer,show,role\nAna,Pirates,Captain\nBen,Pirates,Mate",
  )

  first = time.Date { year: 2027, month: 1, day: 7 }.day_number()
  clearances = troupe.parts.map(_ => clearance.replay(30, [], []))
  period = Period { first, last: first + 1, minutes_gone }
  text = "date,start,end,show,role,performer\n{rows}"
  timetable.read(troupe, clearances, text, none, period).blocks
}

fn starts(rows: Str) -> List<List<Text>> {
  blocks_of(rows).map(block => block.showings.map(showing => start_text(showing.span)))
}

test "a showing has a seat for every role, whichever of them are planned" {
  blocks = blocks_of("2027-01-07,9:30,10:00,Pirates,Mate,Ben\n2027-01-07,09:30:00,10:00,Pirates,,")
  expect blocks.size == 1 and blocks[0].showings.size == 1
  expect blocks[0].seats.map(seat => (seat.role, seat.planned)) == [(0, none), (1, some(1))]
}

test "showings are in one block if overlaps link them, even past midnight" {
  rows = """
    2027-01-08,00:15,00:45,Parade,,
    2027-01-07,12:00,12:30,Pirates,,
    2027-01-07,10:00,12:00,Parade,,
    2027-01-07,10:15,10:45,Pirates,,
    2027-01-07,11:15,11:45,Pirates,,
    2027-01-07,23:30,00:30,Pirates,,
    """

  expect starts(rows) == [
    ["2027-01-07 10:00", "2027-01-07 10:15", "2027-01-07 11:15"],
    ["2027-01-07 12:00"],
    ["2027-01-07 23:30", "2027-01-08 00:15"],
  ]
}

test "rows outside the days asked for are skipped" {
  expect starts("2027-01-06,10:00,11:00,Closed Show,,\n2027-01-09,10:00,11:00,Parade,,").is_empty()
  expect starts("2027-01-06,late,,Closed Show,,").is_empty()
}

test "a showing is left out once it has ended" {
  expect blocks_of("2027-01-07,10:00,11:00,Parade,,", minutes_gone: 659).size == 1
  expect blocks_of("2027-01-07,10:00,11:00,Parade,,", minutes_gone: 660).is_empty()
}

type Hour = Int where 0 <= it <= 23
type Length = Int where 1 <= it <= 23
data Drawn { is_yesterday: Bool, start: Hour, length: Length }

// In hours since the start of today.
fn Drawn.hours(self) -> (Int, Int) {
  start = if @is_yesterday { @start - 24 } else { @start }
  (start, start + @length)
}

test "each show of today that hasn't ended is cast with every other that's on with it from now on" (
  drawn: [Drawn; 2],
  now: Hour,
) {
  rows = List.filled_by(2, show => {
    it = drawn[show]
    date = if it.is_yesterday { "2027-01-06" } else { "2027-01-07" }
    "{date},{it.start}:00,{(it.start + it.length) % 24}:00,{["Pirates", "Parade"][show]},,"
  })

  blocks = blocks_of(rows.join("\n"), 60 * now)
  for show, it in drawn {
    (start, end) = it.hours()
    if it.is_yesterday or end <= now { continue }
    block = blocks.first_where(found => found.showings.any(showing => showing.show == show))
    (other_start, other_end) = drawn[1 - show].hours()
    is_shared = max(max(start, other_start), now) < min(end, other_end)
    expect block?.showings.size == if is_shared { 2 } else { 1 }
  }
}

fn complaint(row: Str) -> Text {
  _ = blocks_of("2027-01-07,10:00,11:00,Pirates,Mate,Ben\n2027-01-07,{row}") catch e {
    return e.message
  }

  "accepted"
}

test "a mistake in the schedule is refused" {
  expect complaint("10:00,11:00,Pirates,Mate,Ben") == "an earlier row casts this role too"
  expect complaint("10:00,11:30,Pirates,,") == "an earlier row gives this show another end"
  expect complaint("10:00,10:00,Parade,,") == "the show ends as it starts"
  expect complaint("10:00,11:00,Pirates,,Ana") == "role is blank"
  expect complaint("10:00,11:00,Pirates,Cook,") == "roles.csv has no role called Cook in Pirates"

  bad = each("24:00", "10:60", "10:5", "2:30 PM", "10", "-1:00", "10:00:30")
  expect complaint("{bad},11:00,Parade,,") == "start must be a time like 14:30, not {bad}"
}

test "the first mistake is the one that's refused, even if a later row can't be read at all" {
  undated = "soon,10:00,11:00,Parade,,"
  expect complaint("12:00,13:00,Parade,,\n{undated}")
    == "date must be a date like 2027-01-31, not soon"
  expect complaint("12:00,,Parade,,\n{each(undated, "2027-01-07,10:00")}") == "end is blank"
}
