import time
import ./clearance { Session }
import ./timetable { Period }

// Today is 2027-01-07, and the last day is tomorrow. Everyone has been renewed today.
fn slots_of(rows: Str, minutes_gone: Int = 0) -> List<Slot> {
  troupe = company.read(
    "show,role,lapse_days\nPirates,Captain,30\nPirates,Mate,30\nParade,Drummer,30",
    "performer,show,role\nAna,Pirates,Captain\nBen,Pirates,Mate\nBen,Pirates,Captain\nBen,Parade,Drummer",
  )

  first = time.Date { year: 2027, month: 1, day: 7 }.day_number()
  period = Period { first, last: first + 1, minutes_gone }
  rehearsal = Session { day: first, activity: :rehearsal(:all_in_effect), is_completed: true }
  clearances = troupe.parts.map(_ => clearance.replay(30, [], [rehearsal]))
  header = "date,start,end,show,role,performer\n"
  timetable.read(troupe, clearances, header, "{header}{rows}", period).slots
    else panic("it was given rehearsals.csv")
}

test "rows with one date, start and show are a slot, and those that name someone are bookings" {
  rows = """
    2027-01-08,9:00,10:00,Parade,,
    2027-01-08,09:00,10:00,Pirates,Mate,Ben
    2027-01-07,18:00,19:00,Pirates,Captain,
    2027-01-08,09:00,10:00,Pirates,Captain,Ana
    """

  expect slots_of(rows).map(it => "{schedule.start_text(it.span)} {it.show} {it.booked}")
    == ["2027-01-07 18:00 0 []", "2027-01-08 09:00 0 [1, 0]", "2027-01-08 09:00 1 []"]
}

test "a slot is ignored once it has ended, or if it's past the last day" {
  row = "2027-01-07,10:00,11:00,Parade,,"
  expect slots_of(row, minutes_gone: 600).map(it => it.has_begun) == [false]
  expect slots_of(row, minutes_gone: 659).map(it => it.has_begun) == [true]
  expect slots_of(row, minutes_gone: 660).is_empty()
  expect slots_of("2027-01-06,late,,Closed Show,,\n2027-01-09,10:00,11:00,Parade,,").is_empty()
}

test "last night's slot is on until it ends" {
  row = "2027-01-06,23:00,01:00,Pirates,Mate,Ben"
  expect slots_of(row, minutes_gone: 59).map(it => it.has_begun) == [true]
  expect slots_of(row, minutes_gone: 60).is_empty()
}

fn complaint(row: Str) -> Text {
  _ = slots_of("2027-01-07,23:00,00:30,Pirates,Mate,Ben\n{row}") catch e {
    expect e.file == "rehearsals.csv" and e.line == 3
    return e.message
  }

  "accepted"
}

test "nobody is booked twice at one time" {
  twice = "an earlier row books Ben at this time too"
  expect complaint("2027-01-07,23:00,00:30,Pirates,Captain,Ben") == twice
  expect complaint("2027-01-07,22:00,23:01,Parade,Drummer,Ben") == twice
  expect complaint("2027-01-08,00:29,01:00,Pirates,Mate,Ben") == twice
  expect complaint("2027-01-07,22:00,23:00,Parade,Drummer,Ben") == "accepted"
  expect complaint("2027-01-08,00:30,01:00,Pirates,Mate,Ben") == "accepted"
}

test "a mistake is refused as it is in the schedule" {
  expect complaint("2027-01-07,23:00,00:30,Pirates,Mate,Ben")
    == "an earlier row casts this role too"
  expect complaint("2027-01-07,23:00,23:30,Pirates,,")
    == "an earlier row gives this show another end"
  expect complaint("2027-01-07,10:00,11:00,Parade,Drummer,Ana")
    == "performers.csv doesn't list Ana for Drummer in Parade"
}
