import ./intake

fn found_in(rows: Str) -> List<Text> {
  troupe = company.read(
    "show,role,lapse_days\nCove,Mate,3\nCove,Cook,30",
    "performer,show,role\nCy,Cove,Mate\nCy,Cove,Cook",
  )

  today = time.Date { year: 2027, month: 1, day: 20 }
  var kept = Memory.empty()
  _ = intake.read_changes(
    edit kept,
    troupe,
    "id,date,show,role,note\nC1,2027-01-15,Cove,,Fog",
    false,
  )
  log = "id,date,kind,status,performer,show,role,changes\n{rows}"
  _ = intake.read_log(edit kept, troupe, log, today, false)
  performances(troupe, kept, today, :whole_park)
}

test "a completed performance is uncleared before any rehearsal, and after its own role's limit" {
  rows = """
    early,2027-01-01,performance,completed,Cy,Cove,Mate,
    1,2027-01-02,rehearsal,completed,Cy,Cove,Mate,
    2,2027-01-05,performance,completed,Cy,Cove,Mate,
    late,2027-01-09,performance,completed,Cy,Cove,Mate,
    again,2027-01-09,performance,completed,Cy,Cove,Mate,
    3,2027-01-09,performance,stopped,Cy,Cove,Mate,
    4,2027-01-01,rehearsal,completed,Cy,Cove,Cook,
    5,2027-01-09,performance,completed,Cy,Cove,Cook,
    """

  expect found_in(rows) == ["early", "late", "again"]
}

test "so is one from the day of a change until the day that it's rehearsed" {
  rows = """
    1,2027-01-14,rehearsal,completed,Cy,Cove,Cook,
    missed,2027-01-15,performance,completed,Cy,Cove,Cook,
    2,2027-01-15,rehearsal,completed,Cy,Cove,Cook,
    3,2027-01-16,performance,completed,Cy,Cove,Cook,
    4,2027-01-16,rehearsal,completed,Cy,Cove,Cook,C1
    """

  expect found_in(rows) == ["missed"]
}
