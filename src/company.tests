import time

const two_roles = "show,role,lapse_days\nPirates,Captain,30\nPirates,Mate,45\n"
const only_ana = "performer,show,role\nAna,Pirates,Captain\n"

fn complaint(roles: Str = two_roles, performers: Str = only_ana, away: Str? = none) -> Text {
  _ = read(roles, performers, away) catch e { return "{e.file}:{e.line}: {e.message}" }
  "accepted"
}

test "names and headings match whatever their case and spacing" {
  company = read(
    two_roles,
    "\u{feff}Role, Show ,Performer,Phone\r\ncaptain,PIRATES,Zoé  Li,1\r\n,,,\r\nMate,Pirates, ZOÉ LI,\r\n",
  )

  expect company.performers.size == 1
  expect company.part_title(0) == "Zoé Li as Captain in Pirates"
  expect company.part_title(1) == "Zoé Li as Mate in Pirates"
}

test "two shows may each have a role of the same name" {
  expect read(two_roles + "Parade,Captain,9\n", only_ana).role_title(2) == "Captain in Parade"
}

test "an absence includes both of its ends, and is one day if it has no end" {
  away = "performer,from,to\nAna,2027-01-02,2027-01-03\nAna,2027-01-05,\n"
  ana = read(two_roles, only_ana, away).performers[0]
  new_year = time.Date { year: 2027, month: 1, day: 1 }.day_number()
  expect [0, 1, 2, 3, 4, 5].filter(days => ana.is_away(new_year + days)) == [1, 2, 4]
}

test "a mistake is refused with its file and line" {
  expect complaint(roles: "") == "roles.csv:1: there's no column called show"
  expect complaint(roles: two_roles + "Pirates,mate,9") == "roles.csv:4: mate is in Pirates twice"
  expect complaint(roles: two_roles + "Pirates,,9") == "roles.csv:4: role is blank"
  expect complaint(roles: two_roles + "\"Pirates") == "roles.csv:4: a quote isn't closed"
  expect complaint(roles: two_roles + "Pirates,Cook,{each("0", "-1", "1.5", "a month")}")
    == "roles.csv:4: lapse_days must be a whole number of at least 1"

  expect complaint(performers: only_ana + "Ben,Parade,Mate")
    == "performers.csv:3: roles.csv has no show called Parade"
  expect complaint(performers: only_ana + "Ben,Pirates,Cook")
    == "performers.csv:3: roles.csv has no role called Cook in Pirates"
  expect complaint(performers: only_ana + "Ana,Pirates,Captain")
    == "performers.csv:3: Ana is listed for Captain in Pirates twice"

  expect complaint(away: "performer,from,to\nAnna,2027-01-02,")
    == "away.csv:2: performers.csv has nobody called Anna"
  expect complaint(away: "performer,from,to\nAna,2027-02-30,")
    == "away.csv:2: from must be a date like 2027-01-31, not 2027-02-30"
  expect complaint(away: "performer,from,to\nAna,2027-01-02,2027-01-01")
    == "away.csv:2: the absence ends before it starts"
}
