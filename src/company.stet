// The shows, their roles, and who plays or understudies each one.
import unicode
import ./clearance { Day, LapseDays }
import ./sheet { Row }

// Shows, roles, performers and parts are known by their positions in a Company's lists.
pub data Show { name: Text, roles: List<Size> = [] }
pub data Role { name: Text, show: Size, lapse_days: LapseDays, parts: List<Size> = [] }
pub data Performer { name: Text, away: List<Absence> = [] }
pub data Absence { first: Day, last: Day }

// One performer's place in one role, whether or not they're cleared for it.
pub data Part { performer: Size, role: Size }

pub type Company {
  pub readonly shows: List<Show> = [],
  pub readonly roles: List<Role> = [],
  pub readonly performers: List<Performer> = [],
  pub readonly parts: List<Part> = [],
  show_by_key: Map<Text, Size> = Map(),
  role_by_key: Map<(Size, Text), Size> = Map(),
  performer_by_key: Map<Text, Size> = Map(),
}
  // A show lists each of its own roles once, and a role lists just its own parts.
  claim every role in @roles { role.show < @shows.size }
  claim every number, show in @shows {
    show.roles.all_distinct(role => role) and every role: Size {
      show.roles.has(role) == (role < @roles.size and @roles[role].show == number)
    }
  }
  claim every part in @parts { part.role < @roles.size }
  claim every number, role in @roles {
    every part: Size {
      role.parts.has(part) == (part < @parts.size and @parts[part].role == number)
    }
  }

pub fn Performer.is_away(self, day: Day) -> Bool {
  @away.any(absence => absence.first <= day <= absence.last)
}

// Takes the text of roles.csv, performers.csv and, if there is one, away.csv.
pub fn read(roles: Str, performers: Str, away: Str? = none) -> Company {
  var company = Company {}
  sheet.each_row("roles.csv", roles, ["show", "role", "lapse_days"], row => company.add_role(row))
  sheet.each_row("performers.csv", performers, ["performer", "show", "role"], row => {
    company.add_part(row)
  })

  if away is some(text) {
    sheet.each_row("away.csv", text, ["performer", "from", "to"], row => company.add_absence(row))
  }

  company
}

fn parse_lapse_days(text: Str) -> LapseDays? { LapseDays.of(try text.to_int()) }

fn Company.add_role(edit self, row: Row) {
  show_name = row.text("show")
  name = row.text("role")
  lapse_days = parse_lapse_days(row.text("lapse_days"))
    else fail row.problem("lapse_days must be a whole number of at least 1")

  if @find_show(show_name) is none {
    @show_by_key[unicode.name_key(show_name)] = @shows.size
    @shows.push(Show { name: show_name })
  }

  show = @show_in(row)
  if @find_role(show, name) is not none { fail row.problem("{name} is in {show_name} twice") }
  @role_by_key[(show, unicode.name_key(name))] = @roles.size
  @shows[show].roles.push(@roles.size)
  @roles.push(Role { name, show, lapse_days })
}

fn Company.add_part(edit self, row: Row) {
  name = row.text("performer")
  role = @role_in(row)
  if @find_performer(name) is none {
    @performer_by_key[unicode.name_key(name)] = @performers.size
    @performers.push(Performer { name })
  }

  performer = @performer_in(row)
  if @find_part(performer, role) is not none {
    fail row.problem("{name} is listed for {@role_title(role)} twice")
  }

  @roles[role].parts.push(@parts.size)
  @parts.push(Part { performer, role })
}

fn Company.add_absence(edit self, row: Row) {
  first = row.date("from")
  last = if row.optional("to").is_empty() { first } else { row.date("to") }
  if last < first { fail row.problem("the absence ends before it starts") }
  performer = @performer_in(row)
  @performers[performer].away.push(Absence { first: first.day_number(), last: last.day_number() })
}

pub fn Company.find_show(self, name: Str) -> Size? { @show_by_key.get(unicode.name_key(name)) }

pub fn Company.find_role(self, show: Size, name: Str) -> Size? {
  @role_by_key.get((show, unicode.name_key(name)))
}

// Finds a role by its show's name and its own.
pub fn Company.find_titled(self, show: Str, name: Str) -> Size? {
  @find_role(try @find_show(show), name)
}

pub fn Company.find_performer(self, name: Str) -> Size? {
  @performer_by_key.get(unicode.name_key(name))
}

pub fn Company.find_part(self, performer: Size, role: Size) -> Size? {
  @roles[role].parts.first_where(part => @parts[part].performer == performer)
}

// The next four look up what a row names, and refuse a name that isn't the company's.
pub fn Company.show_in(self, row: Row) -> Size {
  name = row.text("show")
  @find_show(name) else fail row.problem("roles.csv has no show called {name}")
}

pub fn Company.role_in(self, row: Row) -> Size {
  show = @show_in(row)
  name = row.text("role")
  @find_role(show, name)
    else fail row.problem("roles.csv has no role called {name} in {@shows[show].name}")
}

fn Company.performer_in(self, row: Row) -> Size {
  name = row.text("performer")
  @find_performer(name) else fail row.problem("performers.csv has nobody called {name}")
}

pub fn Company.part_in(self, row: Row) -> Size {
  performer = @performer_in(row)
  role = @role_in(row)
  @find_part(performer, role) else fail row.problem(
    "performers.csv doesn't list {@performers[performer].name} for {@role_title(role)}"
  )
}

pub fn Company.role_title(self, role: Size) -> Text {
  "{@roles[role].name} in {@shows[@roles[role].show].name}"
}

pub fn Company.part_title(self, part: Size) -> Text {
  "{@performers[@parts[part].performer].name} as {@role_title(@parts[part].role)}"
}
