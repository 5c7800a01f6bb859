// Which shows a report is about. It only decides what's told, and nothing that judges a show or
// makes a plan is given one.
import unicode
import ./company { Company }
import ./sheet

pub type Scope = whole_park | one_show(Size)

pub data UnknownShow { name: Text }

// Takes a show's name as it was typed, or none for the whole park.
pub fn named(company: Company, name: Str?) -> Scope {
  typed = name else return :whole_park
  show = company.find_show(sheet.single_spaced(typed)) else fail UnknownShow { name: typed }
  :one_show(show)
}

pub fn Scope.has_show(self, show: Size) -> Bool { self == :whole_park or self == :one_show(show) }

pub fn Scope.has_role(self, company: Company, role: Size) -> Bool {
  @has_show(company.roles[role].show)
}

pub fn Scope.has_part(self, company: Company, part: Size) -> Bool {
  @has_role(company, company.parts[part].role)
}

pub spec fn Scope.takes_in(self, company: Company, show_key: Str) -> Bool {
  self == :whole_park or any number, show in company.shows {
    self == :one_show(number) and unicode.name_key(show.name) == show_key
  }
}

// Takes a show's name as the memory keeps it. Only the whole park has those gone from roles.csv.
pub fn Scope.has_remembered(self, company: Company, show_key: Str) -> Bool {
  claim result == @takes_in(company, show_key)

  match self {
    :whole_park => true
    :one_show(show) => unicode.name_key(company.shows[show].name) == show_key
  }
}
