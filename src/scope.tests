fn scope_of(name: Str?) -> Scope {
  roles = "show,role,lapse_days\nCove,Mate,30\nCove Parade,Drummer,30"
  named(company.read(roles, "performer,show,role"), name)
}

test "a show's name ignores case and extra spaces" {
  expect scope_of(none) == :whole_park
  expect scope_of("Cove") == :one_show(0)
  expect scope_of(each("Cove Parade", " cove  PARADE ", "Cove\tParade")) == :one_show(1)
}

test "any other name is refused" {
  name = each("", " ", "Parade", "CoveParade", "Mate")
  expect scope_of(name) fails UnknownShow { .. }
}
