import random
import ./calls
import ./coverage
import ./plans { Plan }
import ./worlds { World, world }

// Picks the call in the park's first slot, and returns how the first showing would fare.
fn cover_after(park: World) -> coverage.Cover {
  outlook = park.outlook()
  candidates = calls.joinable(outlook)[0].map(it => Candidate { attendance: it, displaces: false })
  crew = pick(outlook, outlook.follow(Plan {}), candidates)
  expect Set.of(crew.map(it => outlook.performer(it))).size == crew.size
  expect Set.of(crew.map(it => park.company.parts[it.part].role)).size == crew.size
  outlook.follow(Plan { added: crew }).assessments[0].covers[0]
}

// Twenty roles, each with a regular who's cleared up to `last_day`, and with two of the `people` as
// lapsed understudies. There's also one for each role by which all the roles could have spares.
fn twenty_roles(seed: Int, people: Int, last_day: Int) -> World {
  var rng = random.new(seed), parts = Map<Text, Text>()
  for role in 0..20 {
    for person in [rng.below(people), rng.below(people), role + people - 20] {
      parts["{person} {role}"] = "P{person},Show,R{role},-1"
    }

    parts["{role} {role}"] = "P{role},Show,R{role},{last_day}"
  }

  var lines = parts.values()
  rng.shuffle(edit lines)
  world(lines, ["0,10:00,11:00,Show,,"]).with_slots(["0,8:00,9:00,Show,,"])
}

test "one call covers a show if its roles can all have different people" (seed: Int) {
  expect cover_after(twenty_roles(seed, people: each(20, 21, 40), last_day: -1)) == :fragile
}

test "one call gives each role a spare, even if most of them have roles of their own" (seed: Int) {
  expect cover_after(twenty_roles(seed, people: each(21, 23, 40), last_day: 9)) == :safe
}

test "an open role is filled before a fragile one gets a spare" {
  park = world(["A,Show,X,9", "B,Show,X,-1", "B,Show,Y,-1"], ["0,10:00,11:00,Show,,"])
  expect cover_after(park.with_slots(["0,8:00,9:00,Show,,"])) == :fragile
}
