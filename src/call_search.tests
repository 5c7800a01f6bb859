import ./planner
import ./worlds { World, world }

// A show whose `roles` each have a regular and an understudy, none of them cleared. It's on three
// times a day for ten days, with a slot on each morning and two on the day before.
fn restaged(roles: Int) -> World {
  var parts = List<Text>(), showings = List<Text>()
  var slots: List<Text> = ["0,8:00,9:00,Show,,", "0,18:00,19:00,Show,,"]
  for role in 0..roles {
    parts.extend(["Understudy {role},Show,R{role},-1", "Regular {role},Show,R{role},-1"])
    for day in 1..=10 {
      for hour in [11, 13, 15] {
        showings.push("{day},{hour}:00,{hour}:30,Show,R{role},Regular {role}")
      }
    }
  }

  for day in 1..=10 { slots.push("{day},8:00,9:00,Show,,") }
  world(parts, showings).with_slots(slots)
}

test "two calls make a restaged show safe, and one covers it with the people who are planned" {
  set_time_limit(120s)
  roles = each(6, 20)
  park = restaged(roles)
  best = planner.best_plan(park.outlook(), each(2, 3))
  expect best.main_counts() == (0, 0, 0) and best.recasts == 0
  expect best.plan.added.map(it => it.slot) == List.filled(roles, 0) + List.filled(roles, 1)

  one_call = planner.best_plan(park.outlook(), 1)
  expect one_call.main_counts() == (0, 0, 30) and one_call.recasts == 0
}

fn grown(park: World, limit: Size = 3) -> Forecast { Search(park.outlook()).grown(Plan {}, limit) }

test "a call leaves out someone whom a show needs meanwhile" {
  park = world(
    ["A,Show,X,-1", "B,Show,X,-1", "A,Gala,Y,9"],
    ["0,8:00,9:00,Gala,,", "0,10:00,11:00,Show,X,A"],
  )

  expect grown(park.with_slots(["0,8:00,9:00,Show,,"])).plan.added
    == [Attendance { slot: 0, part: 1 }]
}

test "bookings in two slots are dropped together to save a show, and no others" {
  park = world(
    ["A,Show,X,9", "B,Show,Y,9", "C,Show,Z,9", "D,Show,Z,9", "A,One,V,9", "B,Two,V,9", "C,Two,W,9"],
    ["0,10:00,11:00,Show,,"],
  ).with_slots(["0,10:00,11:00,One,V,A", "0,10:00,11:00,Two,V,B", "0,10:00,11:00,Two,W,C"])

  expect grown(park).plan.dropped.map(it => park.company.part_title(it.part))
    == ["A as V in One", "B as V in Two"]
}

test "a booking gives up its role to save a show, but not to make one safe" {
  parts: List<Text> = ["A,Show,X,9", "B,Show,X,-1"]
  slots: List<Text> = ["0,8:00,9:00,Show,X,A"]
  showings: List<Text> = ["1,10:00,11:00,Show,,"]
  expect grown(world(parts, showings).with_slots(slots)).main_counts() == (0, 0, 1)
  expect grown(world(parts, showings, "A,1970-01-02,").with_slots(slots)).main_counts() == (0, 1, 1)
}

// The calls that are grown for a show of twenty roles, in two slots on the days before it.
fn two_calls(parts: [Text], planned: [Text], away: Str = "") -> Forecast {
  showings = List.filled_by(20, role => "2,10:00,11:00,Show,R{role},{planned[role]}")
  grown(world(parts, showings, away).with_slots(["0,8:00,9:00,Show,,", "1,8:00,9:00,Show,,"]), 2)
}

test "understudies who can only come to the first call change places with their regulars" {
  parts = List.filled_by(40, person => "P{person},Show,R{person % 20},-1")
  away = List.filled_by(10, at => "P{20 + at},1970-01-02,").join("\n")
  best = two_calls(parts, List.filled_by(20, role => "P{role}"), away)
  expect best.main_counts() == (0, 0, 0) and best.recasts == 0
}

test "two calls make twenty roles safe with 21 people, whichever of them isn't planned" {
  parts = List.filled_by(40, part => "P{(part + 1) / 2},Show,R{part / 2},-1")
  spare = each(0..=20)
  best =
    two_calls(parts, List.filled_by(20, role => "P{if role < spare { role } else { role + 1 }}"))
  expect best.main_counts() == (0, 0, 0) and best.recasts == 0
}
