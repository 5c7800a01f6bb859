import ./planner
import ./worlds { World, sick_call, world }

fn exposure_found(park: World, room: Size, prunes: Bool) -> (Int, Int) {
  outlook = park.outlook()
  start = outlook.follow(Plan {})
  var best = copy start
  extend(outlook, start, possible_rehearsals(outlook), room, prunes, edit best)
  (best.risk.uncovered, best.risk.not_safe)
}

test "passing over hopeless choices loses no better one" (seed: Int) {
  park = sick_call(seed, most_roles: each(1, 2, 4))
  room = each(1, 2, 3)
  expect exposure_found(park, room, prunes: true) == exposure_found(park, room, prunes: false)
}

test "three rehearsals that save a show are found among hundreds that don't" {
  // Only A can take over in S0, only B can free A from S1, and only C can free B from S2.
  var parts: List<Text> = [
    "A,S0,Lead,-1", "A,S1,Lead,9", "B,S1,Lead,-1", "B,S2,Lead,9", "C,S2,Lead,-1",
  ]

  for role in 0..9 {
    parts.push("Regular {role},S{role / 3},R{role},9")
    for swing in 0..40 { parts.push("Swing {swing},S{role / 3},R{role},-1") }
  }

  park = world(parts, List.filled_by(3, show => "0,10:00,11:00,S{show},,"))
  best = planner.best_plan(park.outlook(), 3)
  expect best.risk.uncovered == 0
  expect best.plan.rehearsals.map(it => park.company.part_title(it.part))
    == ["A as Lead in S0", "B as Lead in S1", "C as Lead in S2"]
}
