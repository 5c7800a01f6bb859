import ./plans { Plan }
import ./worlds { World, world }

// A plan that adds people, as (slot, part).
fn adding(park: World, added: [(Size, Size)], dropped: [(Size, Size)] = []) -> Forecast {
  park.outlook().follow(Plan {
    added: added.map(((slot, part)) => Attendance { slot, part }),
    dropped: dropped.map(((slot, part)) => Attendance { slot, part }),
  })
}

fn expect_in_order(park: World, forecasts: [Forecast], is_tie: Bool) {
  for at, one in forecasts {
    for other in forecasts[at + 1..] {
      expect is_better(park.outlook(), one, other) == not is_tie
      expect is_preferred(park.outlook(), one, other)
        and not is_preferred(park.outlook(), other, one)
    }
  }
}

test "a booking is worth less than a lost show, and more than a safe one" {
  parts: List<Text> = ["A,One,X,9", "B,Two,Y,9", "C,Two,Y,9", "A,Three,Z,9", "B,Three,Z,9"]
  park = world(parts, ["0,10:00,11:00,One,,", "0,12:00,13:00,Two,,"])
    .with_slots(["0,10:00,11:00,Three,Z,A", "0,12:00,13:00,Three,Z,B"])
  expect_in_order(
    park,
    [adding(park, [], [(0, 3)]), adding(park, [], [(0, 3), (1, 4)]), adding(park, [])],
    is_tie: false,
  )
}

test "ties go to fewer new calls, then fewer swaps, then earlier slots" {
  park = world(["A,Show,X,-1", "B,Show,X,-1", "C,Show,Y,9"], ["0,10:00,11:00,Show,X,B"])
    .with_slots(["0,6:00,7:00,Show,,", "0,7:00,8:00,Show,,", "0,8:00,9:00,Show,Y,C"])
  plans = [(2, 1), (2, 0), (0, 1), (1, 1), (0, 0), (1, 0)].map(it => adding(park, [it]))
  expect_in_order(park, plans, is_tie: true)
}

test "a lost show's open role counts, but not if its call takes a covered show's spare" {
  parts: List<Text> = ["B,Lost,V,-1", "D,Lost,W,-1", "A,Gala,X,9", "B,Gala,X,9", "C,Gala,Y,9"]
  park = world(parts, ["0,10:00,11:00,Gala,,", "0,15:00,16:00,Lost,,"])
    .with_slots(["0,10:00,11:00,Lost,,", "0,12:00,13:00,Lost,,"])
  plans = [adding(park, [(1, 0)]), adding(park, []), adding(park, [(0, 0)])]
  expect_in_order(park, plans, is_tie: false)
}
