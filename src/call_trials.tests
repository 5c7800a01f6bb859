import ./plans { Place, Swap }
import ./worlds { World, world }

// How the plan that's grown would fare, and then how it would after the trials.
fn counts_before_and_after(park: World, limit: Size) -> List<(Int, Int, Int)> {
  outlook = park.outlook()
  grown = Search(outlook).grown(Plan {}, limit)
  [grown.main_counts(), improve(outlook, grown, limit).main_counts()]
}

// Two more shows, each of which one call would make safe.
fn beside_two_others(parts: [Text], showings: [Text], slots: [Text]) -> World {
  world(
    copy parts + ["E,One,Z,9", "F,One,Z,-1", "G,Two,Z,9", "H,Two,Z,-1"],
    copy showings + ["1,15:00,16:00,One,,", "1,16:00,17:00,Two,,"],
  ).with_slots(copy slots + ["1,8:00,9:00,One,,", "1,8:00,9:00,Two,,"])
}

test "two calls that only help together beat two that each protect a little" {
  park = beside_two_others(
    ["A,Big,X,9", "B,Big,Y,9", "Swing,Big,X,-1", "Swing,Big,Y,-1"],
    List.filled_by(3, day => "{day},10:00,11:00,Big,,"),
    ["0,7:00,8:00,Big,,", "0,8:00,9:00,Big,,"],
  )

  expect counts_before_and_after(park, 2) == [(0, 0, 3), (0, 0, 2)]
}

test "a call in one show frees someone whom a call in another clears to save it" {
  park = beside_two_others(
    ["A,Cove,X,-1", "A,Gala,Y,9", "B,Gala,Y,-1", "C,Gala,Z,9"],
    ["0,10:00,11:00,Cove,,", "0,10:00,11:00,Gala,,"],
    ["0,8:00,9:00,Cove,,", "0,8:00,9:00,Gala,,"],
  )

  expect counts_before_and_after(park, 2) == [(1, 0, 2), (0, 0, 4)]
}

test "a booking that saves one show at the cost of another is moved to a later slot" {
  park = world(["A,Cove,X,9", "A,Gala,Y,-1"], ["0,10:00,11:00,Cove,,", "0,15:00,16:00,Gala,,"])
    .with_slots(["0,10:00,11:00,Gala,Y,A", "0,12:00,13:00,Gala,,"])
  expect counts_before_and_after(park, 1) == [(1, 0, 2), (0, 1, 2)]
}

test "a place in a call that's held anyway is better than a swap" {
  park = world(
    ["A,Show,X,9", "B,Show,X,2", "C,Show,Y,9", "D,Show,Y,-1"],
    ["1,10:00,11:00,Show,X,A", "5,10:00,11:00,Show,X,A"],
  ).with_slots(["0,8:00,9:00,Show,,"])

  outlook = park.outlook()
  swapped = Plan { swaps: [Swap { performer: 1, place: Place { block: 0, seat: 0 } }] }
  grown = Search(outlook).grown(swapped, 1)
  best = improve(outlook, grown, 1)
  expect grown.plan.swaps.size == 1
    and best.plan.swaps.is_empty()
    and best.main_counts() == (0, 0, 0)
}
