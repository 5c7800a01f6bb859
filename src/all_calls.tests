import random
import ./planner
import ./worlds { World, slotted_park, world }

// Every way to fill the slots' roles, by README.md's rules for calls, as who is in which call.
// Unless `calls_anyone`, only those who are booked or aren't cleared are called.
fn ways_to_call(park: World, calls_anyone: Bool) -> List<List<Attendance>> {
  company = park.company
  var ways: List<List<Attendance>> = [[]]
  for number, slot in park.slots {
    for role in company.shows[slot.show].roles {
      for way in copy ways {
        for part in company.roles[role].parts {
          person = company.parts[part].performer
          is_wanted =
            calls_anyone or slot.booked.has(part) or not park.clearances[part].is_cleared(0)
          is_elsewhere = way.any(it => {
            company.parts[it.part].performer == person
              and park.slots[it.slot].span.overlaps(slot.span)
          })

          if is_wanted and not is_elsewhere and not company.performers[person].is_away(slot.day) {
            ways.push(copy way + [Attendance { slot: number, part }])
          }
        }
      }
    }
  }

  ways
}

// What comes of each way that has no more than `limit` new calls.
fn every_forecast(park: World, limit: Int, calls_anyone: Bool) -> List<Forecast> {
  outlook = park.outlook()
  booked = outlook.attendances(Plan {})
  ways_to_call(park, calls_anyone)
    .filter(
      way => Set.of(way.map(it => it.slot)).count(slot => park.slots[slot].booked.is_empty())
        <= limit
    )
    .map(way => outlook.follow(Plan {
      added: way.filter(it => not booked.has(it)).sorted(),
      dropped: booked.filter(it => not way.has(it)).sorted(),
    }))
}

type Limit = Int where 0 <= it <= 3

test "for one day's shows, no plan loses fewer, drops fewer bookings or makes more safe" (
  seed: Int,
  limit: Limit,
) {
  set_time_limit(120s)
  var rng = random.new(seed)
  calls_anyone = rng.chance(0.3)
  park = slotted_park(edit rng, most_roles: if calls_anyone { 1 } else { 2 })
  forecasts = every_forecast(park, limit, calls_anyone)
  best = planner.best_plan(park.outlook(), limit)
  expect best.main_counts()
    <= (forecasts.map(it => it.main_counts()).min() else panic("there's always a way"))
  expect every_forecast(park, limit, calls_anyone: true).any(it => it.plan == best.plan)
}

fn added(park: World, limit: Size = 3) -> List<Text> {
  planner.best_plan(park.outlook(), limit).plan.added
    .map(it => "{it.slot}: {park.company.part_title(it.part)}")
}

test "nobody is called just to save a swap" {
  park = world(["A,Show,X,-1", "B,Show,X,9", "C,Show,X,9"], ["0,10:00,11:00,Show,X,A"])
  expect added(park.with_slots(["0,8:00,9:00,Show,,"])).is_empty()
}

test "someone is kept out of one show if that lets two go on" {
  park = world(
    ["A,Long,X,9", "B,Long,Y,9", "A,One,X,9", "B,Two,X,9"],
    ["0,9:00,12:00,Long,,", "0,10:00,11:00,One,,", "0,10:00,11:00,Two,,"],
  )

  expect added(park.with_slots(["0,9:00,10:00,Long,,"])) == ["0: A as X in Long"]
}

test "eight missing clearances are shared out among three slots in the best way" {
  // The first slot would take Gala's spares, and the last is too late for the first showing.
  var parts = List<Text>()
  for role in 0..4 {
    parts.extend(["A{role},Show,R{role},-1", "B{role},Show,R{role},-1"])
    parts.extend(["A{role},Gala,R{role},9", "B{role},Gala,R{role},9"])
  }

  park = world(parts, ["0,7:00,8:00,Gala,,", "0,12:00,13:00,Show,,", "0,14:00,15:00,Show,,"])
    .with_slots(["0,7:00,8:00,Show,,", "0,9:00,10:00,Show,,", "0,13:00,14:00,Show,,"])
  expect planner.best_plan(park.outlook(), 3).main_counts() == (0, 0, 1)
}

test "a slot that has begun takes nobody new" {
  parts: List<Text> = ["A,Show,X,-1"]
  showings: List<Text> = ["0,15:00,16:00,Show,,"]
  slots: List<Text> = ["0,9:00,11:00,Show,,"]
  expect added(world(parts, showings, hour: 9).with_slots(slots)) == ["0: A as X in Show"]
  expect added(world(parts, showings, hour: 10).with_slots(slots)).is_empty()
}

test "nobody is called out of a show that has begun" {
  parts: List<Text> = ["A,Cove,X,9", "B,Cove,X,9", "A,Gala,Y,-1"]
  showings: List<Text> = ["0,9:00,12:00,Cove,X,A", "0,15:00,16:00,Gala,,"]
  slots: List<Text> = ["0,11:00,12:00,Gala,,"]
  expect added(world(parts, showings, hour: 9).with_slots(slots)) == ["0: A as Y in Gala"]
  expect added(world(parts, showings, hour: 10).with_slots(slots)).is_empty()
}

test "the best plan is still promised for a day whose last show overlaps the next day's first" {
  park = world(["A,Cove,X,9", "B,Gala,Y,9"], ["0,23:30,00:30,Cove,,", "1,00:00,01:00,Gala,,"])
  last = each(0, 1)
  expect is_promised(Outlook { ..park.outlook(), last }, []) == (last == 0)
}
