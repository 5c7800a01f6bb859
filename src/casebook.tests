import random
import ./plans { Attendance, Place, Swap }
import ./worlds { slotted_park }

test "a forecast that's revised from another is the same as one that's made afresh" (seed: Int) {
  var rng = random.new(seed)
  park = slotted_park(edit rng, most_roles: 2, slot_count: 6, days: 4, last_days: [-1, 1, 9])
  outlook = park.outlook()
  var current = Baseline(outlook, Plan {}), plans = List<Plan>()
  for _ in 0..6 {
    var plan = current.forecast.plan
    part = rng.below(park.company.parts.size)
    if rng.chance(0.5) {
      plan.added.push(Attendance { slot: rng.below(park.slots.size), part })
    } else {
      place = Place { block: rng.below(park.blocks.size), seat: 0 }
      plan.swaps = [Swap { performer: park.company.parts[part].performer, place }]
    }

    current.adopt(plan)
    expect current.forecast == outlook.follow(plan)
    plans.push(plan)
  }

  // The second time round, every verdict is in the book.
  var casebook = Casebook(outlook)
  for _ in 0..2 {
    expect casebook.follow_all(plans) == plans.map(plan => outlook.follow(plan))
  }
}
